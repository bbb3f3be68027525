import json
import test_tabs { BrowserTab, css, wait }
import ../rules/afternoon { Afternoon }
import ../rules/push { Push, opening_push }
import ../rules/samples {
  all_but_last, dash_at_grandma, feeble, learned, saved_afternoon, to_the_right,
}
import ../rules/saves { Saved }
import ../steps {
  album_rows, begin_in, diary, finish, go_on_with, open_park, park_of, readings, report, set_push,
  standing, store_afternoon, take_ride, tally, tour, watch_again,
}

with test_tabs

test "the Album is empty until the first ride, and offers a new afternoon" {
  tab = open_park()
  tab.click("Album")
  expect tab.is_visible("There are none yet. An afternoon is kept from its first ride.")
  for button in ["New afternoon", "The Hillside"] { tab.click(button) }
  expect park_of(tab) == "The Hillside" and album_rows(tab).is_empty()
}

test "each afternoon keeps its own rides, and replays them in its own park" {
  set_time_limit(180s)
  tab = open_park()
  stories = tour(tab)
  expect stories[0] == "Caught: Grandma caught her after 13.2 m, at 10.0 km/h."
  expect stories[1].starts_with("Caught: Grandma caught her after 13.1 m")
  expect stories[2..] == [
    "Caught: Grandma caught her after 13.3 m, at 13.0 km/h.",
    "Cushioned: The hedge stopped her after 17.4 m",
    "Caught: Grandma caught her after 13.2 m, at 8.2 km/h.",
    "Toppled: She hopped clear after 12.6 m",
  ]

  tab.reload()
  expect park_of(tab) == "The Valley" and tally(tab) == "1 caught, 0 cushioned, 1 toppled"
  expect album_rows(tab) == [
    "The Valley Present | 1 caught 0 cushioned 1 toppled | Riding to Grandma",
    "The Hillside | 1 caught 1 cushioned 0 toppled | Riding to Grandpa",
    "The Green | 2 caught 0 cushioned 0 toppled | Riding to Grandpa",
  ]

  go_on_with(tab, 2)
  expect diary(tab) == "Cushioned 17.4 m Caught 13.3 m"
  watch_again(tab, 2)
  expect report(tab).starts_with("Cushioned: The hedge stopped her after 17.4 m.")
}

test "a ride that's being shown isn't given away, and stays where it began" {
  set_time_limit(120s)
  tab = open_park()
  take_ride(tab, opening_push)
  begin_in(tab, "The Hillside")
  take_ride(tab, opening_push)
  expect standing(tab) == "Grandma, 15 m away | Goal 1 of 6 | 1 of 2 safe rides in a row"
  set_push(tab, feeble)
  tab.click("Let go")
  tab.click("Album")
  expect tab.texts(css(".counts"))[0] == "1 caught 0 cushioned 0 toppled"
  if each("cut short", "watched") == "watched" {
    wait(8s)
    expect tab.texts(css(".counts"))[0] == "1 caught 0 cushioned 1 toppled"
  }

  tab.click("Go on with afternoon 1")
  expect park_of(tab) == "The Green" and tab.is_visible("Let go")
  expect standing(tab) == "Grandma, 15 m away | Goal 1 of 6 | 1 of 2 safe rides in a row"
  take_ride(tab, to_the_right)
  expect standing(tab) == "Grandpa, 25 m away | Goal 2 of 6 | 0 of 2 safe rides in a row"
  go_on_with(tab, 2)
  expect diary(tab) == "Toppled 4.5 m Caught 13.3 m"
  expect standing(tab) == "Grandma, 15 m away | Goal 1 of 6 | 0 of 2 safe rides in a row"
}

test "going on with the present afternoon only closes the Album" {
  set_time_limit(120s)
  tab = open_park()
  take_ride(tab, opening_push)
  go_on_with(tab, 1)
  expect tab.count(css("dialog")) == 0 and tab.is_visible("Next ride")
  expect report(tab) == "Caught: Grandma caught her after 13.2 m, at 10.0 km/h."
  tab.type("Speed", "9")
  go_on_with(tab, 1)
  expect tab.count(css("dialog")) == 0 and readings(tab) == ["straight", "9.0 km/h", "3.0° left"]
}

test "the Album believes only an afternoon's pushes, and keeps up with another tab's" {
  set_time_limit(120s)
  tab = open_park()
  begin_in(tab, "The Valley")
  tab.store(:local, "afternoon", saved_afternoon.replace("toppled", "caught"))
  expect album_rows(tab)[0].contains("11 caught 1 cushioned 6 toppled")
  tab.store(
    :local,
    "afternoon",
    saved_afternoon.replace(
      `"lean":2},"goal":{"relative":"sister"`,
      `"lean":6},"goal":{"relative":"sister"`,
    ),
  )
  expect album_rows(tab)
    == ["The Green | 10 caught 1 cushioned 7 toppled | Riding to Big sister Mia"]
}

test "tabs share the Album and the present afternoon" {
  set_time_limit(120s)
  (one, other) = (open_park(), open_park())
  take_ride(one, opening_push)
  begin_in(other, "The Valley")
  take_ride(other, Push { heading: -12.0, speed: 13.0 })
  expect report(other).starts_with("Toppled: She hopped clear after 11.0 m.")
  expect park_of(one) == "The Valley" and tally(one) == "0 caught, 0 cushioned, 1 toppled"
  for tab in [one, other] {
    expect album_rows(tab) == [
      "The Valley Present | 0 caught 0 cushioned 1 toppled | Riding to Grandma",
      "The Green | 1 caught 0 cushioned 0 toppled | Riding to Grandma",
    ]
  }
}

fn says_best(tab: BrowserTab) -> Bool {
  wait(250ms)
  tab.has_text(css(".report"), "She can ride! It's this park's best afternoon.")
}

fn marks(tab: BrowserTab) -> List<Text> { album_rows(tab).map(row => row.cut_text(" | ").0) }

// On the Hillside she learns in 13 rides, in 12 with 11 catches, and twice in 12 with 12.
fn learn_four_times(tab: BrowserTab) -> List<Bool> {
  starts: List<List<Push>> = [[feeble], [dash_at_grandma], [], []]
  List.filled_by(4, i => {
    finish(tab, i + 1, learned(:hillside, start: starts[i]))
    says_best(tab)
  })
}

test "the report tells of a new best, which the Album marks, and later rides don't change it" {
  set_time_limit(180s)
  tab = open_park()
  expect learn_four_times(tab) == [true, true, true, false]
  go_on_with(tab, 3)
  take_ride(tab, feeble)
  expect album_rows(tab) == [
    "The Hillside | 12 caught 0 cushioned 0 toppled | Learned in 12 rides",
    "The Hillside Best Present | 12 caught 0 cushioned 1 toppled | Learned in 12 rides",
    "The Hillside | 11 caught 1 cushioned 0 toppled | Learned in 12 rides",
    "The Hillside | 12 caught 0 cushioned 1 toppled | Learned in 13 rides",
  ]
}

test "the report weighs afternoons that this visit hasn't opened, and only in the same park" {
  set_time_limit(120s)
  (rival, is_best) = each((learned(:valley), false), (learned(:green), true))
  tab = open_park()
  store_afternoon(tab, 1, rival)
  begin_in(tab, "The Hillside")
  tab.reload()
  finish(tab, 2, learned(:valley))
  expect says_best(tab) == is_best
}

test "a best isn't given away during its ride, or told of again after a replay or a later catch" {
  set_time_limit(180s)
  (tab, afternoon) = (open_park(), learned(:valley))
  store_afternoon(tab, 1, learned(:valley, start: [feeble]))
  store_afternoon(tab, 2, all_but_last(afternoon))
  set_push(tab, afternoon.rides[11].push)
  tab.click("Let go")
  expect marks(tab) == ["The Valley Present", "The Valley Best"]
  tab.click("Skip to the end")
  expect says_best(tab) and marks(tab) == ["The Valley Best Present", "The Valley"]

  watch_again(tab, 12)
  expect not tab.has_text(css(".report"), "best")
  take_ride(tab, afternoon.rides[10].push)
  expect tab.has_text(css(".report"), "She can ride!") and not says_best(tab)
}

test "an afternoon is removed only after a yes, and the present one can't be" {
  set_time_limit(180s)
  tab = open_park()
  _ = learn_four_times(tab)
  go_on_with(tab, 1)
  before = album_rows(tab)
  for button in ["Album", "Remove afternoon 3", "Cancel", "Back to the park"] { tab.click(button) }
  expect album_rows(tab) == before

  for button in ["Album", "Remove afternoon 3"] { tab.click(button) }
  expect tab.is_visible("The Hillside, with 12 rides. It can't be brought back.")
  tab.click("Remove")
  expect tab.is_visible("Remove afternoon 2") and not tab.is_visible("Remove afternoon 1")
  expect tab.count(css(".album:focus-within")) == 1
  tab.click("Back to the park")
  after: List<Text> = [
    "The Hillside Best | 12 caught 0 cushioned 0 toppled | Learned in 12 rides",
    "The Hillside | 11 caught 1 cushioned 0 toppled | Learned in 12 rides",
    "The Hillside Present | 12 caught 0 cushioned 1 toppled | Learned in 13 rides",
  ]
  expect album_rows(tab) == after
  tab.reload()
  expect album_rows(tab) == after
}

test "removing the only afternoon that has a ride leaves nothing of it in the storage" {
  set_time_limit(120s)
  tab = open_park()
  take_ride(tab, opening_push)
  begin_in(tab, "The Valley")
  for button in ["Album", "Remove afternoon 1"] { tab.click(button) }
  expect tab.is_visible("The Green, with 1 ride. It can't be brought back.")
  for button in ["Remove", "Back to the park"] { tab.click(button) }
  expect album_rows(tab).is_empty() and tab.stored_keys(:local) == ["afternoon.present"]
}

test "a yes doesn't remove an afternoon that another tab has gone on with meanwhile" {
  set_time_limit(180s)
  (one, other) = (open_park(), open_park())
  take_ride(one, feeble)
  begin_in(one, "The Valley")
  for button in ["Album", "Remove afternoon 1"] { one.click(button) }
  go_on_with(other, 1)
  take_ride(other, feeble)
  if each("stays", "leaves") == "leaves" { begin_in(other, "The Hillside") }
  one.click("Remove")
  expect album_rows(other)[0].contains("0 caught 0 cushioned 2 toppled")
}

test "fifty long afternoons aren't ridden until the Album is opened, and then only bit by bit" {
  set_time_limit(180s)
  tab = open_park()
  var long = learned(:valley)
  for _ in 12..40 { _ = long.let_go(feeble) }
  for begun in 1..=50 {
    tab.store(:local, "afternoon/valley/{begun}", json.encode(Saved(long)), is_heard: false)
  }

  store_afternoon(tab, 51, Afternoon(:green))
  tab.reload()
  wait(1s)
  tab.click("Album")
  expect tab.count(css("td", text: "Counting…")) > 20
  wait(1s)
  expect tab.count(css("td", text: "12 caught 0 cushioned 28 toppled")) == 25
  expect tab.count(css(".album .badge")) == 0
  tab.click("Next page")
  expect tab.texts(css(".album td:first-child")).last() == "The Valley Best"
  tab.click("Go on with afternoon 1")
  expect tally(tab) == "12 caught, 0 cushioned, 28 toppled"
}

test "the Album says how a park's best afternoon is chosen" {
  tab = open_park()
  tab.click("Album")
  expect tab.is_visible(
    "A park's best afternoon is the one in which she learned in the fewest rides. Catches break a tie."
  )
}
