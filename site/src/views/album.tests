import test_tabs { BrowserTab, css, role, wait }
import ../rules/push { Push }
import ../rules/samples { feeble, saved_afternoon }
import ../steps {
  album_rows, begin_in, go_on_with, open_park, park_of, readings, set_push, standing, take_ride,
  tally,
}

with test_tabs

const opening = Push { speed: 13.0, lean: -3.0 }
const to_the_right = Push { heading: 22.0, speed: 14.0 }

fn story(tab: BrowserTab) -> Text {
  tab.texts(css(".report h2, .report h2 + p")).join(": ").replace("\u{a0}", " ")
}

// The ending and the length of each ride, the latest first.
fn diary(tab: BrowserTab) -> Text {
  tab.click("Diary")
  cells = tab.texts(css(".diary td:is(:nth-child(2), :nth-child(4))"))
  tab.click("Back to the park")
  cells.join(" ")
}

test "the Album is empty until the first ride, and offers a new afternoon" {
  tab = open_park()
  tab.click("Album")
  expect tab.is_visible("There are none yet. An afternoon is kept from its first ride.")
  for button in ["New afternoon", "The Hillside"] { tab.click(button) }
  expect park_of(tab) == "The Hillside" and album_rows(tab).is_empty()
}

test "the first version's afternoon is in the Album, and one that's left with no rides isn't" {
  set_time_limit(120s)
  tab = open_park()
  tab.store(:local, "afternoon", saved_afternoon)
  tab.reload()
  expect park_of(tab) == "The Green" and tally(tab) == "11 caught, 1 cushioned, 6 toppled"
  alone: List<Text> = ["The Green Present | 11 caught 1 cushioned 6 toppled | Learned in 18 rides"]
  expect album_rows(tab) == alone
  begin_in(tab, "The Hillside")
  go_on_with(tab, 1)
  expect album_rows(tab) == alone and readings(tab) == ["5.0° left", "15.0 km/h", "2.0° right"]
}

// Rides the same two pushes in each park, and gives what's said of each ride.
fn tour(tab: BrowserTab) -> List<Text> {
  var stories = List<Text>()
  for park in ["The Green", "The Hillside", "The Valley"] {
    begin_in(tab, park)
    for push in [opening, to_the_right] {
      take_ride(tab, push)
      stories.push(story(tab).cut_text(". ").0)
    }
  }

  stories
}

test "each afternoon keeps its own rides, and replays them in its own park" {
  set_time_limit(180s)
  tab = open_park()
  stories = tour(tab)
  expect stories[0] == "Caught: Grandma caught her after 13.2 m, at 10.0 km/h."
  expect stories[1].starts_with("Caught: Grandma caught her after 13.1 m")
  expect stories[2..] == [
    "Caught: Grandma caught her after 13.3 m, at 13.0 km/h.",
    "Cushioned: The hedge stopped her after 17.4 m",
    "Caught: Grandma caught her after 13.2 m, at 8.2 km/h.",
    "Toppled: She hopped clear after 12.6 m",
  ]

  tab.reload()
  expect park_of(tab) == "The Valley" and tally(tab) == "1 caught, 0 cushioned, 1 toppled"
  expect album_rows(tab) == [
    "The Valley Present | 1 caught 0 cushioned 1 toppled | Riding to Grandma",
    "The Hillside | 1 caught 1 cushioned 0 toppled | Riding to Grandpa",
    "The Green | 2 caught 0 cushioned 0 toppled | Riding to Grandpa",
  ]

  go_on_with(tab, 2)
  expect diary(tab) == "Cushioned 17.4 m Caught 13.3 m"
  for button in ["Diary", "Watch ride 2 again", "Skip to the end"] { tab.click(button) }
  expect story(tab).starts_with("Cushioned: The hedge stopped her after 17.4 m.")
}

test "a ride that's being shown isn't given away, and stays where it began" {
  set_time_limit(120s)
  tab = open_park()
  take_ride(tab, opening)
  begin_in(tab, "The Hillside")
  take_ride(tab, opening)
  expect standing(tab) == "Grandma, 15 m away | Goal 1 of 6 | 1 of 2 safe rides in a row"
  set_push(tab, feeble)
  tab.click("Let go")
  tab.click("Album")
  expect tab.texts(css(".counts"))[0] == "1 caught 0 cushioned 0 toppled"
  if each("cut short", "watched") == "watched" {
    wait(8s)
    expect tab.texts(css(".counts"))[0] == "1 caught 0 cushioned 1 toppled"
  }

  tab.click("Go on with afternoon 1")
  expect park_of(tab) == "The Green" and tab.is_visible("Let go")
  expect standing(tab) == "Grandma, 15 m away | Goal 1 of 6 | 1 of 2 safe rides in a row"
  take_ride(tab, to_the_right)
  expect standing(tab) == "Grandpa, 25 m away | Goal 2 of 6 | 0 of 2 safe rides in a row"
  go_on_with(tab, 2)
  expect diary(tab) == "Toppled 4.5 m Caught 13.3 m"
  expect standing(tab) == "Grandma, 15 m away | Goal 1 of 6 | 0 of 2 safe rides in a row"
}

test "the Album believes only an afternoon's pushes, and keeps up with another tab's" {
  set_time_limit(120s)
  tab = open_park()
  begin_in(tab, "The Valley")
  tab.store(:local, "afternoon", saved_afternoon.replace("toppled", "caught"))
  expect album_rows(tab)[0].contains("11 caught 1 cushioned 6 toppled")
  tab.store(
    :local,
    "afternoon",
    saved_afternoon.replace(
      `"lean":2},"goal":{"relative":"sister"`,
      `"lean":6},"goal":{"relative":"sister"`,
    ),
  )
  expect album_rows(tab)
    == ["The Green | 10 caught 1 cushioned 7 toppled | Riding to Big sister Mia"]
}

test "tabs share the Album and the present afternoon" {
  set_time_limit(120s)
  (one, other) = (open_park(), open_park())
  take_ride(one, opening)
  begin_in(other, "The Valley")
  take_ride(other, Push { heading: -12.0, speed: 13.0 })
  expect story(other).starts_with("Toppled: She hopped clear after 11.0 m.")
  expect park_of(one) == "The Valley" and tally(one) == "0 caught, 0 cushioned, 1 toppled"
  for tab in [one, other] {
    expect album_rows(tab) == [
      "The Valley Present | 0 caught 0 cushioned 1 toppled | Riding to Grandma",
      "The Green | 1 caught 0 cushioned 0 toppled | Riding to Grandma",
    ]
  }
}

test "a new afternoon in a tab that has parted doesn't wipe what the other saved" {
  set_time_limit(120s)
  (one, other) = (open_park(), open_park())
  one.set_storage_full(true)
  take_ride(one, opening)
  expect one.has_text(role(:alert), "couldn't be saved")
  one.set_storage_full(false)
  take_ride(other, feeble)
  begin_in(one, "The Valley")
  take_ride(one, opening)

  // Its ride on the Green still isn't saved.
  expect one.has_text(role(:alert), "couldn't be saved")
  one.reload()
  expect album_rows(one) == [
    "The Valley Present | 1 caught 0 cushioned 0 toppled | Riding to Grandma",
    "The Green | 0 caught 0 cushioned 1 toppled | Riding to Grandma",
  ]
  go_on_with(one, 1)
  expect diary(one) == "Toppled 2.8 m"
}

test "an afternoon that can't be read is set aside, and the others are kept" {
  set_time_limit(180s)
  tab = open_park()
  _ = tour(tab)
  key = tab.stored_keys(:local).first_where(name => name.contains("hillside"))
    else panic("it was saved")
  spoiled = (tab.stored(:local, key) else "").replace(`"speed":14`, `"speed":99`)
  tab.store(:local, key, spoiled)
  tab.reload()
  expect park_of(tab) == "The Valley" and tally(tab) == "1 caught, 0 cushioned, 1 toppled"
  expect tab.texts(role(:alert)) == ["An afternoon couldn't be read, and has been set aside."]
  expect album_rows(tab).map(row => row.first_bytes(9)) == ["The Valle", "The Green"]
  expect tab.stored(:local, "{key}.unread") == spoiled

  take_ride(tab, feeble)
  expect tab.texts(role(:alert)).is_empty()
  tab.reload()
  expect tab.texts(role(:alert)).is_empty() and tab.stored(:local, "{key}.unread") == spoiled
  expect album_rows(tab) == [
    "The Valley Present | 1 caught 0 cushioned 2 toppled | Riding to Grandma",
    "The Green | 2 caught 0 cushioned 0 toppled | Riding to Grandpa",
  ]
}
