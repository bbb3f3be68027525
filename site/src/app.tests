import json
import test_tabs { BrowserTab, css, wait }
import ./rules/afternoon { Saved }
import ./rules/goal { Goal, Relative, Side }
import ./rules/push { Push }
import ./rules/samples {
  after_catches, after_older_ride, catch_then_hedge, catching, dash_at_grandma, feeble, grandma,
  learned, saved_hillside,
}
import ./steps {
  album_rows, begin_in, gauge_limit, open_park, readings, set_push, standing, store_afternoon,
  story, take_ride, tally, watch_again,
}

with test_tabs

test "the first press sends her to Grandma, and isn't counted until she gets there" {
  tab = open_park()
  expect tab.is_visible("You get one push.")
  tab.click("Let go")
  wait(3s)
  expect tally(tab) == "0 caught, 0 cushioned, 0 toppled"
  expect tab.is_disabled("Heading") and tab.is_disabled("Speed") and tab.is_disabled("Lean")
  wait(4s)
  expect tab.texts(css(".report h2")) == ["Caught"]
  expect tally(tab) == "1 caught, 0 cushioned, 0 toppled"
}

test "the sliders say what's been chosen" {
  tab = open_park()
  expect (tab.value("Heading"), tab.value("Speed"), tab.value("Lean")) == ("0", "13", "-3")
  set_push(tab, Push { heading: -7.5, speed: 16.5, lean: 0.3 })
  expect readings(tab) == ["7.5° left", "16.5 km/h", "0.3° right"]
}

test "the goal moves away after two safe rides in a row, and not after two with a fall between" {
  set_time_limit(120s)
  tab = open_park()
  take_ride(tab, catching(grandma))
  expect tab.is_visible("That's one safe ride. Grandma crosses the park for the second.")
  take_ride(tab, feeble)
  expect standing(tab) == "Grandma, 15 m away | Goal 1 of 6 | 0 of 2 safe rides in a row"
  take_ride(tab, catching(Goal { relative: :grandma, side: :right }))
  expect standing(tab) == "Grandma, 15 m away | Goal 1 of 6 | 1 of 2 safe rides in a row"
  expect tab.count(css(".streak .made")) == 1
  take_ride(tab, dash_at_grandma)
  expect tab.is_visible("Two in a row! Now Grandpa is waiting, 25\u{a0}m away.")
  expect standing(tab) == "Grandpa, 25 m away | Goal 2 of 6 | 0 of 2 safe rides in a row"
  expect tally(tab) == "2 caught, 1 cushioned, 1 toppled"
}

test "a double click starts one ride, and doesn't skip it" {
  tab = open_park()
  tab.double_click("Let go")
  tab.click("Skip to the end")
  tab.click("Next ride")
  expect tally(tab) == "1 caught, 0 cushioned, 0 toppled"
}

const goals: List<Text> = [
  "Grandma, 15 m away | Goal 1 of 6",
  "Grandpa, 25 m away | Goal 2 of 6",
  "Aunt Rosa, 36 m away | Goal 3 of 6",
  "Cousin Theo, 53 m away | Goal 4 of 6",
  "Uncle Ben, 64 m away | Goal 5 of 6",
  "Big sister Mia, 88 m away | Goal 6 of 6",
]

test "the whole afternoon can be played to its end" {
  set_time_limit(120s)
  tab = open_park()
  for relative in Relative.all {
    for side in Side.all {
      // With no falls, the first ride to each relative is on the left, and the second on the right.
      streak = if side == :left { 0 } else { 1 }
      expect standing(tab) == "{goals[Int(relative)]} | {streak} of 2 safe rides in a row"
      expect tab.count(css(".streak .made")) == streak
      expect not tab.has_text(css(".progress"), "She learned")
      take_ride(tab, catching(Goal { relative, side }))
    }
  }

  expect tab.is_visible("Two in a row, the whole length of the park. She can ride!")
  expect tab.is_visible("She learned in 12 rides.")
  expect tally(tab) == "12 caught, 0 cushioned, 0 toppled"
  expect tab.count(css(".streak .made")) == 2

  take_ride(tab, feeble)
  expect tab.is_visible("Big sister Mia waits in the same spot for another try.")
  expect standing(tab) == "{goals[5]} | 0 of 2 safe rides in a row"
  expect tab.has_text(css(".progress"), "She learned in 12 rides.")
}

test "nothing breaks under random use" {
  set_time_limit(180s)
  tab = open_park()
  tab.resize(390, 700)
  tab.run_random_steps(40)
}

test "the report keeps each number with its unit" {
  set_time_limit(120s)
  tab = open_park()
  for push in catch_then_hedge { take_ride(tab, push) }
  for amount in ["17.3\u{a0}m", "14\u{a0}km/h", "25\u{a0}m"] {
    expect tab.has_text(css(".report"), amount)
  }
}

fn expect_units_held(tab: BrowserTab) {
  pieces = tab.screen().split(' ').map(piece => "{piece}")
  for i in 1..pieces.size {
    follows_number = pieces[i - 1].bytes.last()?.is_digit() else false
    word = pieces[i].replace(".", "\n").replace(",", "\n").cut('\n').0
    expect not (follows_number and word is "m" | "km/h")
  }
}

test "nowhere on the page can a line break between a number and its unit" {
  set_time_limit(120s)
  tab = open_park()
  for push in catch_then_hedge + [feeble, Push { heading: 10.0, speed: 20.0 }] {
    take_ride(tab, push)
    expect_units_held(tab)
  }

  for button in ["Diary", "Album", "How it works"] {
    tab.click(button)
    expect_units_held(tab)
    tab.press("escape")
  }
}

fn too_fast(meters: Str, name: Str, kmh: Int) -> Text {
  "The hedge stopped her after {meters} m. She was too fast for {name}, who can hold up to {kmh} km/h."
}

test "Grandma and Grandpa still hold only 14 km/h" {
  set_time_limit(120s)
  tab = open_park()
  take_ride(tab, dash_at_grandma)
  expect story(tab) == too_fast("17.3", "Grandma", 14)
  take_ride(tab, Push { heading: 22.0, speed: 14.0 })
  expect story(tab).starts_with("Grandma caught her")
  take_ride(tab, Push { heading: -7.0, speed: 20.0 })
  expect story(tab) == too_fast("27.3", "Grandpa", 14)
}

test "Aunt Rosa holds 18 km/h, and the gauge and the report give the limit of the ride that's shown" {
  set_time_limit(180s)
  tab = open_park()
  for entry in after_catches(:green, 4).rides {
    take_ride(tab, entry.push)
    expect gauge_limit(tab) == 14.0
  }

  take_ride(tab, dash_at_grandma)
  expect story(tab) == "Aunt Rosa caught her after 34.1 m, at 17.3 km/h."
    and gauge_limit(tab) == 18.0
  take_ride(tab, Push { heading: 10.0, speed: 18.0 })
  expect story(tab) == too_fast("38.3", "Aunt Rosa", 18) and gauge_limit(tab) == 18.0
  expect standing(tab).starts_with("Cousin Theo")
  take_ride(tab, Push { heading: -8.0, speed: 18.0 })
  expect story(tab) == too_fast("55.4", "Cousin Theo", 14) and gauge_limit(tab) == 14.0
  watch_again(tab, 5)
  expect gauge_limit(tab) == 18.0
}

test "Uncle Ben's faster catches bring Big sister Mia, and outlast a reload" {
  set_time_limit(180s)
  tab = open_park()
  store_afternoon(tab, 1, after_catches(:hillside, 8))
  take_ride(tab, Push { heading: -25.0, speed: 20.0 })
  expect story(tab) == "Uncle Ben caught her after 63.0 m, at 14.8 km/h."
  take_ride(tab, Push { heading: -1.0, speed: 16.0 })
  expect story(tab) == "Uncle Ben caught her after 62.5 m, at 17.1 km/h."
  take_ride(tab, Push { heading: -34.0, speed: 19.0 })
  expect story(tab).starts_with("Big sister Mia caught her")
  take_ride(tab, Push { heading: -10.0, speed: 16.0 })
  expect story(tab) == too_fast("92.6", "Big sister Mia", 14)

  tab.reload()
  expect album_rows(tab)
    == ["The Hillside Best Present | 11 caught 1 cushioned 0 toppled | Learned in 12 rides"]
  watch_again(tab, 9)
  expect story(tab) == "Uncle Ben caught her after 63.0 m, at 14.8 km/h."
}

test "an old save's rides keep the limit of 14 km/h, beside a new one that has 18" {
  set_time_limit(180s)
  tab = open_park()
  tab.store(:local, "afternoon/hillside/1", saved_hillside)
  tab.reload()
  expect tally(tab) == "7 caught, 2 cushioned, 2 toppled"
  take_ride(tab, Push { heading: -1.0, speed: 16.0 })
  tab.reload()
  expect tally(tab) == "8 caught, 2 cushioned, 2 toppled"

  watch_again(tab, 5)
  expect story(tab) == too_fast("38.1", "Aunt Rosa", 14) and gauge_limit(tab) == 14.0
  watch_again(tab, 9)
  expect story(tab)
    == "She hopped clear after 109.9 m. She was too fast for Uncle Ben, who can hold up to 14 km/h."
  expect gauge_limit(tab) == 14.0
  watch_again(tab, 12)
  expect story(tab) == "Uncle Ben caught her after 62.5 m, at 17.1 km/h."
    and gauge_limit(tab) == 18.0
}

// The present afternoon has to be on the Hillside.
fn ride_in_older_tab(tab: BrowserTab, push: Push, is_heard: Bool = true) {
  key = tab.stored(:local, "afternoon.present") else panic("one has been begun")
  saved = json.decode<Saved>(tab.stored(:local, key) else panic("it has a ride"))
  tab.store(:local, key, json.encode(after_older_ride(saved, :hillside, push)), is_heard: is_heard)
}

test "a ride in an older version's tab undoes no catch, whether or not this page was open" {
  set_time_limit(180s)
  tab = open_park()
  begin_in(tab, "The Hillside")
  for entry in after_catches(:hillside, 8).rides { take_ride(tab, entry.push) }
  for (heading, speed) in [(-25.0, 20.0), (-1.0, 16.0), (-34.0, 19.0), (-10.0, 16.0)] {
    take_ride(tab, Push { heading, speed })
  }

  was_open = each(true, false)
  ride_in_older_tab(tab, feeble, is_heard: was_open)
  for reloads in [not was_open, true] {
    if reloads { tab.reload() }
    expect album_rows(tab)
      == ["The Hillside Best Present | 11 caught 1 cushioned 1 toppled | Learned in 12 rides"]
    watch_again(tab, 9)
    expect story(tab) == "Uncle Ben caught her after 63.0 m, at 14.8 km/h."
    watch_again(tab, 13)
    expect story(tab).starts_with("She hopped clear after 4.5 m.")
  }
}

test "an older tab's push is the next ride, to the goal that she really had, and at 14 km/h" {
  set_time_limit(180s)
  tab = open_park()
  begin_in(tab, "The Hillside")
  for entry in after_catches(:hillside, 4).rides { take_ride(tab, entry.push) }
  take_ride(tab, Push { heading: -14.0, speed: 20.0 })
  ride_in_older_tab(tab, Push { heading: 6.0, speed: 13.0 })
  watch_again(tab, 5)
  expect story(tab) == "Aunt Rosa caught her after 34.7 m, at 18.0 km/h."
  watch_again(tab, 6)
  expect story(tab) == too_fast("38.5", "Aunt Rosa", 14)
  expect standing(tab).starts_with("Cousin Theo")
}
