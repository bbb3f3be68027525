import test_tabs { BrowserTab, css }
import ../rules/push { Push }
import ../rules/samples { dash_at_grandma, feeble, to_the_right }
import ../steps { open_park, set_push, story, take_ride, tally, watch_again }

with test_tabs

test "the diary lists each ride that has ended, the latest first" {
  tab = open_park()
  take_ride(tab, dash_at_grandma)
  take_ride(tab, Push { heading: 20.0, speed: 14.0, lean: 0.5 })
  tab.click("Next ride")
  tab.click("Let go")
  tab.click("Diary")

  // The bicycle is 0.7 m long. It stops 0.5 m short of a hedge at 18.5, or 1.2 short of Grandma
  // at 15.
  expect tab.texts(css("tbody tr:has(.outcome)")) == [
    "2 Caught Grandma 13.1 m 20.0° right 14.0 km/h 0.5° right",
    "1 Cushioned Grandma 17.3 m 12.0° left 20.0 km/h upright",
  ]
}

test "a safe ride that's watched again ends the same way, and isn't counted again" {
  tab = open_park()
  take_ride(tab, dash_at_grandma)
  tab.type("Heading", "5")
  watch_again(tab, 1)
  expect tab.texts(css(".report h2, .report .muted"))
    == ["Cushioned", "That was a replay of ride 1."]
  expect tally(tab) == "0 caught, 1 cushioned, 0 toppled"
  expect tab.value("Heading") == "-12"
}

fn ride_numbers(tab: BrowserTab) -> List<Text> {
  tab.texts(css("tbody tr:has(.outcome) td:first-child"))
}

test "the diary sorts by how far she rolled, and a sorted row replays its own ride" {
  set_time_limit(120s)
  tab = open_park()
  for push in [dash_at_grandma, feeble, to_the_right] { take_ride(tab, push) }
  for button in ["Diary", "Rolled"] { tab.click(button) }
  expect tab.texts(css("tbody tr:has(.outcome)")) == [
    "2 Toppled Grandma 2.8 m straight 6.0 km/h upright",
    "3 Caught Grandma 13.1 m 22.0° right 14.0 km/h upright",
    "1 Cushioned Grandma 17.3 m 12.0° left 20.0 km/h upright",
  ]

  tab.click(css("tbody tr:nth-last-child(1 of :has(.outcome)) button"))
  tab.click("Skip to the end")
  expect story(tab).starts_with("The hedge stopped her after 17.3 m.")
  expect tab.texts(css(".report .muted")) == ["That was a replay of ride 1."]
  expect tally(tab) == "1 caught, 1 cushioned, 1 toppled"
}

test "the diary has 25 rides to a page" {
  set_time_limit(180s)
  tab = open_park()
  set_push(tab, feeble)
  for _ in 0..26 {
    for button in ["Let go", "Skip to the end", "Next ride"] { tab.click(button) }
  }

  tab.click("Diary")
  expect ride_numbers(tab) == List.filled_by(25, i => "{26 - i}")
  tab.click("Next page")
  expect ride_numbers(tab) == ["1"]
}
