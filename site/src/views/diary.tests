import test_tabs { css }
import ../rules/push { Push }
import ../rules/samples { dash_at_grandma }
import ../steps { open_park, take_ride, tally, watch_again }

with test_tabs

test "the diary lists each ride that has ended, the latest first" {
  tab = open_park()
  take_ride(tab, dash_at_grandma)
  take_ride(tab, Push { heading: 20.0, speed: 14.0, lean: 0.5 })
  tab.click("Next ride")
  tab.click("Let go")
  tab.click("Diary")

  // The bicycle is 0.7 m long. It stops 0.5 m short of a hedge at 18.5, or 1.2 short of Grandma
  // at 15.
  expect tab.texts(css("tbody tr:has(.outcome)")) == [
    "2 Caught Grandma 13.1 m 20.0° right 14.0 km/h 0.5° right",
    "1 Cushioned Grandma 17.3 m 12.0° left 20.0 km/h upright",
  ]
}

test "a safe ride that's watched again ends the same way, and isn't counted again" {
  tab = open_park()
  take_ride(tab, dash_at_grandma)
  tab.type("Heading", "5")
  watch_again(tab, 1)
  expect tab.texts(css(".report h2, .report .muted"))
    == ["Cushioned", "That was a replay of ride 1."]
  expect tally(tab) == "0 caught, 1 cushioned, 0 toppled"
  expect tab.value("Heading") == "-12"
}
