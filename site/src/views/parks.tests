import test_tabs { css, role }
import ../rules/samples { dash_at_grandma, feeble }
import ../steps { begin_in, open_park, park_of, readings, standing, take_ride, tally }

with test_tabs

test "the three parks are offered before any ride, each with a sentence" {
  tab = open_park()
  expect park_of(tab) == "The Green"
  for button in ["Diary", "New afternoon"] { tab.click(button) }
  expect tab.texts(css(".parks b")) == ["The Green", "The Hillside", "The Valley"]
  expect tab.texts(css(".parks span")) == Park.all.map(park => "{words.about(park)}")
  tab.click("The Valley")
  expect park_of(tab) == "The Valley" and tab.count(css("dialog")) == 0
  expect tab.is_focused("Diary")
  tab.reload()
  expect park_of(tab) == "The Valley"
}

test "a new afternoon begins with Grandma and the opening push, once a park has been chosen" {
  set_time_limit(120s)
  tab = open_park()
  take_ride(tab, dash_at_grandma)
  for button in ["Diary", "New afternoon", "Cancel"] { tab.click(button) }
  expect tab.count(css("tbody .outcome")) == 1
  for button in ["New afternoon", "The Green"] { tab.click(button) }
  expect tab.is_visible("You get one push.")
  expect readings(tab) == ["straight", "13.0 km/h", "3.0° left"]
  expect standing(tab) == "Grandma, 15 m away | Goal 1 of 6 | 0 of 2 safe rides in a row"
  tab.reload()
  tab.click("Diary")
  expect tab.is_visible("There are none yet. Give her a push.")
}

test "Escape leaves the choice of parks, and a double click doesn't make it" {
  set_time_limit(120s)
  tab = open_park()
  take_ride(tab, feeble)
  tab.click("Diary")
  tab.click("New afternoon")
  tab.press("escape")
  expect tab.is_focused("New afternoon") and not tab.is_visible("The Valley")
  tab.double_click("New afternoon")
  expect tally(tab) == "0 caught, 0 cushioned, 1 toppled"
}

test "a new afternoon that can't be saved says so, beside the notice of an unreadable one" {
  tab = open_park()
  tab.store(:local, "afternoon", "scribble")
  tab.reload()
  tab.set_storage_full(true)
  begin_in(tab, "The Hillside")
  expect park_of(tab) == "The Hillside"
  expect tab.texts(role(:alert)) == [
    "The afternoon couldn't be saved. Its latest changes will be lost when you leave.",
    "An afternoon couldn't be read, and has been set aside.",
  ]
}
