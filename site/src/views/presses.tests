import test_tabs { BrowserTab, css, wait }
import ../rules/push { Push }
import ../rules/samples { after_catches, to_the_right }
import ../steps { open_on_phone, open_park, readings, store_afternoon, story, take_ride, tally }

with test_tabs

// Scrolls the target into view first.
fn middle_of(tab: BrowserTab, target: Str) -> Point {
  tab.hover(target)
  box = tab.bounding_box(target)
  vec2(box.x + box.width / 2.0, box.y + box.height / 2.0)
}

type Pointer = finger | mouse

// Presses whatever is at this place in the window.
fn press_at(tab: BrowserTab, pointer: Pointer, place: Point) {
  top = ["dialog:not(.album, .diary, .help)", "dialog", "main"]
      .map(selector => css(selector))
      .first_where(target => tab.count(target) > 0)
    else panic("there's a page")
  corner = tab.bounding_box(top)
  (x, y) = (place.x - corner.x, place.y - corner.y)
  if pointer == :finger {
    tab.finger_down(top, x, y)
    tab.finger_up()
  } else {
    tab.point_at(top, x, y)
    tab.pointer_down()
    tab.pointer_up()
  }
}

fn double_tap(tab: BrowserTab, target: Str) {
  place = middle_of(tab, target)
  press_at(tab, :finger, place)
  wait(150ms)
  press_at(tab, :finger, place)
}

test "a double click on Back to the park leaves the aim alone" {
  tab = open_park()
  tab.click("How it works")
  tab.double_click("Back to the park")
  expect tab.value("Heading") == "0"
}

test "no way out of a dialog aims her, if it's pressed twice, and the park can be aimed at again" {
  set_time_limit(120s)
  (way_in, way_out) = each(
    ("How it works", "Back to the park"),
    ("Diary", "Back to the park"),
    ("Diary", "The Green"),
  )

  tab = open_park()
  tab.resize(700, 900)
  for _ in 0..3 { tab.press("space") }
  tab.click(way_in)
  if way_out == "The Green" { tab.click("New afternoon") }
  (button, canvas) = (tab.bounding_box(way_out), tab.bounding_box(css("canvas")))
  if each(Pointer.all) == :mouse {
    tab.double_click(way_out)
  } else {
    // The second tap strays to the button's corner.
    for place in [middle_of(tab, way_out), vec2(button.x, button.y)] {
      press_at(tab, :finger, place)
    }
  }

  expect tab.value("Heading") == "0"
  wait(1s)
  tab.point_at(css("canvas"), 5.0, canvas.height * 0.7)
  tab.pointer_down()
  expect tab.value("Heading") == "-40"
}

test "a double tap on Back to the park moves no slider, and a tap a second later does" {
  set_time_limit(180s)
  tab = open_on_phone(390, 700)
  tab.tap("How it works")
  double_tap(tab, "Back to the park")
  expect readings(tab) == ["straight", "13.0 km/h", "3.0° left"]
  wait(1s)
  tab.tap("Let go")
  tab.click("Skip to the end")
  expect story(tab).starts_with("Grandma caught her after 13.2 m")

  for heading in [22.0, -7.0] { take_ride(tab, Push { heading, speed: 14.0 }) }
  tab.tap("Diary")
  double_tap(tab, "Back to the park")
  expect readings(tab)[1] == "14.0 km/h" and tab.texts(css(".report h2")) == ["Caught"]
  wait(1s)
  tab.tap("Speed")
  expect readings(tab)[1] == "13.0 km/h"
}

test "a double tap on Go on brings back that afternoon's last push" {
  set_time_limit(180s)
  tab = open_on_phone(390, 700)
  for begun in 1..=4 { store_afternoon(tab, begun, after_catches(:green, begun)) }
  tab.tap("Album")
  wait(1s)
  double_tap(tab, "Go on with afternoon 1")
  expect readings(tab) == ["12.0° left", "13.0 km/h", "upright"]
  expect tally(tab) == "1 caught, 0 cushioned, 0 toppled"
}

// All that a press could change.
fn state_of(tab: BrowserTab) -> (Text, List<Text>, List<Text>) {
  (tab.screen(), tab.texts(css(":focus")), tab.texts(css(".slider:focus-within")))
}

// The last of each closes a dialog.
const ways_out: List<List<Text>> = [
  ["How it works", "Back to the park"],
  ["Diary", "Back to the park"],
  ["Album", "Back to the park"],
  ["Diary", "New afternoon", "Cancel"],
  ["Album", "Remove afternoon 1", "Cancel"],
  ["Album", "Remove afternoon 1", "Remove"],
  ["Diary", "Watch ride 1 again"],
  ["Diary", "New afternoon", "The Valley"],
  ["Album", "Go on with afternoon 1"],
]

test "the second half of a double press out of any dialog does nothing, by finger or by mouse" {
  set_time_limit(300s)
  (pointer, (width, height)) = (each(Pointer.all), each((390, 700), (640, 360), (844, 390)))
  tab = if pointer == :finger { open_on_phone(width, height) } else { open_park() }
  tab.resize(width, height)
  for begun in 1..=2 { store_afternoon(tab, begun, after_catches(:green, 1)) }
  take_ride(tab, to_the_right)
  for way in ways_out {
    for button in way[..way.size - 1] { tab.press_in(button, "enter") }
    place = middle_of(tab, way[way.size - 1])
    press_at(tab, pointer, place)
    if way[1] == "Watch ride 1 again" { tab.fire_event("Skip to the end", "click") }
    wait(150ms)
    after_one = state_of(tab)
    press_at(tab, pointer, place)
    expect state_of(tab) == after_one
    if tab.count(css("dialog")) > 0 { tab.press("escape") }
    wait(1s)
  }
}

test "a double press outside a dialog only closes it, whatever it's on, and keys work at once" {
  set_time_limit(300s)
  pointer = each(Pointer.all)
  tab = if pointer == :finger { open_on_phone(700, 900) } else { open_park() }
  tab.resize(700, 900)
  take_ride(tab, to_the_right)
  for under in ["Heading", "Speed", "Lean", "Next ride", "From above", "Sound"] {
    place = middle_of(tab, under)
    tab.press_in("Diary", "enter")
    press_at(tab, pointer, place)
    expect tab.count(css("dialog")) == 0
    after_one = state_of(tab)
    wait(400ms)
    press_at(tab, pointer, place)
    expect state_of(tab) == after_one
    wait(1s)
  }

  place = middle_of(tab, "Lean")
  tab.press_in("Diary", "enter")
  press_at(tab, pointer, place)
  tab.press("up")
  tab.press_in("Lean", "right")
  expect readings(tab) == ["22.0° right", "14.5 km/h", "0.1° right"]
  tab.press("space")
  expect tab.is_visible("Skip to the end")
}

test "a tap works at once if a key has closed the dialog, or if it's on a button somewhere else" {
  set_time_limit(120s)
  tab = open_on_phone(390, 700)
  tab.tap("How it works")
  tab.finger_down(css(".help"), 100.0, 300.0)
  tab.finger_move(css(".help"), 100.0, 100.0)
  tab.finger_up()
  tab.press("escape")
  tab.tap("Lean")
  expect readings(tab)[2] == "upright"

  tab.tap("Diary")
  tab.tap("Back to the park")
  tab.tap("Album")
  expect tab.count(css(".album")) == 1
}
