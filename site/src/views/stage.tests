import test_tabs { BrowserTab, css, wait }
import ../measures { pixel_of }
import ../rules/samples { grandma }
import ../steps { open_park, story }

with test_tabs

fn point_toward(tab: BrowserTab, place: Point) {
  pixel = pixel_of(tab, shots.aiming(grandma), place)
  tab.point_at(css("canvas"), pixel.x, pixel.y)
}

test "a drag on the park aims at the ground under it, until it's let go" {
  tab = open_park()
  wait(1s)
  point_toward(tab, grandma.place())
  expect tab.value("Heading") == "0"
  tab.pointer_down()
  expect tab.value("Heading") == "-12"
  point_toward(tab, vec2(5.0, 2.0))
  expect tab.value("Heading") == "40"
  tab.pointer_up()
  point_toward(tab, grandma.place())
  expect tab.value("Heading") == "40"
}

test "a drag that's still going when she's let go doesn't steer her, or hide how it ended" {
  tab = open_park()
  wait(1s)
  point_toward(tab, vec2(0.0, 10.0))
  tab.pointer_down()
  tab.press_in("Let go", "enter")
  wait(2s)
  point_toward(tab, vec2(5.0, 10.0))
  wait(5s)
  point_toward(tab, vec2(4.0, 10.0))
  expect tab.texts(css(".report h2")) == ["Caught"] and tab.value("Heading") == "0"
}

// The button has to agree with the picture, which has sky at its top only from behind.
fn is_from_above(tab: BrowserTab) -> Bool {
  wait(250ms)
  top = tab.color_at(css("canvas"), 640.0, 2.0)
  is_pressed = tab.attribute("From above", "aria-pressed") == "true"
  expect is_pressed == (top.b < top.g)
  is_pressed
}

test "the page opens from above just for a player who has asked for reduced motion" {
  is_reduced = each(true, false)
  tab = open_park()
  tab.set_reduced_motion(is_reduced)
  tab.reload()
  expect is_from_above(tab) == is_reduced
}

test "V switches the view once, however long it's held, and works during a ride" {
  set_time_limit(120s)
  tab = open_park()
  tab.set_reduced_motion(true)
  tab.reload()
  tab.key_down("v")
  for _ in 0..3 {
    tab.key_repeat("v")
    expect not is_from_above(tab)
  }

  tab.key_up("v")
  tab.click("Let go")
  wait(2s)
  tab.press("v")
  expect is_from_above(tab) and tab.is_visible("Skip to the end")
  wait(5s)
  expect story(tab) == "Grandma caught her after 13.2 m, at 10.0 km/h."
}
