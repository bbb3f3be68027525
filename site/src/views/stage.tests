import test_tabs { BrowserTab, css, wait }
import ../measures { pixel_of }
import ../rules/samples { grandma }
import ../steps { open_park }

with test_tabs

fn point_toward(tab: BrowserTab, place: Point) {
  pixel = pixel_of(tab, shots.aiming(grandma), place)
  tab.point_at(css("canvas"), pixel.x, pixel.y)
}

test "a drag on the park aims at the ground under it, until it's let go" {
  tab = open_park()
  wait(1s)
  point_toward(tab, grandma.place())
  expect tab.value("Heading") == "0"
  tab.pointer_down()
  expect tab.value("Heading") == "-12"
  point_toward(tab, vec2(5.0, 2.0))
  expect tab.value("Heading") == "40"
  tab.pointer_up()
  point_toward(tab, grandma.place())
  expect tab.value("Heading") == "40"
}

test "a drag that's still going when she's let go doesn't steer her, or hide how it ended" {
  tab = open_park()
  wait(1s)
  point_toward(tab, vec2(0.0, 10.0))
  tab.pointer_down()
  tab.press_in("Let go", "enter")
  wait(2s)
  point_toward(tab, vec2(5.0, 10.0))
  wait(5s)
  point_toward(tab, vec2(4.0, 10.0))
  expect tab.texts(css(".report h2")) == ["Caught"] and tab.value("Heading") == "0"
}
