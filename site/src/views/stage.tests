import test_tabs { BrowserTab, TestColor, css, wait }
import ../rules/goal { Goal }
import ../rules/push { Push }
import ../rules/ride { Ride }
import ../scene/camera { on_ground }
import ../steps { open_park, take_ride }

with test_tabs

const grandma = Goal { relative: :grandma, side: :left }
const toppled_red = TestColor { r: 217, g: 72, b: 47, a: 255 }

fn pixel_of(tab: BrowserTab, camera: Camera, place: Point) -> Point {
  box = tab.bounding_box(css("canvas"))
  Lens(camera, vec2(box.width, box.height)).see(on_ground(place))?.pixel else panic("it's in front")
}

fn color_of(tab: BrowserTab, camera: Camera, place: Point) -> TestColor {
  pixel = pixel_of(tab, camera, place)
  tab.color_at(css("canvas"), pixel.x, pixel.y)
}

test "a ride's track, and the mark at its end, stay through later rides" {
  tab = open_park()
  (camera, first) = (shots.aiming(grandma), Ride(Push { heading: 30.0, speed: 11.0 }, grandma))
  wait(1s)
  untouched = color_of(tab, camera, first.at(1.0).place)
  take_ride(tab, first.push)
  take_ride(tab, Push { heading: -35.0, speed: 9.0 })
  tab.click("Next ride")
  wait(4s)
  expect color_of(tab, camera, first.at(1.0).place).g < untouched.g - 20
  expect color_of(tab, camera, first.end().front()) == toppled_red
}
