import test_tabs { TestColor, css, wait }
import vectors { vec2, vec3 }
import ../measures { caught_gold, color_of, cushioned_blue, layout_of, toppled_red }
import ../rules/goal { Goal }
import ../rules/push { Push }
import ../rules/ride { Ride }
import ../rules/samples { grandma }
import ../scene/camera { Lens }
import ../scene/shots
import ../steps { begin_in, go_on_with, open_park, set_push, take_ride }
import ../words

with test_tabs

test "the park is painted under a blue sky" {
  tab = open_park()
  wait(1s)
  sky = tab.color_at(css("canvas"), 640.0, 2.0)
  grass = tab.color_at(css("canvas"), 100.0, 600.0)
  expect sky.b > sky.g > sky.r
  expect grass.g > grass.r > grass.b
}

test "a ride's track, and the mark at its end, stay through later rides" {
  tab = open_park()
  (camera, first) =
    (shots.aiming(grandma), Ride(:green, Push { heading: 30.0, speed: 11.0 }, grandma))
  wait(1s)
  untouched = color_of(tab, camera, first.at(1.0).place)
  take_ride(tab, first.push)
  take_ride(tab, Push { heading: -35.0, speed: 9.0 })
  tab.click("Next ride")
  wait(4s)
  expect color_of(tab, camera, first.at(1.0).place).g < untouched.g - 20
  expect color_of(tab, camera, first.end().front()) == toppled_red
}

test "a catch is marked in gold, and a ride into the hedge in blue" {
  (speed, mark) = each((13.0, caught_gold), (20.0, cushioned_blue))
  ride = Ride(:green, Push { heading: -12.0, speed }, grandma)
  tab = open_park()
  take_ride(tab, ride.push)
  tab.click("Next ride")
  wait(4s)
  camera = shots.aiming(Goal { ..grandma, side: :right })
  expect color_of(tab, camera, ride.end().front()) == mark
}

test "from above, the surfaces are painted where the bicycle feels them" {
  tab = open_park()
  long = Ride(:green, Push { heading: 5.0, speed: 20.0 }, grandma)
  take_ride(tab, long.push)
  tab.click("From above")
  wait(4s)
  camera = shots.overhead(:green, [long.end().front(), grandma.hedge()], layout_of(tab).size)
  expect color_of(tab, camera, long.end().front()) == toppled_red

  // This is the path's color, under one ride's worth of evening glow.
  expect color_of(tab, camera, vec2(-3.5, 51.0)) == TestColor { r: 230, g: 212, b: 174, a: 255 }
  (sand, lawn) = (color_of(tab, camera, vec2(9.5, 40.0)), color_of(tab, camera, vec2(-9.5, 40.0)))
  expect sand.r > sand.g and lawn.r < lawn.g
}

test "the dots lie along the curve that she's going to take" {
  tab = open_park()
  coming = Ride(:green, Push { heading: 15.0, speed: 12.0, lean: 5.0 }, grandma)
  set_push(tab, coming.push)
  wait(1s)

  // The dots drift along, and this stretch is long enough to have one.
  ink = TestColor { r: 51, g: 48, b: 42, a: 255 }
  expect coming.moments[100..116].any(
    moment => color_of(tab, shots.aiming(grandma), moment.place) == ink
  )
}

test "each park has its own colors, and the Valley's sandpits are painted where they're felt" {
  set_time_limit(120s)
  tab = open_park()
  camera = shots.aiming(grandma)
  begin_in(tab, "The Hillside")
  wait(1s)
  gold = color_of(tab, camera, vec2(5.0, 9.0), park: :hillside)
  expect gold.r > gold.g > gold.b + 60

  begin_in(tab, "The Valley")
  wait(1s)
  cool = color_of(tab, camera, vec2(8.0, 9.0), park: :valley)
  expect cool.g > cool.b > cool.r
  for x in [-4.6, -1.4, 3.6, 6.6] {
    sand = color_of(tab, camera, vec2(x, 8.8), park: :valley)
    expect sand == TestColor { r: 243, g: 214, b: 140, a: 255 }
  }
}

test "an afternoon comes back with its own tracks, and no other's" {
  set_time_limit(120s)
  tab = open_park()
  falls = [-30.0, 30.0, 15.0].map(heading => Ride(:hillside, Push { heading, speed: 7.0 }, grandma))
  for rides in [falls[..2], falls[2..]] {
    begin_in(tab, "The Hillside")
    for ride in rides { take_ride(tab, ride.push) }
  }

  go_on_with(tab, 1)
  wait(4s)
  camera = shots.aiming(grandma)
  expect falls.map(
    ride => color_of(tab, camera, ride.end().front(), park: :hillside) == toppled_red
  ) == [true, true, false]
}

test "tufts are painted beyond the end of the longest rides" {
  set_time_limit(120s)
  park = each(Park.hillside, Park.valley)
  ride = Ride(park, Push { speed: 20.0 }, grandma)
  tab = open_park()
  begin_in(tab, words.park_title(park))
  take_ride(tab, ride.push)
  wait(4s)

  // The light tufts have far more green in them than the bare ground beside her does.
  (layout, end) = (layout_of(tab), ride.end().place)
  camera = shots.wanted(Playback { ride, seconds: 99.0 }, [], layout)
  bare = color_of(tab, camera, end + vec2(0.8, 0.0), park: park)
  sight = Lens(camera, layout.size)
  painted = tufts.growths(park)[2].roots
    .filter(root => root.y > end.y and (root.xy() - end).length() < 8.0)
    .filter_map(root => sight.see(root + vec3(0.0, 0.0, 0.06)))
    .filter(seen => sight.frames(seen, -0.1))
    .count(seen => tab.color_at(css("canvas"), seen.pixel.x, seen.pixel.y).g > bare.g + 20)
  expect painted >= 3
}
