import vectors { vec2 }
import ../rules/goal { Relative, Side }
import ../rules/push { Push }
import ../rules/ride { Ride }
import ../rules/samples { any_push, grandma }
import ./camera { Lens }

test "the start, the relative and the hedge are all in view while aiming, on any screen" {
  goal = Goal { relative: each(Relative.all), side: each(Side.all) }
  park = each(Park.all)
  lens = Lens(aiming(goal), each(vec2(1280.0, 680.0), vec2(390.0, 540.0)))
  for place in [vec2(0.0, -2.8), goal.place(), goal.hedge()] {
    expect lens.see(on_ground(park, place)) is some(seen) and lens.frames(seen, 0.0)
  }
}

test "from above, the start and the farthest tracks are in view, on any screen" {
  ends = [vec2(-34.0, 20.0), vec2(33.0, each(10.0, 105.0))]
  size = each(vec2(1280.0, 680.0), vec2(390.0, 540.0))
  park = each(Park.all)
  lens = Lens(overhead(park, ends, size), size)
  for place in [vec2(0.0, 0.0), ends[0], ends[1]] {
    expect lens.see(on_ground(park, place)) is some(seen) and lens.frames(seen, 0.0)
  }
}

test "the camera doesn't whirl round when she curves back toward the start" {
  push = Push { heading: -35.0, speed: 20.0, lean: -5.8 }
  ride = Ride(:green, push, grandma)
  before = following(Playback { ride, seconds: 9.5 })
  after = following(Playback { ride, seconds: 9.75 })
  expect (after.heading - before.heading).abs() < 0.5
}

// In a twentieth of a second, the camera turns by under a quarter of a radian and moves under a
// meter. It's never in the ground, and she's always in view.
fn expect_smooth_following(ride: Ride) {
  var playback = Playback(ride)
  while playback.seconds_past_end() < 2.0 {
    before = following(playback)
    playback.seconds += 0.05
    after = following(playback)
    expect (after.heading - before.heading).abs() < 0.25
    expect (after.target - before.target).length() < 1.0
    eye = after.target.xy() - along(after.heading) * (after.distance * after.pitch.cos())
    expect after.target.z + after.distance * after.pitch.sin() > on_ground(ride.park, eye).z + 0.5
    lens = Lens(after, vec2(400.0, 400.0))
    expect lens.see(on_ground(ride.park, playback.bicycle().place)) is some(seen)
      and lens.frames(seen, 0.0)
  }
}

test "the camera follows any ride smoothly" (heading: u8, speed: u8, lean: u8, goal: Goal) {
  expect_smooth_following(Ride(each(Park.all), any_push(heading, speed, lean), goal))
}

test "the camera follows the widest curves smoothly, at every speed" {
  push = Push { heading: each(-40.0, 40.0), speed: F64(each(6..21)), lean: each(-6.0, 6.0) }
  expect_smooth_following(Ride(each(Park.all), push, Goal { relative: :sister, side: :left }))
}
