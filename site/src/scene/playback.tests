import ../rules/goal { Goal }
import ../rules/push { Push }
import ../rules/samples { catching, grandma }

fn sample() -> Ride { Ride(:green, Push { speed: 14.4, lean: 2.0 }, grandma) }

test "the run-up starts at rest two meters back, and ends in the push" {
  start = Playback(sample())
  expect (start.seconds, start.bicycle().speed, start.bicycle().place.y) == (-1.0, 0.0, -2.0)
  last = Playback { ride: sample(), seconds: -0.0001 }.bicycle()
  expect last.speed.is_near(4.0, 0.001) and last.place.length() < 0.001
}

test "what's shown after release is the ride itself, and a toppled bicycle ends on its side" {
  ride = sample()
  expect Playback { ride, seconds: 2.0 }.bicycle() == ride.moments[200]
  expect Playback { ride, seconds: 100.0 }.bicycle().angles.lean.abs() == 1.4
}

test "the picture doesn't ease her toward the goal before the ride is over" (goal: Goal) {
  ride = Ride(:green, catching(goal), goal)
  var playback = Playback(ride)
  for tick, moment in ride.moments {
    playback.seconds = F64(tick) / 100.0
    expect (playback.bicycle().front() - moment.front()).length() < 1e-9
  }
}
