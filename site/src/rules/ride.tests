import ./goal { Relative, Side }
import ./samples { any_push, catching, dash_at_grandma, feeble, grandma }

test "every relative can be reached on both sides, but not by the same push" {
  (relative, side) = (each(Relative.all), each(Side.all))
  park = each(Park.all)
  push = catching(Goal { relative, side }, park: park)
  for waiting in Side.all {
    expect (Ride(park, push, Goal { relative, side: waiting }).outcome == :caught)
      == (waiting == side)
  }
}

test "a push that's too hard goes past Grandma into the hedge, and a feeble one topples" {
  expect Ride(:green, dash_at_grandma, grandma).outcome == :cushioned
  expect Ride(:green, feeble, grandma).outcome == :toppled
}

// Says whether a pedal dug in, the front wheel folded, and the bicycle stopped.
fn causes_of_fall(push: Push) -> (Bool, Bool, Bool) {
  ride = Ride(:green, push, grandma)
  expect ride.outcome == :toppled
  end = ride.end()
  (end.angles.lean.abs() >= 0.6, end.angles.steer.abs() >= 1.1, end.speed <= 0.3)
}

test "each way of going down is enough to end a ride" {
  expect causes_of_fall(Push { heading: -40.0, speed: 7.0 }) == (true, false, false)
  expect causes_of_fall(Push { heading: -40.0, speed: 10.0 }) == (false, true, false)
  expect causes_of_fall(Push { heading: 15.0, speed: 14.0 }) == (false, false, true)
}

test "a straight ride is as long as the line to its end" {
  ride = Ride(:green, dash_at_grandma, grandma)
  expect ride.meters().is_near(ride.end().place.length(), 0.01)
}

test "playback goes between ticks, and holds at each end" {
  ride = Ride(:green, Push { speed: 18.0 }, grandma)
  expect ride.at(0.005).place.y.is_near(0.025, 1e-9)
  expect ride.at(-1.0) == ride.moments[0]
  expect ride.at(1000.0) == ride.end()
}

test "a ride ends by itself, long before the limit" (heading: u8, speed: u8, lean: u8, goal: Goal) {
  ride = Ride(each(Park.all), any_push(heading, speed, lean), goal)
  expect ride.seconds() < 60.0 and ride.end().place.is_finite()
}
