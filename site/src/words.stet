// What the page says about a push and a ride.
import ./rules/afternoon { Afternoon }
import ./rules/bicycle { Bicycle }
import ./rules/park { Park, along }
import ./rules/push { to_kmh }
import ./rules/ride { Ride }

pub fn heading(degrees: F64) -> Text {
  if degrees == 0.0 { "straight" } else { sideways(degrees) }
}

pub fn lean(degrees: F64) -> Text {
  if degrees == 0.0 { "upright" } else { sideways(degrees) }
}

fn sideways(degrees: F64) -> Text { "{degrees.abs().to_fixed(1)}° {side(degrees)}" }

fn side(rightward: F64) -> Str {
  if rightward < 0.0 { "left" } else { "right" }
}

// A line can't break at this space.
fn with_unit(number: Str, unit: Str) -> Text { "{number}\u{a0}{unit}" }

pub fn speed(kmh: F64) -> Text { with_unit(kmh.to_fixed(1), "km/h") }

pub fn whole_speed(kmh: F64) -> Text { with_unit(kmh.to_fixed(0), "km/h") }

pub fn distance(meters: F64) -> Text { with_unit(meters.to_fixed(1), "m") }

pub fn whole_distance(meters: Int) -> Text { with_unit("{meters}", "m") }

pub table park_title(park: Park) -> Str {
  :green    => "The Green"
  :hillside => "The Hillside"
  :valley   => "The Valley"
}

pub table about(park: Park) -> Str {
  :green    => "A level start, and then two banks that give her speed back."
  :hillside => "It all slopes down and to the right, so her rides bend that way."
  :valley   => "Its sides swing her back toward the middle, where two sandpits wait."
}

pub fn ground(park: Park, bicycle: Bicycle) -> Text {
  surface = park.surface_at(bicycle.place).label
  rise = park.slope_at(bicycle.place).dot(along(bicycle.heading))
  if rise.abs() < 0.015 { return surface }
  if rise < 0.0 { "{surface}, downhill" } else { "{surface}, uphill" }
}

pub fn story(ride: Ride) -> Text {
  far = distance(ride.meters())
  match ride.outcome {
    :caught =>
      "{ride.goal.relative.title} caught her after {far}, at {speed(to_kmh(ride.end().speed))}."
    :cushioned => "The hedge stopped her after {far}. {why_not_caught(ride)}"
    :toppled => "She hopped clear after {far}. {why_not_caught(ride)}"
  }
}

fn why_not_caught(ride: Ride) -> Text {
  (name, place) = (ride.goal.relative.title, ride.goal.place())
  (nearest, end) = (ride.nearest_to_relative(), ride.end())
  got_as_far = ride.moments.any(moment => moment.front().length() >= place.length())

  // Her last swerve may turn her away, so she needn't be nearest at the very end.
  went_by = got_as_far and (end.place - nearest.place).length() >= 1.0
  if ride.outcome == :toppled and not went_by {
    return "She ran out of speed {distance((end.front() - place).length())} from {name}."
  }

  if ride.goal.is_in_reach(nearest) {
    limit = whole_speed(to_kmh(ride.catching_speed()))
    return "She was too fast for {name}, who can hold up to {limit}."
  }

  offset = nearest.front() - place
  hand = side(offset.dot(park.right_of(nearest.heading)))
  "She passed {distance(offset.length())} to the {hand} of {name}."
}

// How far an afternoon has got.
pub fn progress(afternoon: Afternoon) -> Text {
  match afternoon.rides_to_learn() {
    some(rides) => "Learned in {with_unit("{rides}", "rides")}"
    none => "Riding to {afternoon.goal().relative.title}"
  }
}

// What the latest ride has led to.
pub fn next_step(afternoon: Afternoon) -> Text {
  last = afternoon.rides.last() else return ""
  relative = afternoon.goal().relative
  if not last.outcome.is_safe {
    return "{relative.title} waits in the same spot for another try."
  }

  match afternoon.streak() {
    0 => "Two in a row! Now {relative.title} is waiting, {whole_distance(relative.meters)} away."
    1 => "That's one safe ride. {relative.title} crosses the park for the second."
    else => "Two in a row, the whole length of the park. She can ride!"
  }
}
