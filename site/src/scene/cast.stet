// Where everyone is at each moment of a ride, and what they're doing. People move to suit the
// bicycle, and never the other way round.
import math { pi }
import vectors { vec3 }
import ../rules/goal { Relative }
import ../rules/park { Point, along, ease, right_of }
import ./cyclist { cyclist }
import ./figure { Figure }
import ./people { Look, Pose, arms_open, at_ease, cheering, holding, person, pushing }
import ./plants
import ./playback { Playback }

// `clock` is in seconds, and runs even while the ride is waiting to start.
pub fn cast(playback: Playback, clock: F64) -> List<Figure> {
  child(playback) + [parent(playback)] + at_goal(playback, clock) + family(playback, clock)
}

// The relative and the hedge.
pub fn at_goal(playback: Playback, clock: F64) -> List<Figure> {
  ride = playback.ride
  is_hit = playback.is_over() and ride.outcome == :cushioned
  hedge =
    plants.hedge(ride.park, ride.goal, if is_hit { playback.seconds_past_end() } else { none })
  hedge + [relative(playback, clock)]
}

// When the bicycle falls, she hops clear of it.
pub fn child(playback: Playback) -> List<Figure> {
  (park, bicycle) = (playback.ride.park, playback.bicycle())
  if not has_fallen(playback) { return [cyclist(park, bicycle)] }
  pose = Pose {
    ..cheering.mix(at_ease, playback.seconds_past_end() - 0.4),
    stride: 0.4 * (hop(playback) * 2.0 * pi).sin(),
  }

  place = child_place(playback)
  turn = pi * ease(playback.seconds_past_end() - 0.6)
  [
    cyclist(park, bicycle, has_rider: false),
    person(people.child, pose, park, place, bicycle.heading + turn),
  ]
}

fn has_fallen(playback: Playback) -> Bool {
  playback.is_over() and not playback.ride.outcome.is_safe
}

// How much of her hop she has made, from 0 to 1.
fn hop(playback: Playback) -> F64 { 1.0 - (-4.0 * playback.seconds_past_end()).exp() }

fn child_place(playback: Playback) -> Point {
  bicycle = playback.bicycle()
  meters = if has_fallen(playback) { 0.2 + 1.3 * hop(playback) } else { 0.2 }
  bicycle.place + along(bicycle.heading) * meters
}

// Someone who has turned to watch her.
fn watcher(look: Look, pose: Pose, place: Point, playback: Playback) -> Figure {
  toward = child_place(playback) - place
  person(look, pose, playback.ride.park, place, toward.x.atan2(toward.y))
}

fn parent(playback: Playback) -> Figure {
  released = playback.ride.moments[0]
  forward = along(released.heading)
  pace = (-2.0 * max(playback.seconds, 0.0)).exp()
  meters = if playback.seconds < 0.0 {
    playback.bicycle().place.dot(forward)
  } else {
    released.speed * (1.0 - pace) / 2.0
  }

  var pose = pushing.mix(at_ease, playback.seconds / 2.0)
  if playback.ride.outcome.is_safe { pose = pose.mix(cheering, playback.seconds_past_end() * 3.0) }
  pose.stride = 0.42 * pace * (meters * 3.4).sin()
  person(
    people.parent,
    pose,
    playback.ride.park,
    forward * (meters - 0.6) - right_of(released.heading) * 0.5,
    released.heading,
  )
}

fn relative(playback: Playback, clock: F64) -> Figure {
  (ride, goal) = (playback.ride, playback.ride.goal)
  look = people.look_of(goal.relative)
  waving = Pose { ..at_ease, right_hand: vec3(0.5 + 0.16 * (clock * 6.0).sin(), 0.1, 1.85) }
  ready = waving.mix(arms_open, playback.seconds).mix(at_ease, playback.seconds_past_end())
  if ride.outcome != :caught {
    return watcher(look, ready, goal.place() + dodge(playback), playback)
  }

  end = ride.end()
  share = (playback.seconds_past_end() + 0.5) / 0.7
  place = goal.place().mix(end.front() + along(end.heading) * 1.0, ease(share))
  watcher(look, ready.mix(holding, share), place, playback)
}

// The step that a relative takes out of the way of a bicycle that they can't catch.
fn dodge(playback: Playback) -> Point {
  place = playback.ride.goal.place()
  nearest = playback.ride.nearest_to_relative()
  room = 1.0 - (nearest.front() - place).length()
  aside = right_of(nearest.heading)
  to_come = (place - playback.bicycle().front()).dot(along(nearest.heading))
  aside * max(room, 0.0).copysign((place - nearest.front()).dot(aside))
    * ease((3.5 - to_come) / 3.0)
}

// After the finale, the other relatives run up and cheer, on the side away from the camera.
fn family(playback: Playback, clock: F64) -> List<Figure> {
  if not (playback.is_finale and playback.is_over()) { return [] }
  end = playback.ride.end()
  pace = (-0.9 * playback.seconds_past_end()).exp()
  Relative.all.filter(other => other != playback.ride.goal.relative).map(other => {
    order = F64(Int(other))
    bearing = end.heading - 0.6 - 0.32 * order
    place = end.place + along(bearing) * 2.8 - along(end.heading - 0.5) * (14.0 * pace)
    arms = arms_open.mix(cheering, 0.8 + 0.2 * (clock * 7.0 + order * 2.0).sin())
    pose = Pose { ..arms, stride: min(pace * 3.0, 0.4) * (clock * 11.0 + order).sin() }
    watcher(people.look_of(other), pose, place, playback)
  })
}
