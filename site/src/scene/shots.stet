// Where the camera wants to be.
import math { pi }
import vectors { Vec3, vec2 }
import ../rules/goal { Goal }
import ../rules/park { Park, Point, along, ease, right_of }
import ./camera { Camera, Spot, focal_length, on_ground }
import ./cast
import ./figure { Figure, placed, rod }
import ./framing { Layout }
import ./playback { Playback }

// The pixels to leave for the relative's name.
pub const name_room = 32.0

// Posts round wherever she and her parent may wait, so that the camera keeps still as she's aimed.
fn starting_place(park: Park) -> Figure {
  posts = [vec2(-2.4, -1.5), vec2(-0.5, -2.8), vec2(1.8, -1.5)].map(
    post => rod(on_ground(park, post), on_ground(park, post, above: 1.7), 0.2, "none")
  )
  placed(posts, park, vec2(0.0, 0.0))
}

// Chooses a shot, and then has framing.stet fit it round the panels. `ends` are where the
// afternoon's tracks end.
pub fn wanted(
  playback: Playback,
  ends: [Point],
  layout: Layout,
  is_aiming: Bool = false,
  is_overhead: Bool = false,
) -> Camera {
  (park, goal) = (playback.ride.park, playback.ride.goal)
  camera = if is_overhead {
    overhead(park, ends + [goal.hedge(), playback.bicycle().place], layout.size)
  } else if is_aiming {
    aiming(goal)
  } else {
    following(playback)
  }

  shows_goal = is_overhead or is_aiming
  if playback.is_over() {
    var figures = cast.child(playback)
    if shows_goal { figures += cast.at_goal(playback, 0.0) }
    return framing.showing(figures, camera, layout)
  }

  // While the player aims, the only low panel is the welcome card.
  if is_aiming and not layout.low_panels.is_empty() {
    figures = cast.at_goal(playback, 0.0) + [starting_place(park)]
    return framing.showing(figures, camera, layout, label_room: name_room)
  }

  if not shows_goal { return camera }
  framing.below_top_panels(goal_tops(park, goal), camera, layout, name_room)
}

// These are just over the relative's head, and as high over the hedge.
pub fn goal_tops(park: Park, goal: Goal) -> List<Spot> {
  [goal.place(), goal.hedge()].map(place => on_ground(park, place, above: 2.1))
}

// From behind the parent. The farther the goal is, the higher this goes to show the ground between.
pub fn aiming(goal: Goal) -> Camera {
  meters = F64(goal.relative.meters)
  heading = goal.bearing().to_radians() / 2.0 - 0.06
  (height, back, pitch) = (2.2 + meters * 0.14, 8.2 + meters * 0.14, 0.23 + meters * 0.0017)
  target = Vec3.of(along(heading) * (height / pitch.tan() - back), 0.0)
  Camera { target, heading, pitch, distance: height / pitch.sin() }
}

// Behind the child, where her lean shows best, and then round to the side to see how it ended.
pub fn following(playback: Playback) -> Camera {
  // This spans a whole weave, so that the camera doesn't swing with each one.
  seconds = playback.seconds.clamp(0.0, playback.ride.seconds())
  course = playback.ride.at(seconds + 0.6).place - playback.ride.at(seconds - 0.6).place

  // It's measured from her own heading, which doesn't jump as she turns past half a circle.
  own = playback.ride.at(seconds).heading
  heading = own + course.dot(right_of(own)).atan2(course.dot(along(own)))
  arrived = ease((playback.seconds_past_end() + 1.0) / 2.0)
  lead = 2.4 - 1.7 * arrived
  Camera {
    target: on_ground(
      playback.ride.park,
      playback.bicycle().place + along(heading) * lead,
      above: 0.9,
    ),
    heading: heading - 0.3 - 0.75 * arrived,
    pitch: 0.28,
    distance: 6.4 - 0.4 * arrived,
  }
}

// From high enough to see all these places, with the park along the screen's longer side.
pub fn overhead(park: Park, places: [Point], size: Point) -> Camera {
  var low = vec2(-6.0, -3.0), high = vec2(6.0, 0.0)
  for place in places { (low, high) = (low.min(place), high.max(place)) }
  span = high - low + 8.0
  (heading, across, deep) = if size.x > size.y {
    (-pi / 2.0, span.y, span.x)
  } else {
    (0.0, span.x, span.y)
  }

  pitch = 1.0
  to_near_edge = focal_length(size) * max(across / size.x, deep * pitch.sin() / size.y)
  Camera {
    target: on_ground(park, low.mix(high, 0.5)),
    heading,
    pitch,
    distance: to_near_edge + deep / 2.0 * pitch.cos(),
  }
}
