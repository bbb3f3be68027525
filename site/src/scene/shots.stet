// Where the camera wants to be.
import vectors { Vec3 }
import ../rules/goal { Goal }
import ../rules/park
import ./camera { Camera, on_ground }
import ./playback { Playback }

// From behind the parent. The farther the goal is, the higher this goes to show the ground between.
pub fn aiming(goal: Goal) -> Camera {
  meters = F64(goal.relative.meters)
  heading = goal.bearing().to_radians() / 2.0 - 0.06
  (height, back, pitch) = (2.2 + meters * 0.14, 8.2 + meters * 0.14, 0.23 + meters * 0.0017)
  target = Vec3.of(park.along(heading) * (height / pitch.tan() - back), 0.0)
  Camera { target, heading, pitch, distance: height / pitch.sin() }
}

// Behind the child, where her lean shows best, and then round to the side to see how it ended.
pub fn following(playback: Playback) -> Camera {
  // This spans a whole weave, so that the camera doesn't swing with each one.
  seconds = playback.seconds.clamp(0.0, playback.ride.seconds())
  course = playback.ride.at(seconds + 0.6).place - playback.ride.at(seconds - 0.6).place
  heading = course.x.atan2(course.y)
  arrived = park.ease((playback.seconds_past_end() + 1.0) / 2.0)
  lead = 2.4 - 1.7 * arrived
  Camera {
    target: on_ground(playback.bicycle().place + park.along(heading) * lead, above: 0.9),
    heading: heading - 0.3 - 0.75 * arrived,
    pitch: 0.28,
    distance: 6.4 - 0.4 * arrived,
  }
}
