// The marks that the tires leave. A push always makes the same ride, so they're worked out again
// from the afternoon's record.
import vectors { Vec3 }
import ../rules/afternoon { Afternoon, Entry }
import ../rules/park { Park }
import ../rules/ride { Ride }
import ./camera { Spot, on_ground }

const ticks_a_spot = 8
const rides_a_frame = 8

// `rough` is the front tire's line, with few spots.
pub data Track { rear: List<Spot>, front: List<Spot>, rough: List<Spot> }

// The track as it is this long after release.
pub fn Track.new(ride: Ride, seconds: F64) -> Track {
  var moments =
    List.filled_by(ride.tick_at(seconds) / ticks_a_spot + 1, i => ride.moments[i * ticks_a_spot])
  moments.push(ride.at(seconds))
  front = moments.map(moment => on_ground(ride.park, moment.front()))
  Track {
    rear: moments.map(moment => on_ground(ride.park, moment.place)),
    front,
    rough: thinned(front),
  }
}

// Keeps a spot only where the line has bent by about three degrees since the last one kept.
fn thinned(line: [Spot]) -> List<Spot> {
  var kept: List<Spot> = [line[0]]
  for i in 1..line.size - 1 {
    so_far = (line[i] - kept[kept.size - 1]).normalize_or_zero()
    onward = (line[i + 1] - line[i]).normalize_or_zero()
    if (onward - so_far).length() > 0.05 { kept.push(line[i]) }
  }

  kept + [line[line.size - 1]]
}

pub fn Track.end(self) -> Spot { @front[@front.size - 1] }

// The outline of a strip of ground along a line, so many meters wide.
pub fn ribbon(line: [Spot], width: F64) -> List<Spot> {
  var left = List<Spot>(), right = List<Spot>()
  for i, spot in line {
    course = (line[min(i + 1, line.size - 1)] - line[max(i - 1, 0)]).xy()
    aside = Vec3.of(course.perpendicular().normalize_or_zero() * (width / 2.0), 0.0)
    left.push(spot + aside)
    right.push(spot - aside)
  }

  left + right.reversed()
}

pub type Tracks { park: Park = :green, pub readonly laid: List<(Entry, Track)> }

pub fn Tracks.new() -> Tracks { Tracks { laid: [] } }

// Drops the tracks of rides that have gone, and lays a few that are missing. A long afternoon
// takes several calls, so that the page doesn't freeze as it opens.
pub fn Tracks.catch_up(edit self, afternoon: Afternoon) {
  if afternoon.park != @park { self = Tracks { park: afternoon.park, laid: [] } }
  rides = afternoon.rides
  var kept = 0
  while kept < min(@laid.size, rides.size) and @laid[kept].0 == rides[kept] { kept += 1 }
  @laid.truncate(kept)
  for entry in rides[kept..min(kept + rides_a_frame, rides.size)] {
    ride = entry.replay(@park)
    @laid.push((entry, Track(ride, ride.seconds())))
  }
}
