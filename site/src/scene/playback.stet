// A ride as it's shown: the run-up, the ride itself, and coming to rest.
import ../rules/balance { Angles }
import ../rules/bicycle { Bicycle }
import ../rules/park
import ../rules/ride { Ride }

const run_up_meters = 2.0

// `seconds` counts from the release, so it's negative while the parent is still holding on. The
// finale is a second safe ride to the last goal.
pub data Playback { ride: Ride, seconds: F64, is_finale: Bool = false }

pub fn Playback.new(take ride: Ride) -> Playback {
  Playback { seconds: -run_up_seconds(ride), ride }
}

// The parent speeds up evenly from rest.
fn run_up_seconds(ride: Ride) -> F64 { 2.0 * run_up_meters / ride.moments[0].speed }

pub fn Playback.seconds_past_end(self) -> F64 { @seconds - @ride.seconds() }

pub fn Playback.is_over(self) -> Bool { @seconds_past_end() >= 0.0 }

pub fn Playback.bicycle(self) -> Bicycle {
  if @seconds < 0.0 { return @running_up() }
  if @is_over() { @coming_to_rest() } else { @ride.at(@seconds) }
}

fn Playback.running_up(self) -> Bicycle {
  released = @ride.moments[0]
  share = 1.0 + @seconds / run_up_seconds(@ride)
  place = park.along(released.heading) * (run_up_meters * (share * share - 1.0))
  Bicycle { ..released, place, speed: released.speed * share }
}

fn Playback.coming_to_rest(self) -> Bicycle {
  end = @ride.end()
  lying = Angles {
    lean: 1.4.copysign(end.angles.lean + 0.3 * end.rates.lean),
    steer: end.angles.steer / 2.0,
  }

  rest = Bicycle {
    place: end.place + park.along(end.heading) * 0.35,
    heading: end.heading,
    speed: 0.0,
    angles: if @ride.outcome.is_safe { Angles {} } else { lying },
  }

  rest + (end - rest) * (-7.0 * @seconds_past_end()).exp()
}
