// One ride, from letting go to its end. All of it is worked out at the moment of release, and the
// page only plays it back.
import math
import ./bicycle { Bicycle, ticks_a_second }
import ./goal { Edition, Goal, Outcome, can_hold, catching_speed, latest_edition }
import ./park { Park }
import ./push { Push }

// The long grass round the park ends a ride well before this, which is a minute and a half.
const most_ticks = 9000

// `moments` has the bicycle at each tick.
pub type Ride {
  pub readonly park: Park,
  pub readonly push: Push,
  pub readonly goal: Goal,
  pub readonly edition: Edition,
  pub readonly moments: List<Bicycle>,
  pub readonly outcome: Outcome,
}
  // Nothing steers the bicycle. It starts as it was pushed, and each moment follows from the one
  // before and the park, whatever the goal is.
  claim @moments.size >= 1 and identical(@moments[0], Bicycle.released(@push))
  claim every i in 1..@moments.size { identical(@moments[i], @moments[i - 1].rolled(@park)) }
  // The first thing that ends the ride is its outcome.
  claim every i in 0..@moments.size - 1 { @goal.ending(@moments[i], @edition) is none }
  claim @outcome == (@goal.ending(@moments[@moments.size - 1], @edition) else Outcome.toppled)
  // Nothing else cuts it short until 90 seconds have passed, and it never lasts longer.
  claim @goal.ending(@moments[@moments.size - 1], @edition) is not none
    or @moments.size - 1 == 90 * 100
  claim @moments.size - 1 <= 90 * 100 and ticks_a_second == 100.0

pub fn Ride.new(park: Park, push: Push, goal: Goal, edition: Edition = latest_edition) -> Ride {
  claim result.park == park and identical(result.push, push) and result.goal == goal
  claim result.edition == edition
  claim terminates

  var bicycle = Bicycle.released(push)
  var moments: List<Bicycle> = [bicycle]
  while goal.ending(bicycle, edition) is none and moments.size <= most_ticks {
    // The prover can find these by itself, but it takes much longer.
    invariant 1 <= moments.size <= most_ticks + 1 and identical(moments[moments.size - 1], bicycle)
    invariant identical(moments[0], Bicycle.released(push))
    invariant every i in 1..moments.size { identical(moments[i], moments[i - 1].rolled(park)) }
    invariant every i in 0..moments.size - 1 { goal.ending(moments[i], edition) is none }

    bicycle = bicycle.rolled(park)
    moments.push(bicycle)
  }

  Ride { park, push, goal, edition, moments, outcome: goal.ending(bicycle, edition) else :toppled }
}

pub fn Ride.end(self) -> Bicycle { @moments[@moments.size - 1] }

// The limit that decided this ride, which is the one for the page to show.
pub fn Ride.catching_speed(self) -> F64 {
  // She's caught at the first moment that she's up, in reach and no faster than this.
  claim every i, moment in @moments {
    (moment.is_up() and @goal.is_in_reach(moment) and moment.speed <= result)
      == (@outcome == :caught and i == @moments.size - 1)
  }

  catching_speed(@goal.relative, @edition)
}

pub fn Ride.seconds(self) -> F64 { F64(@moments.size - 1) / ticks_a_second }

// The length of the rear wheel's track.
pub fn Ride.meters(self) -> F64 {
  math.sum_of(@moments[..@moments.size - 1], moment => moment.speed) / ticks_a_second
}

pub fn Ride.nearest_to_relative(self) -> Bicycle {
  place = @goal.place()
  @moments.min_by(moment => (moment.front() - place).length()) else panic("a ride has a moment")
}

// The last tick that has come this long after release.
pub fn Ride.tick_at(self, seconds: F64) -> Int {
  (seconds * ticks_a_second).to_int_clamped(0, @moments.size - 1)
}

// The bicycle this long after release, which may be between two ticks.
pub fn Ride.at(self, seconds: F64) -> Bicycle {
  tick = @tick_at(seconds)
  next = @moments.get(tick + 1) else return @end()
  share = max(seconds * ticks_a_second - F64(tick), 0.0)
  @moments[tick] + (next - @moments[tick]) * share
}

// Nobody catches her from more than 1.2 meters away, or above their own limit.
pub proof fn no_catch_is_too_far_or_too_fast(ride: Ride) {
  require ride.outcome == :caught
  claim (ride.end().front() - ride.goal.place()).length() <= 1.2
  claim can_hold(ride.goal.relative, ride.edition, ride.end().speed)
}

// No goal draws the bicycle toward itself. Two rides from one push in one park go the same way for
// as long as they both last.
pub proof fn goal_never_steers(one: Ride, other: Ride, tick: Int) {
  require one.park == other.park and identical(one.push, other.push)
  require 0 <= tick < min(one.moments.size, other.moments.size)
  claim identical(one.moments[tick], other.moments[tick])

  if tick > 0 { goal_never_steers(one, other, tick - 1) }
}
