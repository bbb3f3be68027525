// What a ride aims for: a waiting relative, with a soft hedge near by.
import fields
import json { Json }
import vectors { vec2 }
import ./bicycle { Bicycle }
import ./park { Point }

// The goals, from the nearest to the farthest. Each relative waits at one of two bearings, which
// are in degrees, and the middle of the hedge is `hedge_aside` meters to their outer side.
pub table Relative | title: Str       | meters: Int | left: F64 | right: F64 | hedge_aside: F64 {
  grandma          | "Grandma"        | 15          | -12.0     | 22.0       | 0.0
  grandpa          | "Grandpa"        | 25          | -7.0      | 19.0       | 0.0
  aunt             | "Aunt Rosa"      | 36          | -13.0     | 9.0        | 1.0
  cousin           | "Cousin Theo"    | 53          | -7.0      | 8.0        | 1.5
  uncle            | "Uncle Ben"      | 64          | -14.0     | 7.0        | 2.0
  sister           | "Big sister Mia" | 88          | -8.0      | 7.0        | 2.5
}

pub type Side = left | right
pub data Goal { relative: Relative, side: Side }

pub table Outcome | label: Str  | is_safe: Bool {
  caught          | "Caught"    | true
  cushioned       | "Cushioned" | true
  toppled         | "Toppled"   | false
}

// The rules that a ride is let go under. A saved ride never changes, so a new rule needs a new
// edition, and the old ones stay as they are.
pub type Edition = original | strong_arms

pub const latest_edition = Edition.strong_arms

pub Relative is Json
pub Side is Json
pub Goal is Json
pub Outcome is Json
pub Edition is Json

// The diary's table sorts by these.
pub Relative is fields.Fields
pub Outcome is fields.Fields

pub const reach = 1.2

// A relative can hold a bicycle that's doing up to this many meters a second, and dodges a faster
// one. A hedge takes any speed.
pub table catching_speed(relative: Relative, edition: Edition) -> F64 {
  :aunt or :uncle | :strong_arms => 18.0 / 3.6
  _               | _            => 14.0 / 3.6
}

// The same limits, written out again for the claims.
pub spec fn can_hold(relative: Relative, edition: Edition, speed: F64) -> Bool {
  if edition != :original and (relative == :aunt or relative == :uncle) {
    speed <= 18.0 / 3.6
  } else {
    speed <= 14.0 / 3.6
  }
}

// A hedge runs across the park, and has round ends.
pub const hedge_half_length = 2.2
pub const hedge_half_depth = 0.5
const hedge_setback = 3.5

pub fn Goal.bearing(self) -> F64 {
  if @side == :left { @relative.left } else { @relative.right }
}

pub fn Goal.place(self) -> Point { park.along(@bearing().to_radians()) * F64(@relative.meters) }

pub fn Goal.hedge(self) -> Point {
  behind = @place() + park.along(@bearing().to_radians()) * hedge_setback
  behind + vec2(@relative.hedge_aside * @bearing().sign(), 0.0)
}

// How a ride ends if the bicycle has come to this, or none if it rolls on. Here and below, a claim
// writes its limits out, so that a slip in a constant doesn't change the claim with it.
pub fn Goal.ending(self, bicycle: Bicycle, edition: Edition) -> Outcome? {
  // A bicycle that's down is never called safe, and one that's up is never called toppled.
  claim (result == some(Outcome.toppled)) == not bicycle.is_up()
  claim (result == some(Outcome.caught))
    == (bicycle.is_up() and @is_in_reach(bicycle) and can_hold(@relative, edition, bicycle.speed))
  claim if result == some(Outcome.cushioned) { @is_in_hedge(bicycle) }

  // She never rolls on through the hedge.
  claim if @is_in_hedge(bicycle) { result is not none }

  if not bicycle.is_up() { return :toppled }
  if @is_in_reach(bicycle) and bicycle.speed <= catching_speed(@relative, edition) {
    return :caught
  }

  if @is_in_hedge(bicycle) { return :cushioned }
  none
}

pub fn Goal.is_in_reach(self, bicycle: Bicycle) -> Bool {
  claim result == ((bicycle.front() - @place()).length() <= 1.2)

  (bicycle.front() - @place()).length() <= reach
}

fn Goal.is_in_hedge(self, bicycle: Bicycle) -> Bool {
  // The front wheel is within half a meter of a line that runs 2.2 meters each way.
  spec from_middle = bicycle.front() - @hedge()
  spec past_end = max(from_middle.x.abs() - 2.2, 0.0)
  claim result == (past_end.hypot(from_middle.y) <= 0.5)

  offset = bicycle.front() - @hedge()
  max(offset.x.abs() - hedge_half_length, 0.0).hypot(offset.y) <= hedge_half_depth
}
