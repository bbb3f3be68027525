// All that the player chooses. Angles are in degrees and are positive to the right, and the speed
// is in kilometers an hour.
import json { Json }

pub const widest_heading = 40.0
pub const slowest = 6.0
pub const fastest = 20.0
pub const deepest_lean = 6.0

pub type Heading = F64 where -widest_heading <= it <= widest_heading
pub type Speed = F64 where slowest <= it <= fastest
pub type Lean = F64 where -deepest_lean <= it <= deepest_lean

pub data Push { heading: Heading = 0.0, speed: Speed, lean: Lean = 0.0 }
pub Push is Json

// On the Green this curves to Grandma, so that one press shows what the page is about.
pub const opening_push: Push = Push { speed: 13.0, lean: -3.0 }

// Unlike `==`, this tells 0.0 from -0.0, so it's enough to prove that two pushes make one ride.
pub fn Push.is_exactly(self, other: Push) -> Bool {
  claim result == identical(self, other)

  @heading.bits() == other.heading.bits()
    and @speed.bits() == other.speed.bits()
    and @lean.bits() == other.lean.bits()
}

pub fn from_kmh(speed: F64) -> F64 { speed / 3.6 }
pub fn to_kmh(meters_a_second: F64) -> F64 { meters_a_second * 3.6 }

// These take the nearest value that the controls offer.
pub fn Push.with_heading(self, degrees: F64) -> Push {
  Push { ..self, heading: nearest(degrees, 2.0, -widest_heading, widest_heading) }
}

pub fn Push.with_speed(self, kmh: F64) -> Push {
  Push { ..self, speed: nearest(kmh, 2.0, slowest, fastest) }
}

pub fn Push.with_lean(self, degrees: F64) -> Push {
  Push { ..self, lean: nearest(degrees, 10.0, -deepest_lean, deepest_lean) }
}

fn nearest(wanted: F64, steps_a_unit: F64, low: F64, high: F64) -> F64 {
  ((wanted * steps_a_unit).round() / steps_a_unit).clamp(low, high)
}

expect Push { speed: 9.0 }.with_heading(-77.0).with_speed(12.3).with_lean(0.1 + 0.2)
  == Push { heading: -40.0, speed: 12.5, lean: 0.3 }
