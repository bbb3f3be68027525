// All that the player chooses. Angles are in degrees and are positive to the right, and the speed
// is in kilometers an hour.
pub const widest_heading = 40.0
pub const slowest = 6.0
pub const fastest = 20.0
pub const deepest_lean = 6.0

pub type Heading = F64 where -widest_heading <= it <= widest_heading
pub type Speed = F64 where slowest <= it <= fastest
pub type Lean = F64 where -deepest_lean <= it <= deepest_lean

pub data Push { heading: Heading = 0.0, speed: Speed, lean: Lean = 0.0 }

pub fn from_kmh(speed: F64) -> F64 { speed / 3.6 }
pub fn to_kmh(meters_a_second: F64) -> F64 { meters_a_second * 3.6 }
