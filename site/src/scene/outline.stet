// The lawn's outline, which is a box with round corners. The trees and the long grass follow larger
// ones, which have the same center and other radii.
import math { tau }
import ../rules/park { Point, along, lawn_center }

// The place that's this share of the way round.
pub fn place_round(radii: Point, share: F64) -> Point {
  outward = along(tau * share)
  lawn_center + outward * measure(outward).pow(-0.25) * radii
}

pub fn encloses(radii: Point, place: Point) -> Bool {
  measure((place - lawn_center) / radii) <= 1.0
}

// How far the outline reaches along one axis, at this offset along the other. Each is a share of
// its own radius.
pub fn reach_at(offset: F64) -> F64 { max(1.0 - offset.powi(4), 0.0).pow(0.25) }

// This is 1 on an outline whose radii are 1, and less inside it.
fn measure(offset: Point) -> F64 { offset.x.powi(4) + offset.y.powi(4) }
