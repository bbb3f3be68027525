// All that stands up in the park is built from rods with round ends. A ball is a rod of no length.
import vectors { Vec3 }
import ../rules/park { Park, Point, along, right_of }
import ./camera { Lens, Spot, on_ground }

// A dot on a ball, such as an eye on a face, is `pinned_to` that ball's center.
pub data Rod { from: Spot, to: Spot, width: F64, color: Literal, pinned_to: Spot? = none }

// No part of a figure is much more than `radius` from its base.
pub data Figure { base: Spot, radius: F64, rods: List<Rod> }

pub fn rod(from: Spot, to: Spot, width: F64, color: Literal) -> Rod {
  Rod { from, to, width, color }
}

pub fn ball(center: Spot, width: F64, color: Literal) -> Rod { rod(center, center, width, color) }

pub fn Rod.middle(self) -> Spot { @from.mix(@to, 0.5) }

pub fn Rod.moved(self, move: fn(Spot) -> Spot) -> Rod {
  Rod { ..self, from: move(@from), to: move(@to), pinned_to: @pinned_to.map(move) }
}

// Stands a model in the park. In the model, x is to its right, y is ahead of it and z is up.
pub fn placed(
  model: [Rod],
  park: Park,
  place: Point,
  heading: F64 = 0.0,
  scale: F64 = 1.0,
) -> Figure {
  (base, right, ahead) = (on_ground(park, place), right_of(heading), along(heading))
  var rods = List<Rod>(), radius = 0.0
  for part in model {
    standing = part.moved(spot => base + Vec3.of(right * spot.x + ahead * spot.y, spot.z) * scale)
    rods.push(Rod { ..standing, width: part.width * scale })
    radius = max(radius, (part.middle().length() + part.width) * scale)
  }

  Figure { base, radius, rods }
}

// The rods to paint, from the back to the front.
pub fn Figure.seen_through(self, lens: Lens) -> List<Rod> {
  var rods = @rods.filter_map(part => {
    center = part.pinned_to else return part
    spot = try lens.on_disc(center, part.from)
    Rod { ..part, from: spot, to: spot }
  })

  // A dot comes straight after its ball, so whatever hides one hides the other.
  rods.sort_by(part => -lens.depth(part.pinned_to else part.middle()))
  rods
}
