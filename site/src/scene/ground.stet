// What lies flat on the ground of any park. It's made from the same plan that the bicycle rolls
// over.
import vectors { vec2 }
import ../rules/park {
  Park, Surface, is_on_lawn, lawn_center, lawn_radii, patches_of, path_width, path_x,
}
import ./camera { Spot, on_ground }
import ./contours
import ./green
import ./palette { Palette }
import ./shape { Shape, oval }

// These are in the order to paint them in.
pub fn shapes(park: Park) -> List<Shape> {
  match park {
    :green => green.lawn() + surfaces(park) + green.shades()
    :hillside | :valley => contours.lawn(park) + surfaces(park)
  }
}

// The patches and the path, which lie on the lawn.
fn surfaces(park: Park) -> List<Shape> {
  palette = Palette(park)
  patches = patches_of(park)
    .map(patch => Shape(park, palette.color_of(patch.surface), oval(patch.center, patch.radii)))
  patches + [path(park, palette.path_edge, path_width + 0.2), path(park, palette.path, path_width)]
}

fn path(park: Park, color: Str, width: F64) -> Shape {
  start = lawn_center.y - lawn_radii.y
  ys = List.filled_by(109, i => start + 2.0 * lawn_radii.y * F64(i) / 108.0)
  left = ys.map(y => vec2(path_x(y) - width / 2.0, y))
  right = ys.map(y => vec2(path_x(y) + width / 2.0, y))
  Shape(park, color, left + right.reversed())
}

// Arrowheads that point downhill, wherever the ground is steep enough to make up for the grass.
pub fn slope_arrows(park: Park) -> List<List<Spot>> {
  var arrows = List<List<Spot>>()
  for x in -27..=27 by 3 {
    for y in 0..96 by 3 {
      place = vec2(F64(x), F64(y))
      slope = park.slope_at(place)

      // The Valley's floor is just steep enough, but for rounding.
      if slope.length() < Surface.lawn.drag - 1e-9 or not is_on_lawn(place) { continue }

      // The other parks' slopes are gentle, and would have arrows too small to read.
      back = if park == :green { slope * 4.5 } else { slope * (2.0 + 0.3 / slope.length()) }
      aside = back.perpendicular()
      arrows.push(
        [place + back - aside, place, place + back + aside].map(corner => on_ground(park, corner))
      )
    }
  }

  arrows
}
