// The ground of the Hillside and the Valley, which slope all over. Their lawns are mown along the
// contours, in bands that get darker downhill.
import math { pi }
import vectors { vec2 }
import ../rules/park { Park, Point, lawn_center, lawn_radii }
import ./camera { Spot, on_ground }
import ./outline
import ./palette { Palette }
import ./plants { tree_margin }
import ./shape { Shape }

const columns = 32

// The ground falls this many meters across each band.
const fall = 0.125

// The long grass, the lawn and then its bands, which is the order to paint them in.
pub fn lawn(park: Park) -> List<Shape> {
  require park != :green

  palette = Palette(park)

  // This reaches past the trees, which would otherwise stand in the sky on high ground.
  meadow = tiles(park, lawn_radii + tree_margin(park) + 13.0, 99.0, -99.0)
  var all: List<Shape> = [
    Shape { color: palette.long_grass, polygons: meadow },
    Shape { color: palette.lawn, polygons: tiles(park, lawn_radii, 99.0, -99.0) },
  ]
  for number in -28..20 {
    foot = F64(number) * fall
    light = (foot + 0.9) * 0.09 + if number % 2 == 0 { 0.05 } else { -0.05 }
    color = if light > 0.0 { "rgb(255 255 215 / {light})" } else { "rgb(25 60 30 / {-light})" }
    all.push(Shape { color, polygons: tiles(park, lawn_radii, foot + fall, foot) })
  }

  all.filter(band => not band.polygons.is_empty())
}

// Covers what lies between two heights, in a box that has the lawn's shape and these radii. The
// tiles are narrow, since one wide shape would be cut off straight across the Valley, above the
// camera.
fn tiles(park: Park, radii: Point, top: F64, foot: F64) -> List<List<Spot>> {
  edges = List.filled_by(columns + 1, i => {
    // They're closer together at the sides, where the outline turns.
    across = -(pi * F64(i) / F64(columns)).cos()
    (x, reach) = (radii.x * across, radii.y * outline.reach_at(across))
    [top, foot].map(height => {
      y = contour_y(park, x, height).clamp(lawn_center.y - reach, lawn_center.y + reach)
      on_ground(park, vec2(x, y))
    })
  })

  List
    .filled_by(columns, i => edges[i] + edges[i + 1].reversed())
    .filter(tile => tile[0] != tile[1] or tile[2] != tile[3])
}

// How far down the park the ground has this height. Both parks fall evenly in that direction.
fn contour_y(park: Park, x: F64, height: F64) -> F64 {
  (height - park.height_at(vec2(x, 0.0))) / park.slope_at(vec2(x, 0.0)).y
}
