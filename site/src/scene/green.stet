// The ground of the Green. Its lawn is mown in straight stripes, and shade shows its banks and
// mounds.
import vectors { vec2 }
import ../rules/park { Bank, Mound, Point, banks, lawn_center, lawn_radii, mounds }
import ./outline
import ./palette { Palette }
import ./shape { Shape, oval }

const sunlit = "rgb(255 250 190 / 0.055)"
const shaded = "rgb(20 85 50 / 0.028)"

pub fn lawn() -> List<Shape> {
  edge = List.filled_by(120, i => outline.place_round(lawn_radii, F64(i) / 120.0))
  var all: List<Shape> = [Shape(:green, Palette(:green).lawn, edge)]
  for x in -27..27 by 4 { all.push(mown_stripe(F64(x), F64(x + 2))) }
  all
}

fn mown_stripe(left: F64, right: F64) -> Shape {
  out = between(lawn_edge(left, -1.0), lawn_edge(left, 1.0))
  back = between(lawn_edge(right, 1.0), lawn_edge(right, -1.0))
  Shape(:green, "#9cc96b", out + back)
}

// `end` is 1 for the far edge, and -1 for the near one.
fn lawn_edge(x: F64, end: F64) -> Point {
  vec2(x, lawn_center.y + end * lawn_radii.y * outline.reach_at(x / lawn_radii.x))
}

// Faint layers of each size pile up, so that the shade is deepest where the slope is steepest.
pub fn shades() -> List<Shape> {
  var all = List<Shape>()
  for layer in 1..=7 {
    share = F64(layer) / 7.0
    for bank in banks { all.push(bank_shade(bank, share)) }
    for mound in mounds { all.extend(mound_shades(mound, share)) }
  }

  all
}

fn bank_shade(bank: Bank, share: F64) -> Shape {
  middle = (bank.top + bank.bottom) / 2.0
  half = (bank.bottom - bank.top) * 0.46 * share.sqrt()
  Shape(:green, shaded, across_lawn(middle - half) + across_lawn(middle + half).reversed())
}

fn across_lawn(y: F64) -> List<Point> {
  x = lawn_radii.x * outline.reach_at((y - lawn_center.y) / lawn_radii.y)
  between(vec2(-x, y), vec2(x, y))
}

// The sun is on the left.
fn mound_shades(mound: Mound, share: F64) -> List<Shape> {
  radii = vec2(0.5, 0.8) * (mound.radius * share.sqrt())
  dark_side = oval(mound.center + vec2(mound.radius * 0.45, 0.0), radii)
  light_side = oval(mound.center - vec2(mound.radius * 0.25, 0.0), radii * vec2(1.3, 1.0))
  [Shape(:green, shaded, dark_side), Shape(:green, sunlit, light_side)]
}

// Enough places along a straight line for it to follow the slopes.
fn between(from: Point, to: Point) -> List<Point> {
  List.filled_by(41, i => from.mix(to, F64(i) / 40.0))
}
