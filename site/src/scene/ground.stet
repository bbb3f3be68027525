// The shapes that lie on the ground. They're made from the same plan that the bicycle rolls over.
import math { tau }
import vectors { vec2 }
import ../rules/park {
  Bank, Mound, Park, Point, Surface, along, banks, is_on_lawn, lawn_center, lawn_radii, mounds,
  patches_of, path_width, path_x,
}
import ./camera { Spot, on_ground }
import ./outline
import ./palette { Palette }

pub data Shape { color: Literal, corners: List<Spot> }

const sunlit: Literal = "rgb(255 250 190 / 0.055)"
const shaded: Literal = "rgb(20 85 50 / 0.028)"

// These are in the order to paint them in. The other parks' lawns are in contours.stet.
pub fn shapes(park: Park) -> List<Shape> {
  palette = Palette(park)
  var all = List<Shape>()
  if park == :green {
    all.push(lawn())
    for x in -27..27 by 4 { all.push(mown_stripe(F64(x), F64(x + 2))) }
  }

  for patch in patches_of(park) {
    all.push(oval(park, palette.color_of(patch.surface), patch.center, patch.radii))
  }

  all.push(path(park, palette.path_edge, path_width + 0.2))
  all.push(path(park, palette.path, path_width))
  if park != :green { return all }
  for layer in 1..=7 {
    share = F64(layer) / 7.0
    for bank in banks { all.push(bank_shade(bank, share)) }
    for mound in mounds { all.extend(mound_shades(mound, share)) }
  }

  all
}

pub fn oval(park: Park, color: Literal, center: Point, radii: Point) -> Shape {
  Shape {
    color,
    corners: List.filled_by(36, i => on_ground(park, center + along(tau * F64(i) / 36.0) * radii)),
  }
}

fn lawn() -> Shape {
  Shape {
    color: Palette(:green).lawn,
    corners: List.filled_by(
      120,
      i => on_ground(:green, outline.place_round(lawn_radii, F64(i) / 120.0)),
    ),
  }
}

fn mown_stripe(left: F64, right: F64) -> Shape {
  out = between(lawn_edge(left, -1.0), lawn_edge(left, 1.0))
  back = between(lawn_edge(right, 1.0), lawn_edge(right, -1.0))
  Shape { color: "#9cc96b", corners: (out + back).map(place => on_ground(:green, place)) }
}

// `end` is 1 for the far edge, and -1 for the near one.
fn lawn_edge(x: F64, end: F64) -> Point {
  vec2(x, lawn_center.y + end * lawn_radii.y * outline.reach_at(x / lawn_radii.x))
}

// Enough places along a straight line for it to follow the slopes.
fn between(from: Point, to: Point) -> List<Point> {
  List.filled_by(41, i => from.mix(to, F64(i) / 40.0))
}

fn path(park: Park, color: Literal, width: F64) -> Shape {
  start = lawn_center.y - lawn_radii.y
  ys = List.filled_by(109, i => start + 2.0 * lawn_radii.y * F64(i) / 108.0)
  left = ys.map(y => on_ground(park, vec2(path_x(y) - width / 2.0, y)))
  right = ys.map(y => on_ground(park, vec2(path_x(y) + width / 2.0, y)))
  Shape { color, corners: left + right.reversed() }
}

// Faint layers of each size pile up, so that the shade is deepest where the slope is steepest.
fn bank_shade(bank: Bank, share: F64) -> Shape {
  middle = (bank.top + bank.bottom) / 2.0
  half = (bank.bottom - bank.top) * 0.46 * share.sqrt()
  places = across_lawn(middle - half) + across_lawn(middle + half).reversed()
  Shape { color: shaded, corners: places.map(place => on_ground(:green, place)) }
}

fn across_lawn(y: F64) -> List<Point> {
  x = lawn_radii.x * outline.reach_at((y - lawn_center.y) / lawn_radii.y)
  between(vec2(-x, y), vec2(x, y))
}

// The sun is on the left.
fn mound_shades(mound: Mound, share: F64) -> List<Shape> {
  radii = vec2(0.5, 0.8) * (mound.radius * share.sqrt())
  [
    oval(:green, shaded, mound.center + vec2(mound.radius * 0.45, 0.0), radii),
    oval(:green, sunlit, mound.center - vec2(mound.radius * 0.25, 0.0), radii * vec2(1.3, 1.0)),
  ]
}

// Arrowheads that point downhill, wherever the ground is steep enough to make up for the grass.
pub fn slope_arrows(park: Park) -> List<List<Spot>> {
  var arrows = List<List<Spot>>()
  for x in -27..=27 by 3 {
    for y in 0..96 by 3 {
      place = vec2(F64(x), F64(y))
      slope = park.slope_at(place)

      // The Valley's floor is just steep enough, but for rounding.
      if slope.length() < Surface.lawn.drag - 1e-9 or not is_on_lawn(place) { continue }

      // The other parks' slopes are gentle, and would have arrows too small to read.
      back = if park == :green { slope * 4.5 } else { slope * (2.0 + 0.3 / slope.length()) }
      aside = back.perpendicular()
      arrows.push(
        [place + back - aside, place, place + back + aside].map(corner => on_ground(park, corner))
      )
    }
  }

  arrows
}
