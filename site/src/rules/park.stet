// The ground of each park: how high it is, and what it's made of. Places are in meters from
// where the parent lets go, with y running down the park and x to its right.
import vectors { Vec2, vec2 }

pub type Point = Vec2<F64>

// They all have the same lawn, path, bumps and surrounding long grass.
pub type Park = green | hillside | valley

// The direction of a heading, which is in radians to the right of straight down the park.
pub fn along(heading: F64) -> Point { vec2(heading.sin(), heading.cos()) }

pub fn right_of(heading: F64) -> Point { vec2(heading.cos(), -heading.sin()) }

// Drag is rolling resistance, as a share of the bicycle's weight. Roughness scales the bumps.
pub table Surface | label: Str   | drag: F64 | roughness: F64 {
  path            | "Path"       | 0.008     | 0.4
  lawn            | "Grass"      | 0.03      | 1.0
  long_grass      | "Long grass" | 0.12      | 2.0
  sand            | "Sand"       | 0.25      | 2.5
}

pub data Patch { surface: Surface, center: Point, radii: Point }

// A round hill, or a hollow if its height is negative.
pub data Mound { center: Point, radius: F64, height: F64 }

// A slope right across the park, which falls by `drop` between two values of y.
pub data Bank { top: F64, bottom: F64, drop: F64 }

const green_patches: List<Patch> = [
  Patch { surface: :long_grass, center: vec2(-7.5, 23.0), radii: vec2(2.2, 3.2) },
  Patch { surface: :sand, center: vec2(9.5, 40.0), radii: vec2(3.0, 2.4) },
  Patch { surface: :long_grass, center: vec2(-13.0, 53.0), radii: vec2(3.5, 2.6) },
  Patch { surface: :long_grass, center: vec2(19.0, 20.0), radii: vec2(3.5, 4.5) },
]

const sandpits: List<Patch> = [
  Patch { surface: :sand, center: vec2(-3.0, 9.0), radii: vec2(2.0, 2.0) },
  Patch { surface: :sand, center: vec2(5.0, 9.0), radii: vec2(2.0, 2.0) },
]

pub table patches_of(park: Park) -> [Patch] {
  :green    => green_patches
  :hillside => []
  :valley   => sandpits
}

// Only the Green has mounds and banks.
pub const mounds: List<Mound> = [
  Mound { center: vec2(-16.0, 16.0), radius: 10.0, height: 0.7 },
  Mound { center: vec2(15.0, 28.0), radius: 9.0, height: 0.45 },
  Mound { center: vec2(-16.0, 38.0), radius: 9.0, height: 0.5 },
  Mound { center: vec2(18.0, 54.0), radius: 10.0, height: 0.6 },
]

pub const banks: List<Bank> = [
  Bank { top: 22.0, bottom: 46.0, drop: 1.2 },
  Bank { top: 56.0, bottom: 74.0, drop: 0.9 },
]

// The mown lawn is a box with round corners, and beyond it is long grass.
pub const lawn_center: Point = vec2(0.0, 42.0)
pub const lawn_radii: Point = vec2(28.0, 54.0)

pub const path_width = 2.2

// Where the middle of the path is, this far down the park.
pub fn path_x(y: F64) -> F64 { 3.5 * (y / 11.0).sin() * (y / 16.0).tanh() }

pub fn Park.surface_at(self, place: Point) -> Surface {
  if not is_on_lawn(place) { return :long_grass }
  if (place.x - path_x(place.y)).abs() <= path_width / 2.0 { return :path }
  patches_of(self).first_where(patch => patch.has(place))?.surface else :lawn
}

pub fn is_on_lawn(place: Point) -> Bool {
  offset = (place - lawn_center) / lawn_radii
  offset.x.powi(4) + offset.y.powi(4) <= 1.0
}

fn Patch.has(self, place: Point) -> Bool { ((place - @center) / @radii).length_squared() <= 1.0 }

pub fn Park.height_at(self, place: Point) -> F64 {
  match self {
    :green => green_height_at(place)
    :hillside => -0.025 * place.x - 0.025 * place.y
    :valley => 0.003 * place.x * place.x - 0.03 * place.y
  }
}

fn green_height_at(place: Point) -> F64 {
  var height = 0.0
  for bank in banks {
    height -= bank.drop * ease((place.y - bank.top) / (bank.bottom - bank.top))
  }

  for mound in mounds {
    height += mound.height * ease(1.0 - (place - mound.center).length() / mound.radius)
  }

  height
}

// Points uphill, and its length is the rise in each meter.
pub fn Park.slope_at(self, place: Point) -> Point {
  (across, down) = (vec2(0.05, 0.0), vec2(0.0, 0.05))
  vec2(
    @height_at(place + across) - @height_at(place - across),
    @height_at(place + down) - @height_at(place - down),
  ) / 0.1
}

// Lumps too small to see, which nudge a wheel to the right or the left. They belong to the place,
// so a bicycle that comes the same way meets the same ones. They lie across the park, since a
// wheel that ran along one would be steered as if by a rut.
pub fn Park.bump_at(self, place: Point) -> F64 {
  ripples = (2.1 * place.y + 0.7 * place.x).sin() + (1.5 * place.y - 0.5 * place.x).sin()
  @surface_at(place).roughness * ripples / 2.0
}

// Rises smoothly from 0 to 1 as `share` does, and is level before and after.
pub fn ease(share: F64) -> F64 {
  t = share.clamp(0.0, 1.0)
  t * t * (3.0 - 2.0 * t)
}
