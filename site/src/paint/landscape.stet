// Paints the sky, the distance and the ground.
import browser
import vectors { vec2 }
import ../scene/camera { Sighting }
import ../scene/daylight { Daylight }
import ../scene/palette { Palette }
import ../scene/shape { Shape }
import ../scene/tufts { Growth }
import ./brush { Brush }

pub fn paint_distance(brush: Brush, daylight: Daylight) {
  (horizon, palette) = (brush.lens.horizon().round(), Palette(brush.park))
  brush.flood(palette.long_grass)
  brush.wash(
    horizon,
    horizon + brush.lens.focal_length * 0.09,
    palette.near_hills,
    palette.long_grass,
  )
  if horizon <= 0.0 { return }
  brush.wash(0.0, horizon, daylight.high_sky(), daylight.low_sky())
  brush.fill("rgb(255 255 255 / 0.8)", () => for number in -9..9 { add_cloud(brush, F64(number)) })
  brush.fill(palette.far_hills, () => add_hills(brush, 0.04, 5.0))
  brush.fill(palette.near_hills, () => add_hills(brush, 0.018, 9.0))
}

fn add_cloud(brush: Brush, number: F64) {
  lens = brush.lens
  bearing = number * 0.37 + (number * 5.0).sin() * 0.1 - lens.camera.heading
  altitude = 0.12 + (number * 2.4).sin() * 0.04
  base = vec2(lens.size.x / 2.0, lens.horizon()) + vec2(bearing, -altitude) * lens.focal_length
  unit = lens.focal_length * (0.016 + (number * 1.7).cos() * 0.005)
  for (across, radius) in [(-2.0, 0.6), (-1.0, 1.0), (0.3, 1.3), (1.6, 0.85), (2.5, 0.5)] {
    brush.add_disc(base + vec2(across, -radius) * unit, radius * unit)
  }

  brush.pen.rect(base.x - 2.0 * unit, base.y - 0.7 * unit, 4.5 * unit, 0.7 * unit)
}

fn add_hills(brush: Brush, height: F64, frequency: F64) {
  lens = brush.lens
  foot = lens.horizon().round()
  brush.pen.move_to(0, foot)
  for step in 0..=80 {
    x = lens.size.x * F64(step) / 80.0
    phase = (lens.camera.heading + (x - lens.size.x / 2.0) / lens.focal_length) * frequency
    rise = 1.0 + 0.5 * phase.sin() + 0.25 * (phase * 2.3).sin()
    brush.pen.line_to(x, foot - rise * height * lens.focal_length)
  }

  brush.pen.line_to(lens.size.x, foot)
}

pub fn paint_shape(brush: Brush, shape: Shape) {
  brush.fill(shape.color, () => for corners in shape.polygons { brush.add_polygon(corners) })
}

pub fn paint_growth(brush: Brush, growth: Growth) {
  // Far tufts are many, and too small to be missed.
  smallest = 1.4 + 5.0 * growth.height
  brush.fill(growth.color, () => {
    for root in growth.roots {
      seen = brush.lens.see(root) else continue
      pixels = growth.height * seen.scale
      if pixels < smallest or not brush.lens.frames(seen, growth.height) { continue }
      if growth.is_flower {
        brush.add_disc(seen.pixel, pixels / 2.0)
      } else {
        add_tuft(brush, seen, pixels)
      }
    }
  })
}

// The outline of three blades, for a tuft that's one unit tall.
const tuft = [(-0.5, 0.7), (-0.1, 0.25), (0.05, 1.0), (0.12, 0.25), (0.55, 0.6), (0.22, 0.0)]

fn add_tuft(brush: Brush, root: Sighting, pixels: F64) {
  brush.pen.move_to(root.pixel.x - 0.22 * pixels, root.pixel.y)
  for (across, up) in tuft {
    brush.pen.line_to(root.pixel.x + across * pixels, root.pixel.y - up * pixels)
  }
}
