// Paints on a canvas, in the park's own coordinates.
import browser
import math { tau }
import ../rules/park { Park, Point }
import ../scene/camera { Lens, Spot }

pub data Brush { pen: CanvasRenderingContext2D, lens: Lens, park: Park }

// Fills whatever `add_shapes` adds, in one coat, so that a faint color is even where they overlap.
pub fn Brush.fill(self, color: Str, add_shapes: fn()) {
  @pen.begin_path()
  add_shapes()
  @pen.fill_style = color
  @pen.fill()
}

// `width` is in pixels.
pub fn Brush.stroke(self, color: Str, width: F64, add_lines: fn()) {
  @pen.begin_path()
  add_lines()
  @pen.stroke_style = color
  @pen.line_width = width
  @pen.line_cap = :round
  @pen.line_join = :round
  @pen.stroke()
}

// The line breaks off wherever it goes behind the camera.
pub fn Brush.add_line(self, spots: [Spot]) {
  var is_joined = false
  for spot in spots {
    sighting = @lens.see(spot)
    if sighting?.pixel is some(pixel) {
      if is_joined { @pen.line_to(pixel.x, pixel.y) } else { @pen.move_to(pixel.x, pixel.y) }
    }

    is_joined = sighting is not none
  }
}

pub fn Brush.add_polygon(self, corners: [Spot]) {
  for i, pixel in @lens.outline(corners) {
    if i == 0 { @pen.move_to(pixel.x, pixel.y) } else { @pen.line_to(pixel.x, pixel.y) }
  }
}

pub fn Brush.add_disc(self, pixel: Point, radius: F64) {
  @pen.move_to(pixel.x + radius, pixel.y)
  @pen.arc(pixel.x, pixel.y, radius, 0, tau)
}

pub fn Brush.flood(self, color: Str) {
  @fill(color, () => @pen.rect(0, 0, @lens.size.x, @lens.size.y))
}

// Fills the canvas between two heights, fading from one color to the other.
pub fn Brush.wash(self, top: F64, bottom: F64, top_color: Str, bottom_color: Str) {
  fade = @pen.create_linear_gradient(0, top, 0, bottom)
  fade.add_color_stop(0, top_color)
  fade.add_color_stop(1, bottom_color)
  @pen.fill_style = fade
  @pen.fill_rect(0, top, @lens.size.x, bottom - top)
}
