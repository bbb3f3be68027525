// The canvas, and the loop that keeps it painted.
import browser
import vectors { vec2, vec3 }
import ./paint/brush { Brush }
import ./paint/picture { Scenery }
import ./rules/park { Point }
import ./scene/camera { Camera, Lens }

pub view Stage() {
  <canvas role="img" aria-label="The park" on.mount={await animate(element)}></canvas>
}

fn animate(canvas: HTMLCanvasElement) {
  pen = canvas.get_context("2d") else return
  scenery = Scenery()
  camera = Camera { target: vec3(0.0, 6.0, 0.0), heading: -0.15, pitch: 0.24, distance: 13.0 }
  loop {
    _ = await Window.next_frame()
    size = fit(canvas, pen)
    picture.paint(Brush { pen, lens: Lens(camera, size) }, scenery)
  }
}

// Gives the canvas enough pixels to be sharp, and returns its size in CSS pixels.
fn fit(canvas: HTMLCanvasElement, pen: CanvasRenderingContext2D) -> Point {
  size = vec2(F64(max(canvas.client_width, 1)), F64(max(canvas.client_height, 1)))
  density = min(window.device_pixel_ratio, 2.0)
  width = (size.x * density).to_int_clamped(1, 8192)
  height = (size.y * density).to_int_clamped(1, 8192)
  if canvas.width != width { canvas.width = width }
  if canvas.height != height { canvas.height = height }
  pen.set_transform(F64(width) / size.x, 0, 0, F64(height) / size.y, 0, 0)
  size
}
