// The canvas, and the loop that keeps it painted.
import browser
import vectors { vec2 }
import ../game
import ../paint/brush { Brush }
import ../paint/picture { Scenery }
import ../rules/park { Point }
import ../scene/camera { Camera, Lens }
import ../scene/shots
import ../scene/tracks { Tracks }

pub view Stage() {
  <canvas role="img" aria-label="The park" on.mount={await animate(element)}></canvas>
}

fn animate(canvas: HTMLCanvasElement) {
  pen = canvas.get_context("2d") else return
  scenery = Scenery()
  var tracks = Tracks()
  var camera = wanted_camera()
  var last_frame = await Window.next_frame()
  loop {
    now = await Window.next_frame()

    // A hidden tab gets no frames, so a long gap counts as a short one.
    seconds = min(now - last_frame, 250.0) / 1000.0
    last_frame = now
    game.pass_time(seconds)
    tracks.catch_up(game.afternoon.rides)
    camera += (wanted_camera() - camera) * (1.0 - (-3.0 * seconds).exp())
    picture.paint(
      Brush { pen, lens: Lens(camera, fit(canvas, pen)) },
      scenery,
      tracks,
      game.playback,
      now / 1000.0,
    )
  }
}

fn wanted_camera() -> Camera {
  if game.phase == :aiming {
    shots.aiming(game.afternoon.goal())
  } else {
    shots.following(game.playback)
  }
}

// Gives the canvas enough pixels to be sharp, and returns its size in CSS pixels.
fn fit(canvas: HTMLCanvasElement, pen: CanvasRenderingContext2D) -> Point {
  size = vec2(F64(max(canvas.client_width, 1)), F64(max(canvas.client_height, 1)))
  density = min(window.device_pixel_ratio, 2.0)
  width = (size.x * density).to_int_clamped(1, 8192)
  height = (size.y * density).to_int_clamped(1, 8192)
  if canvas.width != width { canvas.width = width }
  if canvas.height != height { canvas.height = height }
  pen.set_transform(F64(width) / size.x, 0, 0, F64(height) / size.y, 0, 0)
  size
}
