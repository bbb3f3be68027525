// The canvas, the loop that keeps it painted, and aiming by pointing at it.
import browser
import page
import vectors { vec2 }
import ../game
import ../paint/brush { Brush }
import ../paint/picture { Scenery }
import ../rules/park { Point }
import ../scene/camera { Camera, Lens }
import ../scene/framing { Layout }
import ../scene/shots
import ../scene/tracks { Tracks }

// This is the one that the latest frame was painted through.
var lens: Lens? = none

// The camera that follows a ride swoops about, so it isn't the first choice for everyone.
pub var is_overhead = prefers_stillness()

pub fn switch_view() { @is_overhead = not @is_overhead }

pub view Stage() {
  var aiming_pointer: Int? = none

  fn press(event: PointerEvent) {
    if event.button != 0 or game.phase != :aiming { return }
    @aiming_pointer = event.id
    aim(event)
  }

  fn aim(event: PointerEvent) {
    if @aiming_pointer != event.id or game.phase != :aiming { return }
    place = @lens?.place_at(game.afternoon.park, vec2(event.x, event.y)) else return
    game.choose(game.push.with_heading(place.x.atan2(place.y).to_degrees()))
  }

  <canvas
    role="img"
    aria-label="The park, with the bicycle and its tire tracks"
    class.aiming={game.phase == :aiming}
    on.mount={await animate(element)}
    on.pointerdown={press(event)}
    on.pointermove={aim(event)}
    on.pointerup={@aiming_pointer = none}
    on.pointercancel={@aiming_pointer = none}
  ></canvas>
}

fn animate(canvas: HTMLCanvasElement) {
  pen = canvas.get_context("2d") else return
  var scenery = Scenery(game.afternoon.park)
  var tracks = Tracks()
  var last_frame = await Window.next_frame()
  loop {
    now = await Window.next_frame()

    // A hidden tab gets no frames, so a long gap counts as a short one.
    seconds = min(now - last_frame, 250.0) / 1000.0
    last_frame = now
    game.pass_time(seconds)
    park = game.afternoon.park
    if scenery.park != park {
      // The camera doesn't glide from one park to another, which could take it underground.
      scenery = Scenery(park)
      @lens = none
    }

    tracks.catch_up(game.afternoon)
    size = fit(canvas, pen)
    brush = Brush { pen, lens: Lens(glide(wanted_camera(tracks, size), seconds), size), park }
    picture.paint(
      brush,
      scenery,
      tracks,
      game.playback,
      now / 1000.0,
      is_aiming: game.phase == :aiming,
    )
    @lens = brush.lens
  }
}

fn wanted_camera(tracks: Tracks, size: Point) -> Camera {
  layout = Layout {
    size,
    top_panels: measured([".progress", ".tools"]),
    low_panels: measured([".gauges", ".report .panel"]),
  }

  ends = tracks.laid.map(((_, track)) => track.end().xy())
  shots.wanted(
    game.playback,
    ends,
    layout,
    is_aiming: game.phase == :aiming,
    is_overhead: @is_overhead,
  )
}

// The boxes of those that are showing. They're from the canvas's corner, since a short window
// scrolls.
fn measured(selectors: [Str]) -> List<page.Rect> {
  canvas = page.rect(".stage canvas") else panic("it's being painted")
  selectors
    .filter_map(selector => page.rect(selector))
    .filter(panel => panel.width > 0.0)
    .map(panel => page.Rect { ..panel, x: panel.x - canvas.x, y: panel.y - canvas.y })
}

fn glide(wanted: Camera, seconds: F64) -> Camera {
  camera = @lens?.camera else return wanted
  if prefers_stillness() { wanted } else { wanted + (camera - wanted) * (-3.0 * seconds).exp() }
}

fn prefers_stillness() -> Bool { Window.matches_media("(prefers-reduced-motion: reduce)") }

// Gives the canvas enough pixels to be sharp, and returns its size in CSS pixels.
fn fit(canvas: HTMLCanvasElement, pen: CanvasRenderingContext2D) -> Point {
  size = vec2(F64(max(canvas.client_width, 1)), F64(max(canvas.client_height, 1)))
  density = min(window.device_pixel_ratio, 2.0)
  width = (size.x * density).to_int_clamped(1, 8192)
  height = (size.y * density).to_int_clamped(1, 8192)
  if canvas.width != width { canvas.width = width }
  if canvas.height != height { canvas.height = height }
  pen.set_transform(F64(width) / size.x, 0, 0, F64(height) / size.y, 0, 0)
  size
}
