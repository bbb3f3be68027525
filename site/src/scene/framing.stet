// Zooms the camera out from under the panels. There are two ways, for two jobs.
//
// `showing` is for when there's a card at the foot of the canvas, which is the welcome or a report.
// Everyone has come to rest, so it fits whole figures into the best gap between all of the panels,
// and slides the picture whichever way that takes.
//
// `below_top_panels` is for when there's no such card, and only the goal is likely to be hidden. It
// brings that down just far enough, and keeps the picture standing on the canvas's lower edge. It
// takes no notice of the gauges, or of the child, so it doesn't chase her as she rides.
import page { Rect }
import vectors { vec2 }
import ../rules/park { Point }
import ./camera { Camera, Lens, Spot }
import ./figure { Figure }

// In pixels.
const margin = 8.0

// The canvas's size, and the panels that lie along its top and its bottom.
pub data Layout { size: Point, top_panels: List<Rect>, low_panels: List<Rect> }

// A stretch of pixels, across the canvas or down it.
data Span { low: F64, high: F64 }

// Zooms out as little as it can, to leave the figures clear of every panel. Nothing that was on the
// canvas leaves it. With very large text there may be no gap, and then nothing changes.
// `label_room` is the pixels to leave above and beside them, for a name.
pub fn showing(
  figures: [Figure],
  take camera: Camera,
  layout: Layout,
  label_room: F64 = 0.0,
) -> Camera {
  require camera.zoom == 1.0

  size = layout.size
  (wide, tall) = extent(figures, Lens(camera, size)) else return camera
  cameras = gaps(layout).map(gap => {
    across = Span { low: gap.0.low + label_room, high: gap.0.high - label_room }
    down = Span { ..gap.1, low: gap.1.low + label_room }
    zoom = min(wide.zoom_into(across, size.x), tall.zoom_into(down, size.y))
    corner = vec2(wide.slide_into(across, size.x, zoom), tall.slide_into(down, size.y, zoom))
    Camera { ..camera, zoom, corner }
  })

  cameras.filter(one => one.zoom > 0.0).max_by(one => one.zoom) else camera
}

// How far the figures spread across the canvas, and down it.
fn extent(figures: [Figure], lens: Lens) -> (Span, Span)? {
  var corners = List<Point>()
  for figure in figures {
    for rod in figure.rods {
      for end in [rod.from, rod.to] {
        seen = lens.see(end) else continue
        reach = rod.width * seen.scale / 2.0
        corners.extend([seen.pixel - reach, seen.pixel + reach])
      }
    }
  }

  var low = try corners.first(), high = low
  for corner in corners { (low, high) = (low.min(corner), high.max(corner)) }
  (Span { low: low.x, high: high.x }, Span { low: low.y, high: high.y })
}

// The boxes that no panel reaches into, less a margin. Each panel splits every box into the parts
// that lie on its four sides.
fn gaps(layout: Layout) -> List<(Span, Span)> {
  var boxes: List<(Span, Span)> = [
    (
      Span { low: margin, high: layout.size.x - margin },
      Span { low: margin, high: layout.size.y - margin },
    ),
  ]
  for panel in layout.top_panels + layout.low_panels {
    var parts = List<(Span, Span)>()
    for (across, down) in boxes {
      for part in across.outside(panel.x - margin, panel.x + panel.width + margin) {
        parts.push((part, down))
      }

      for part in down.outside(panel.y - margin, panel.y + panel.height + margin) {
        parts.push((across, part))
      }
    }

    boxes = parts
  }

  boxes
}

// Whatever there is of this before `low`, and after `high`.
fn Span.outside(self, low: F64, high: F64) -> List<Span> {
  [Span { ..self, high: min(@high, low) }, Span { ..self, low: max(@low, high) }].filter(
    part => part.low < part.high
  )
}

// The largest zoom at which this fits in the gap, and can get there without either edge of the
// picture leaving a canvas of this length.
fn Span.zoom_into(self, gap: Span, length: F64) -> F64 {
  var zoom = 1.0
  for (needed, room) in [
    (@high - @low, gap.high - gap.low),
    (@high, gap.high),
    (length - @low, length - gap.low),
  ] {
    if needed * zoom > room { zoom = room / needed }
  }

  zoom
}

// Where the zoomed picture has to begin for this to be in the gap. It's kept near the middle.
fn Span.slide_into(self, gap: Span, length: F64, zoom: F64) -> F64 {
  centered = length * (1.0 - zoom) / 2.0
  min(max(centered, gap.low - @low * zoom), gap.high - @high * zoom)
}

// If one of these spots would be behind a panel at the top of the canvas, this zooms out until
// they're below it. `label_room` is as for `showing`.
pub fn below_top_panels(
  spots: [Spot],
  take camera: Camera,
  layout: Layout,
  label_room: F64,
) -> Camera {
  (size, panels) = (layout.size, layout.top_panels)
  lens = Lens(camera, size)
  tops = spots.filter_map(spot => lens.see(spot)?.pixel)
  is_hidden = panels.any(
    panel => tops.any(
      top => -label_room < top.x - panel.x < panel.width + label_room
        and top.y < panel.y + panel.height + label_room
    )
  )
  if not is_hidden { return camera }

  // Zooming out draws the goal toward the middle, so only the panels on its way there matter.
  in_the_way = panels.filter(
    panel => tops.any(
      top => panel.x - label_room < max(top.x, size.x / 2.0)
        and min(top.x, size.x / 2.0) < panel.x + panel.width + label_room
    )
  )
  lowest = in_the_way.map(panel => panel.y + panel.height).max() else panic("a panel hides it")
  highest = tops.map(top => top.y).min() else panic("a panel hides it")

  // With very large text, the panels may leave no room at all.
  room = size.y - lowest - label_room
  if room <= 0.0 { return camera }

  // The middle of the picture's lower edge stays where it is.
  zoom = room / (size.y - highest)
  Camera { ..camera, zoom, corner: vec2(size.x / 2.0, size.y) * (1.0 - zoom) }
}
