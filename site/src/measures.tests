// How the page tests measure where things are, and read what's painted there.
import page
import test_tabs { BoundingBox, BrowserTab, TestColor, css }
import vectors { vec2 }
import ./rules/goal { Goal, Relative, Side }
import ./rules/park { Park, Point }
import ./rules/push { Push }
import ./rules/ride { Ride }
import ./rules/samples { catching, feeble }
import ./scene/camera { Camera, Lens, on_ground }
import ./scene/figure { Figure }
import ./scene/framing { Layout }
import ./scene/playback { Playback }

// Every size of window that the layout is checked at.
pub const screens: List<(Int, Int)> = [
  (320, 568), (360, 640), (360, 700), (390, 664), (390, 700), (568, 320), (640, 360), (700, 900),
  (740, 320), (844, 390), (1024, 600), (1280, 800),
]

// To each goal: a catch, a fall at the start, a dash at the relative, and the widest curves.
pub fn settled_rides(park: Park) -> List<Playback> {
  var rides = List<Playback>()
  for relative in Relative.all {
    for side in Side.all {
      goal = Goal { relative, side }
      for push in [
        catching(goal, park: park),
        feeble,
        Push { heading: goal.bearing(), speed: 20.0 },
        Push { heading: -40.0, speed: 20.0, lean: -6.0 },
        Push { heading: 40.0, speed: 20.0, lean: 6.0 },
      ] {
        rides.push(Playback { ride: Ride(park, push, goal), seconds: 99.0 })
      }
    }
  }

  rides
}

// These mark where each ride ended.
pub const caught_gold: TestColor = TestColor { r: 245, g: 179, b: 1, a: 255 }
pub const cushioned_blue: TestColor = TestColor { r: 43, g: 127, b: 196, a: 255 }
pub const toppled_red: TestColor = TestColor { r: 217, g: 72, b: 47, a: 255 }

pub fn expect_apart(boxes: [BoundingBox]) {
  for i, box in boxes { expect not boxes[..i].any(other => other.overlaps(box)) }
}

// The goal's panel and the buttons come first in the page, and lie along the top.
pub fn layout_of(tab: BrowserTab) -> Layout {
  canvas = tab.bounding_box(css("canvas"))
  panels = tab.bounding_boxes(css(".panel, .tools")).map(box => page.Rect {
    x: box.x - canvas.x,
    y: box.y - canvas.y,
    width: box.width,
    height: box.height,
  })

  Layout {
    size: vec2(canvas.width, canvas.height),
    top_panels: panels[..2],
    low_panels: panels[2..],
  }
}

// Whether every part of these figures is on the canvas, with no panel over it.
pub fn are_clear(figures: [Figure], camera: Camera, layout: Layout) -> Bool {
  (sight, panels) = (Lens(camera, layout.size), layout.top_panels + layout.low_panels)
  for rod in figures.flat_map(figure => figure.rods) {
    for end in [rod.from, rod.to] {
      seen = sight.see(end) else return false
      width = rod.width * seen.scale
      corner = seen.pixel - width / 2.0
      box = page.Rect { x: corner.x, y: corner.y, width, height: width }
      if not sight.frames(seen, -rod.width / 2.0) or panels.any(panel => panel.overlaps(box)) {
        return false
      }
    }
  }

  true
}

pub fn pixel_of(tab: BrowserTab, camera: Camera, place: Point, park: Park = :green) -> Point {
  box = tab.bounding_box(css("canvas"))
  Lens(camera, vec2(box.width, box.height)).see(on_ground(park, place))?.pixel
    else panic("it's in front")
}

pub fn color_of(tab: BrowserTab, camera: Camera, place: Point, park: Park = :green) -> TestColor {
  pixel = pixel_of(tab, camera, place, park: park)
  tab.color_at(css("canvas"), pixel.x, pixel.y)
}
