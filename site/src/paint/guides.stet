// Paints what helps the player to aim.
import browser
import vectors { vec2 }
import ../rules/bicycle { Bicycle }
import ../rules/goal { Goal, reach }
import ../rules/ride { Ride }
import ../scene/camera { Spot, on_ground }
import ../scene/palette { Palette }
import ../scene/shape { oval }
import ./brush { Brush }

const chalk: Literal = "#fffaee"

// The dots show this much of the ride to come, and the rest is for the player to judge.
const previewed_seconds = 2.0
const dot_count = 14

pub fn paint_preview(brush: Brush, ride: Ride, clock: F64) {
  for dot in 0..dot_count {
    share = (F64(dot) + clock.floor_mod(1.0)) / F64(dot_count)
    seen =
      brush.lens.see(on_ground(brush.park, ride.at(share * previewed_seconds).place)) else continue
    radius = max(0.055 * seen.scale, 3.2) * (1.0 - share.powi(8))
    brush.fill(chalk, () => brush.add_disc(seen.pixel, radius * 1.45))
    brush.fill("#33302a", () => brush.add_disc(seen.pixel, radius * 0.8))
  }
}

// Arrows far beyond the camera's target are left out, since they'd only be clutter.
pub fn paint_slopes(brush: Brush, arrows: [List<Spot>]) {
  farthest = 2.7 * brush.lens.camera.distance
  brush.stroke(Palette(brush.park).arrow, 1.3, () => {
    for arrow in arrows {
      if brush.lens.depth(arrow[0]) < farthest { brush.add_line(arrow) }
    }
  })
}

pub fn paint_reach(brush: Brush, goal: Goal) {
  ring = oval(goal.place(), vec2(reach, reach)).map(place => on_ground(brush.park, place))
  brush.fill("rgb(255 250 238 / 0.3)", () => brush.add_polygon(ring))
  brush.stroke(chalk, 1.5, () => brush.add_line(ring + [ring[0]]))
}

pub fn paint_name(brush: Brush, goal: Goal) {
  head = brush.lens.see(on_ground(brush.park, goal.place(), above: 2.1))?.pixel else return
  pen = brush.pen
  pen.font = "600 13px system-ui, sans-serif"
  pen.text_align = :center
  width = pen.measure_text(goal.relative.title).width + 18.0
  brush.fill(chalk, () => {
    pen.round_rect(head.x - width / 2.0, head.y - 30.0, width, 22, 11)
    pen.move_to(head.x - 5.0, head.y - 8.0)
    pen.line_to(head.x + 5.0, head.y - 8.0)
    pen.line_to(head.x, head.y - 2.0)
  })

  pen.fill_style = "#33302a"
  pen.fill_text(goal.relative.title, head.x, head.y - 14.5)
}

// Picks the bicycle out when it's too far off to see well.
pub fn paint_halo(brush: Brush, bicycle: Bicycle) {
  seen = brush.lens.see(on_ground(brush.park, bicycle.place.mix(bicycle.front(), 0.5), above: 0.5))
    else return
  strength = ((26.0 - seen.scale) / 12.0).clamp(0.0, 0.7)
  brush.fill("rgb(255 250 238 / {strength})", () => brush.add_disc(seen.pixel, 13.0))
}
