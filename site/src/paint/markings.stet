// Paints what a ride leaves behind it.
import browser
import math { pi }
import ../rules/goal { Outcome }
import ../rules/park { Point }
import ../scene/camera { on_ground }
import ../scene/tracks { Track, Tracks, ribbon }
import ./brush { Brush }

// Tracks older than this many rides are painted as one rough line, to keep a long afternoon quick.
const sharp_tracks = 12

const flattened_grass: Literal = "rgb(45 70 35 / 0.3)"

// The style sheet has the same colors.
table color_of(outcome: Outcome) -> Literal {
  :caught    => "#f5b301"
  :cushioned => "#2b7fc4"
  :toppled   => "#d9482f"
}

pub fn paint_tracks(brush: Brush, tracks: Tracks) {
  for i, (_, track) in tracks.laid {
    age = tracks.laid.size - i
    if age <= sharp_tracks {
      paint_track(brush, track, is_fresh: age == 1)
    } else {
      brush.stroke("rgb(45 70 35 / 0.42)", 1.0, () => brush.add_line(track.rough))
    }
  }
}

// A dot for how each ride ended. It shrinks away close up, where it would cover the bicycle.
pub fn paint_endings(brush: Brush, tracks: Tracks) {
  for (entry, track) in tracks.laid {
    seen = brush.lens.see(track.end()) else continue
    radius = 4.0 * park.ease((brush.lens.depth(track.end()) - 8.0) / 2.0)
    brush.fill("#fffaee", () => brush.add_disc(seen.pixel, radius * 1.35))
    brush.fill(color_of(entry.outcome), () => brush.add_disc(seen.pixel, radius))
  }
}

pub fn paint_track(brush: Brush, track: Track, is_fresh: Bool = true) {
  color = if is_fresh { "rgb(70 52 30 / 0.5)" } else { flattened_grass }
  for line in [track.rear[..], track.front[..]] {
    brush.fill(color, () => brush.add_polygon(ribbon(line, 0.05)))

    // From far off, a tire's true width would be too thin to see.
    brush.stroke(color, 1.0, () => brush.add_line(line))
  }
}

// Hearts float up, one after another, for a few seconds after a catch.
pub fn paint_hearts(brush: Brush, place: Point, seconds: F64) {
  for heart in 0..7 {
    age = (seconds - 0.3 * F64(heart)) / 2.2
    if not 0.0 < age < 1.0 { continue }
    drift = park.along(2.4 * F64(heart)) * (0.8 * age)
    seen =
      brush.lens.see(on_ground(brush.park, place + drift, above: 1.4 + 1.1 * age)) else continue
    brush.fill("#ef5a78", () => add_heart(brush, seen.pixel, 0.22 * seen.scale * (age * pi).sin()))
  }
}

fn add_heart(brush: Brush, tip: Point, size: F64) {
  (x, y) = (tip.x, tip.y)
  brush.pen.move_to(x, y)
  brush.pen.bezier_curve_to(
    x - size,
    y - 0.7 * size,
    x - 0.3 * size,
    y - 1.3 * size,
    x,
    y - 0.8 * size,
  )
  brush.pen.bezier_curve_to(x + 0.3 * size, y - 1.3 * size, x + size, y - 0.7 * size, x, y)
}
