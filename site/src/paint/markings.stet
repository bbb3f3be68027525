// Paints the tire tracks.
import ../rules/goal { Outcome }
import ../scene/tracks { Track, Tracks, ribbon }
import ./brush { Brush }

// Tracks older than this many rides are painted as one rough line, to keep a long afternoon quick.
const sharp_tracks = 12

const flattened_grass: Literal = "rgb(45 70 35 / 0.3)"

// The style sheet has the same colors.
table color_of(outcome: Outcome) -> Literal {
  :caught    => "#f5b301"
  :cushioned => "#2b7fc4"
  :toppled   => "#d9482f"
}

pub fn paint_tracks(brush: Brush, tracks: Tracks) {
  for i, (_, track) in tracks.laid {
    age = tracks.laid.size - i
    if age <= sharp_tracks {
      paint_track(brush, track, is_fresh: age == 1)
    } else {
      rough = track.front.chunks(3).map(spots => spots[0]) + [track.end()]
      brush.stroke(flattened_grass, 1.0, () => brush.add_line(rough))
    }
  }

  for (entry, track) in tracks.laid {
    seen = brush.lens.see(track.end()) else continue
    radius = (0.08 * seen.scale).clamp(3.5, 6.0)
    brush.fill("#fffaee", () => brush.add_disc(seen.pixel, radius + 1.5))
    brush.fill(color_of(entry.outcome), () => brush.add_disc(seen.pixel, radius))
  }
}

pub fn paint_track(brush: Brush, track: Track, is_fresh: Bool = true) {
  color = if is_fresh { "rgb(70 52 30 / 0.5)" } else { flattened_grass }
  for line in [track.rear[..], track.front[..]] {
    brush.fill(color, () => brush.add_polygon(ribbon(line, 0.05)))

    // From far off, a tire's true width would be too thin to see.
    brush.stroke(color, 1.0, () => brush.add_line(line))
  }
}
