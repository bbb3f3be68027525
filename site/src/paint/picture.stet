// Paints one whole frame, from the back to the front.
import vectors { vec2 }
import ../scene/figure { Figure }
import ../scene/ground { Growth, Shape }
import ../scene/plants
import ../scene/cast { cast }
import ../scene/playback { Playback }
import ./brush { Brush }
import ./figures { paint_figures }
import ./guides
import ./landscape
import ../scene/camera { Spot }
import ./markings
import ../scene/tracks { Track, Tracks }

// The parts of the picture that never change.
pub type Scenery {
  shapes: List<Shape>,
  growths: List<Growth>,
  trees: List<Figure>,
  arrows: List<List<Spot>>,
}

pub fn Scenery.new() -> Scenery {
  Scenery {
    shapes: ground.shapes(),
    growths: ground.growths(),
    trees: plants.trees(),
    arrows: ground.slope_arrows(),
  }
}

pub fn paint(
  brush: Brush,
  scenery: Scenery,
  tracks: Tracks,
  playback: Playback,
  clock: F64,
  is_aiming: Bool = false,
) {
  landscape.paint_distance(brush)
  for shape in scenery.shapes { landscape.paint_shape(brush, shape) }
  guides.paint_slopes(brush, scenery.arrows)
  guides.paint_reach(brush, playback.ride.goal)
  markings.paint_tracks(brush, tracks)
  if playback.seconds > 0.0 and not playback.is_over() {
    markings.paint_track(brush, Track(playback.ride, playback.seconds))
  }

  for growth in scenery.growths { landscape.paint_growth(brush, growth) }
  if is_aiming { guides.paint_preview(brush, playback.ride, clock) }
  paint_figures(brush, scenery.trees + cast(playback, clock), vec2(0.8, -0.3))
  if is_aiming { guides.paint_name(brush, playback.ride.goal) }
}
