// Paints one whole frame, from the back to the front.
import ../rules/park { Park }
import ../scene/camera { Spot }
import ../scene/cast { cast }
import ../scene/daylight { Daylight }
import ../scene/figure { Figure }
import ../scene/ground
import ../scene/plants
import ../scene/playback { Playback }
import ../scene/shape { Shape }
import ../scene/tracks { Track, Tracks }
import ../scene/tufts { Growth }
import ./brush { Brush }
import ./figures { paint_figures }
import ./guides
import ./landscape
import ./markings

// The parts of the picture that never change, in one park.
pub type Scenery {
  pub readonly park: Park,
  shapes: List<Shape>,
  growths: List<Growth>,
  trees: List<Figure>,
  arrows: List<List<Spot>>,
}

pub fn Scenery.new(park: Park) -> Scenery {
  Scenery {
    park,
    shapes: ground.shapes(park),
    growths: tufts.growths(park),
    trees: plants.trees(park),
    arrows: ground.slope_arrows(park),
  }
}

pub fn paint(
  brush: Brush,
  scenery: Scenery,
  tracks: Tracks,
  playback: Playback,
  clock: F64,
  is_aiming: Bool = false,
) {
  (ride, daylight) = (playback.ride, Daylight(tracks.laid.size))
  landscape.paint_distance(brush, daylight)
  for shape in scenery.shapes { landscape.paint_shape(brush, shape) }
  for growth in scenery.growths { landscape.paint_growth(brush, growth) }
  guides.paint_slopes(brush, scenery.arrows)
  guides.paint_reach(brush, ride.goal)

  markings.paint_tracks(brush, tracks)
  if playback.seconds > 0.0 and not playback.is_over() {
    markings.paint_track(brush, Track(ride, playback.seconds))
  }

  if is_aiming { guides.paint_preview(brush, ride, clock) }
  guides.paint_halo(brush, playback.bicycle())
  paint_figures(brush, scenery.trees + cast(playback, clock), daylight.slant())
  brush.flood(daylight.glow())

  // These keep their true colors, however late it is.
  markings.paint_endings(brush, tracks)
  if not playback.is_over() { guides.paint_name(brush, ride.goal) }
  if ride.outcome == :caught {
    markings.paint_hearts(brush, ride.end().front(), playback.seconds_past_end())
  }
}
