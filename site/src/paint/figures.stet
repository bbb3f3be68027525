// Paints figures and their shadows.
import browser
import math { tau }
import vectors { Vec3 }
import ../rules/park { Point }
import ../scene/camera { Spot }
import ../scene/figure { Figure, Rod }
import ./brush { Brush }

// `slant` is where the shadow of something one meter high ends.
pub fn paint_figures(brush: Brush, figures: [Figure], slant: Point) {
  lens = brush.lens
  var in_view = figures.filter(
    figure => lens.see(figure.base) is some(seen) and lens.frames(seen, figure.radius * 3.0)
  )
  in_view.sort_by(figure => -lens.depth(figure.base))
  for figure in in_view {
    brush.fill("rgb(25 60 55 / 0.22)", () => {
      for rod in figure.rods { brush.add_polygon(shadow(rod, figure.base.z, slant)) }
    })
  }

  for figure in in_view {
    for rod in figure.seen_through(lens) { paint_rod(brush, rod) }
  }
}

fn paint_rod(brush: Brush, rod: Rod) {
  from = brush.lens.see(rod.from) else return
  to = brush.lens.see(rod.to) else return
  width = rod.width * (from.scale + to.scale) / 2.0
  if rod.from == rod.to {
    brush.fill(rod.color, () => brush.add_disc(from.pixel, width / 2.0))
  } else {
    brush.stroke(rod.color, width, () => brush.add_line([rod.from, rod.to]))
  }
}

const compass: List<Point> = List.filled_by(14, i => park.along(tau * F64(i) / 14.0))

fn shadow(rod: Rod, ground: F64, slant: Point) -> List<Spot> {
  from = rod.from.xy() + slant * (rod.from.z - ground)
  to = rod.to.xy() + slant * (rod.to.z - ground)
  compass.map(outward => {
    end = if outward.dot(to - from) > 0.0 { to } else { from }
    Vec3.of(end + outward * (rod.width / 2.0), ground)
  })
}
