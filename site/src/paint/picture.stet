// Paints one whole frame, from the back to the front.
import math { pi }
import vectors { vec2 }
import ../rules/bicycle { Bicycle }
import ../rules/goal { Goal }
import ../rules/push { Push }
import ../scene/cyclist { cyclist }
import ../scene/figure { Figure }
import ../scene/ground { Growth, Shape }
import ../scene/people
import ../scene/plants
import ./brush { Brush }
import ./figures { paint_figures }
import ./landscape

// The parts of the picture that never change.
pub type Scenery { shapes: List<Shape>, growths: List<Growth>, trees: List<Figure> }

pub fn Scenery.new() -> Scenery {
  Scenery { shapes: ground.shapes(), growths: ground.growths(), trees: plants.trees() }
}

pub fn paint(brush: Brush, scenery: Scenery) {
  landscape.paint_distance(brush)
  for shape in scenery.shapes { landscape.paint_shape(brush, shape) }
  for growth in scenery.growths { landscape.paint_growth(brush, growth) }
  goal = Goal { relative: :grandma, side: :left }
  cast = [
    cyclist(Bicycle.released(Push { speed: 12.0 })),
    people.person(people.look_of(goal.relative), people.arms_open, goal.place(), pi),
    plants.hedge(goal, none),
  ]
  paint_figures(brush, scenery.trees + cast, vec2(0.8, -0.3))
}
