// Paints one whole frame, from the back to the front.
import ../scene/ground { Growth, Shape }
import ./brush { Brush }
import ./landscape

// The parts of the picture that never change.
pub type Scenery { shapes: List<Shape>, growths: List<Growth> }

pub fn Scenery.new() -> Scenery {
  Scenery { shapes: ground.shapes(), growths: ground.growths() }
}

pub fn paint(brush: Brush, scenery: Scenery) {
  landscape.paint_distance(brush)
  for shape in scenery.shapes { landscape.paint_shape(brush, shape) }
  for growth in scenery.growths { landscape.paint_growth(brush, growth) }
}
