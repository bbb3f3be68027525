// A coat of one color on the ground.
import math { tau }
import ../rules/park { Park, Point, along }
import ./camera { Spot, on_ground }

// Each polygon is a list of its corners.
pub data Shape { color: Text, polygons: List<List<Spot>> }

// One polygon, with its corners at these places.
pub fn Shape.new(park: Park, color: Str, places: [Point]) -> Shape {
  Shape { color, polygons: [places.map(place => on_ground(park, place))] }
}

pub fn oval(center: Point, radii: Point) -> List<Point> {
  List.filled_by(36, i => center + along(tau * F64(i) / 36.0) * radii)
}
