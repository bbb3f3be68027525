// The park is drawn in perspective. This works out where each spot in it goes on the canvas.
import vectors { Vec3, vec2, vec3 }
import ../rules/park { Park, Point, along, right_of }

// A place in the park, with a height.
pub type Spot = Vec3<F64>

// Slopes are drawn this much steeper than they are, or they'd be hard to see.
const relief = 1.6

// Nothing nearer to the eye than this is drawn.
const nearest = 0.5

pub fn on_ground(park: Park, place: Point, above: F64 = 0.0) -> Spot {
  vec3(place.x, place.y, park.height_at(place) * relief + above)
}

// A camera looks at its target along a heading, tipped down by its pitch. A zoom of under 1
// shrinks its picture toward its top left corner, which is put at the pixel `corner`.
pub data Camera {
  target: Spot,
  heading: F64,
  pitch: F64,
  distance: F64,
  zoom: F64 = 1.0,
  corner: Point = vec2(0.0, 0.0),
}

pub Camera is vector

// `scale` is the pixels in a meter, at that depth.
pub data Sighting { pixel: Point, scale: F64 }

// A camera, made ready for a canvas of some size.
pub type Lens {
  pub readonly camera: Camera,
  pub readonly size: Point,
  pub readonly focal_length: F64,
  center: Point,
  eye: Spot,
  right: Spot,
  down: Spot,
  forward: Spot,
}

pub fn focal_length(size: Point) -> F64 { 1.15 * min(size.x, size.y) }

pub fn Lens.new(camera: Camera, size: Point) -> Lens {
  forward = Vec3.of(along(camera.heading) * camera.pitch.cos(), -camera.pitch.sin())
  right = Vec3.of(right_of(camera.heading), 0.0)
  eye = camera.target - forward * camera.distance
  Lens {
    camera,
    size,
    focal_length: focal_length(size) * camera.zoom,
    center: camera.corner + size * (camera.zoom / 2.0),
    eye,
    right,
    down: forward.cross(right),
    forward,
  }
}

pub fn Lens.depth(self, spot: Spot) -> F64 { (spot - @eye).dot(@forward) }

// This is none for a spot that's behind the camera.
pub fn Lens.see(self, spot: Spot) -> Sighting? {
  if @depth(spot) < nearest { none } else { @project(spot) }
}

fn Lens.project(self, spot: Spot) -> Sighting {
  offset = spot - @eye
  scale = @focal_length / offset.dot(@forward)
  Sighting { pixel: @center + vec2(offset.dot(@right), offset.dot(@down)) * scale, scale }
}

// A ball is painted as a plain disc, though perspective would stretch it near the picture's edge.
// This moves a spot on the ball to its place on that disc, and is none for one on the far side.
pub fn Lens.on_disc(self, center: Spot, spot: Spot) -> Spot? {
  (sight, offset) = ((center - @eye).normalize_or_zero(), spot - center)
  if offset.dot(sight) > 0.0 { return none }
  across = @down.cross(sight).normalize_or_zero()
  center + @right * offset.dot(across) + @down * offset.dot(sight.cross(across))
}

// Whether anything within so many meters of what was seen is on the canvas.
pub fn Lens.frames(self, seen: Sighting, meters: F64) -> Bool {
  outside = (seen.pixel - @size / 2.0).abs() - @size / 2.0
  max(outside.x, outside.y) < meters * seen.scale
}

// The pixels of a polygon's corners, with any part that's behind the camera cut off.
pub fn Lens.outline(self, corners: [Spot]) -> List<Point> {
  var pixels = List<Point>()
  var previous = corners.last() else return pixels
  for corner in corners {
    (from, to) = (@depth(previous) - nearest, @depth(corner) - nearest)
    if (from < 0.0) != (to < 0.0) {
      pixels.push(@project(previous.mix(corner, from / (from - to))).pixel)
    }

    if to >= 0.0 { pixels.push(@project(corner).pixel) }
    previous = corner
  }

  pixels
}

pub fn Lens.horizon(self) -> F64 { @center.y - @focal_length * @camera.pitch.tan() }

// The place that's drawn at a pixel. For a pixel in the sky, it's a distant place below that.
pub fn Lens.place_at(self, park: Park, pixel: Point) -> Point {
  offset = (pixel - @center) / @focal_length
  step = (@forward + @right * offset.x + @down * offset.y) * 0.1
  var spot = @eye
  for _ in 0..3000 {
    if spot.z <= on_ground(park, spot.xy()).z { break }
    spot += step
  }

  spot.xy()
}
