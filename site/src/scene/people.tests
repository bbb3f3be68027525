import vectors { vec2 }
import ./camera { Camera, Lens, on_ground }

// The middle and the radius of the disc that a ball is painted as.
fn disc(lens: Lens, part: Rod) -> (Point, F64) {
  seen = lens.see(part.from) else panic("it's in front")
  (seen.pixel, part.width * seen.scale / 2.0)
}

// Counts the eyes that are painted, and expects each to lie within the face.
fn eyes_on_face(figure: Figure, lens: Lens) -> Int {
  parts = figure.seen_through(lens)
  face = parts.first_where(part => part.color == skin and part.from == part.to)
    else panic("everyone has one")
  (middle, radius) = disc(lens, face)
  eyes = parts.filter(part => part.color == "#33302a")
  for eye in eyes {
    (pupil, size) = disc(lens, eye)
    expect (pupil - middle).length() + size <= radius
  }

  eyes.size
}

// This looks down the park from four meters behind the start.
fn wide_lens(pitch: F64) -> Lens {
  target = on_ground(vec2(0.0, 0.0), above: 0.9)
  Lens(Camera { target, heading: 0.0, pitch, distance: 4.0 }, vec2(1280.0, 720.0))
}

test "Grandma's eyes stay on her face when she's side on, at the edge of the picture" {
  _ = eyes_on_face(person(look_of(:grandma), at_ease, vec2(-2.8, 0.0), -1.8), wide_lens(0.28))
}
