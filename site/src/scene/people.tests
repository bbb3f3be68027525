import math { pi }
import vectors { vec2 }
import ./camera { Camera, Lens, on_ground }

// The middle and the radius of the disc that a ball is painted as.
fn disc(lens: Lens, part: Rod) -> (Point, F64) {
  seen = lens.see(part.from) else panic("it's in front")
  (seen.pixel, part.width * seen.scale / 2.0)
}

// Counts the eyes that are painted, and expects each to lie within the face.
fn eyes_on_face(figure: Figure, lens: Lens) -> Int {
  parts = figure.seen_through(lens)
  face = parts.first_where(part => part.color == skin and part.from == part.to)
    else panic("everyone has one")
  (middle, radius) = disc(lens, face)
  eyes = parts.filter(part => part.color == "#33302a")
  for eye in eyes {
    (pupil, size) = disc(lens, eye)
    expect (pupil - middle).length() + size <= radius
  }

  // Nothing, such as hair, is painted between the face and the eyes.
  next = (parts.find(face) else panic("it was found there")) + 1
  expect parts[next..next + eyes.size] == eyes[..]

  eyes.size
}

// This looks down the park from four meters behind the start.
fn wide_lens(pitch: F64) -> Lens {
  target = on_ground(:green, vec2(0.0, 0.0), above: 0.9)
  Lens(Camera { target, heading: 0.0, pitch, distance: 4.0 }, vec2(1280.0, 720.0))
}

test "Grandma's eyes stay on her face when she's side on, at the edge of the picture" {
  _ = eyes_on_face(
    person(look_of(:grandma), at_ease, :green, vec2(-2.8, 0.0), -1.8),
    wide_lens(0.28),
  )
}

test "everyone's eyes stay on their face, wherever they stand and whichever way they turn" {
  look = each(Relative.all.map(look_of) + [parent, child])
  lens = wide_lens(each(0.28, 1.0))
  for x in -6..=6 {
    for degrees in 0..360 by 15 {
      for pose in [at_ease, holding] {
        _ = eyes_on_face(
          person(look, pose, :green, vec2(F64(x), 0.0), F64(degrees).to_radians()),
          lens,
        )
      }
    }
  }
}

test "someone who faces the camera shows both eyes, and someone with their back to it shows none" {
  (lens, x) = (wide_lens(0.28), F64(each(-6..7)))
  away = x.atan2(4.0)
  expect eyes_on_face(person(parent, at_ease, :green, vec2(x, 0.0), away + pi), lens) == 2
  expect eyes_on_face(person(parent, at_ease, :green, vec2(x, 0.0), away), lens) == 0
}
