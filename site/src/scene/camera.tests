// The eye is two meters over (0, -10), looks level down the park, and has a focal length of 460.
fn level_lens() -> Lens {
  Lens(
    Camera { target: vec3(0.0, 0.0, 2.0), heading: 0.0, pitch: 0.0, distance: 10.0 },
    vec2(600.0, 400.0),
  )
}

test "a spot on the ground to the right is drawn to the right, below the horizon" {
  seen = level_lens().see(vec3(1.0, 0.0, 0.0)) else panic("it's in front")
  expect (seen.pixel - vec2(346.0, 292.0)).length() < 1e-9
  expect level_lens().horizon() == 200.0
}

test "what's behind the camera is cut off" {
  expect level_lens().see(vec3(0.0, -11.0, 0.0)) is none
  pixels = level_lens().outline([vec3(-1.0, 0.0, 0.0), vec3(1.0, 0.0, 0.0), vec3(0.0, -20.0, 0.0)])
  expect pixels.size == 4 and pixels.all(pixel => pixel.y > 200.0)
}

test "the place at a pixel is the one that's drawn there, even down a bank" {
  camera = Camera {
    target: vec3(0.0, 20.0, 0.0),
    heading: 0.2,
    pitch: 0.4,
    distance: 40.0,
    zoom: each(1.0, 0.6),
  }

  (lens, place) = (Lens(camera, vec2(600.0, 400.0)), vec2(-9.0, each(5.0, 50.0, 85.0)))
  park = each(Park.all)
  expect lens.see(on_ground(park, place)) is some(seen)
    and (lens.place_at(park, seen.pixel) - place).length() < 0.2
}
