test "each surface is where the plan puts it" {
  expect Park.green.surface_at(vec2(0.0, 0.0)) == :path
  expect Park.green.surface_at(vec2(1.2, 0.0)) == :lawn
  expect Park.green.surface_at(vec2(12.4, 40.0)) == :sand
    and Park.green.surface_at(vec2(12.6, 40.0)) == :lawn
  expect Park.green.surface_at(vec2(-7.5, 26.0)) == :long_grass
  expect Park.green.surface_at(vec2(27.0, 42.0)) == :lawn
    and Park.green.surface_at(vec2(29.0, 42.0)) == :long_grass
}

test "the park falls by two banks, with level ground between them" {
  expect Park.green.height_at(vec2(0.0, 0.0)) == 0.0
  expect Park.green.height_at(vec2(0.0, 50.0)).is_near(-1.2, 1e-9)
  expect Park.green.height_at(vec2(0.0, 90.0)).is_near(-2.1, 1e-9)
  expect Park.green.slope_at(vec2(0.0, 50.0)).length() == 0.0

  // The middle of a bank is half as steep again as its average, which here is 1.2 in 24.
  expect Park.green.slope_at(vec2(0.0, 34.0)).y.is_near(-0.075, 1e-4)
}

test "a slope points to the top of a mound" {
  expect Park.green.slope_at(vec2(-11.0, 16.0)).x < -0.1
  expect Park.green.slope_at(vec2(-21.0, 16.0)).x > 0.1
}

test "the Hillside falls to the right and down the park, and the Valley toward its middle" {
  expect Park.hillside.height_at(vec2(10.0, 30.0)).is_near(-1.0, 1e-9)
  expect (Park.hillside.slope_at(vec2(-16.0, 34.0)) - vec2(-0.025, -0.025)).length() < 1e-9
  expect Park.valley.height_at(vec2(-20.0, 30.0)).is_near(0.3, 1e-9)
  expect (Park.valley.slope_at(vec2(-20.0, 30.0)) - vec2(-0.12, -0.03)).length() < 1e-9
}

test "the new parks have the Green's lawn and path, and no patches but the Valley's sandpits" {
  for x in -120..=120 {
    for y in -60..=400 {
      place = vec2(F64(x), F64(y)) / 4.0
      is_patch = green_patches.any(patch => patch.has(place))
      bare = if is_patch { Surface.lawn } else { Park.green.surface_at(place) }
      is_pit = [-3.0, 5.0].any(middle => (place - vec2(middle, 9.0)).length() <= 2.0)
      expect Park.hillside.surface_at(place) == bare
      expect Park.valley.surface_at(place) == if is_pit { Surface.sand } else { bare }
    }
  }
}
