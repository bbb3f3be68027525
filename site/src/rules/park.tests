test "each surface is where the plan puts it" {
  expect surface_at(vec2(0.0, 0.0)) == :path
  expect surface_at(vec2(1.2, 0.0)) == :lawn
  expect surface_at(vec2(12.4, 40.0)) == :sand and surface_at(vec2(12.6, 40.0)) == :lawn
  expect surface_at(vec2(-7.5, 26.0)) == :long_grass
  expect surface_at(vec2(27.0, 42.0)) == :lawn and surface_at(vec2(29.0, 42.0)) == :long_grass
}

test "the park falls by two banks, with level ground between them" {
  expect height_at(vec2(0.0, 0.0)) == 0.0
  expect height_at(vec2(0.0, 50.0)).is_near(-1.2, 1e-9)
  expect height_at(vec2(0.0, 90.0)).is_near(-2.1, 1e-9)
  expect slope_at(vec2(0.0, 50.0)).length() == 0.0

  // The middle of a bank is half as steep again as its average, which here is 1.2 in 24.
  expect slope_at(vec2(0.0, 34.0)).y.is_near(-0.075, 1e-4)
}

test "a slope points to the top of a mound" {
  expect slope_at(vec2(-11.0, 16.0)).x < -0.1
  expect slope_at(vec2(-21.0, 16.0)).x > 0.1
}
