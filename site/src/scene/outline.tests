import vectors { vec2 }
import ../rules/park { is_on_lawn, lawn_radii }

fn expect_on_edge(place: Point) {
  for (scale, is_inside) in [(0.999, true), (1.001, false)] {
    near = lawn_center + (place - lawn_center) * scale
    expect is_on_lawn(near) == is_inside and encloses(lawn_radii, near) == is_inside
  }
}

test "the outline that's drawn is the edge of the lawn that the bicycle feels" {
  for i in 0..40 { expect_on_edge(place_round(lawn_radii, F64(i) / 40.0)) }
  for i in -10..=10 {
    offset = F64(i) / 10.0
    expect_on_edge(lawn_center + vec2(offset, reach_at(offset)) * lawn_radii)
    expect_on_edge(lawn_center + vec2(-reach_at(offset), offset) * lawn_radii)
  }
}
