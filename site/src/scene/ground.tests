test "every arrow points downhill" {
  arrows = slope_arrows(each(Park.all))
  expect arrows.size > 100
  for arrow in arrows { expect arrow[1].z < (arrow[0].z + arrow[2].z) / 2.0 }
}
