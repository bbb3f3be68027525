import ./plants { trees }

// The Valley's contours bend, so a tile's corner is checked, and not its middle.
test "each mown band lies between two contours, and together they cover the lawn once" {
  park = each(Park.hillside, Park.valley)
  all = lawn(park)
  var covered = 0.0
  for band in all[2..] {
    inner = band.polygons.flat_map(tile => tile).filter(spot => is_well_inside(spot.xy()))
    heights = inner.map(spot => park.height_at(spot.xy()))
    expect heights.all(height => (height - heights[0]).abs() < fall + 1e-9)
    for tile in band.polygons { covered += area(tile) }
  }

  expect covered.is_near(math.sum_of(all[1].polygons, tile => area(tile)), 1e-6)

  // A box of this shape has 0.927 of the area of a square one.
  expect (covered / (56.0 * 108.0)).is_near(0.927, 0.01)
}

fn is_well_inside(place: Point) -> Bool {
  park.is_on_lawn(lawn_center + (place - lawn_center) * 1.001)
}

fn area(tile: [Spot]) -> F64 {
  (tile[2].x - tile[0].x) * (tile[1].y - tile[0].y + tile[2].y - tile[3].y) / 2.0
}

test "every tree has painted ground under it" {
  park = each(Park.hillside, Park.valley)
  meadow = lawn(park)[0].polygons
  for tree in trees(park) {
    (x, y) = (tree.base.x, tree.base.y)
    tile = meadow.first_where(one => one[0].x <= x <= one[2].x) else panic("it's off to the side")
    share = (x - tile[0].x) / (tile[2].x - tile[0].x)
    expect tile[0].mix(tile[3], share).y < y < tile[1].mix(tile[2], share).y
  }
}
