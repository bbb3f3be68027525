import ../rules/push { Push }
import ../rules/ride { Ride }
import ../rules/samples { grandma }

test "every arrow points downhill" {
  arrows = slope_arrows(each(Park.all))
  expect arrows.size > 100
  for arrow in arrows { expect arrow[1].z < (arrow[0].z + arrow[2].z) / 2.0 }
}

fn tall_tufts(park: Park) -> List<Point> {
  growths(park)
    .filter(growth => growth.height >= 0.4)
    .flat_map(growth => growth.roots)
    .map(root => root.xy())
}

// Each quarter of the ground round her end has a tuft within six meters, unless it's mown.
fn expect_tufts_round(ride: Ride, tufts: [Point]) {
  end = ride.end().place
  if is_on_lawn(end) { return }
  near = tufts.map(tuft => tuft - end).filter(offset => offset.length() <= 6.0)
  for corner in [vec2(1.0, 1.0), vec2(1.0, -1.0), vec2(-1.0, 1.0), vec2(-1.0, -1.0)] {
    expect is_on_lawn(end + corner * 4.0)
      or near.any(offset => offset.x * corner.x > 0.0 and offset.y * corner.y > 0.0)
  }
}

test "there are tufts all round her at the end of the longest rides" {
  (park, push, meters) = each(
    (Park.green, Push { speed: 20.0 }, "106.5"),
    (Park.hillside, Push { speed: 20.0 }, "115.7"),
    (Park.valley, Push { speed: 20.0 }, "117.8"),
  )

  ride = Ride(park, push, grandma)
  expect ride.outcome == :toppled and ride.meters().to_fixed(1) == meters
  expect_tufts_round(ride, tall_tufts(park))
}

test "wherever the hardest pushes end beyond the lawn, there are tufts all round her" {
  park = each(Park.all)
  tufts = tall_tufts(park)
  for heading in -40..=40 by 2 {
    for lean in -6..=6 by 2 {
      push = Push { heading: F64(heading), speed: 20.0, lean: F64(lean) }
      expect_tufts_round(Ride(park, push, grandma), tufts)
    }
  }
}
