import math
import ../rules/park { is_on_lawn }
import ../rules/push { Push }
import ../rules/ride { Ride }
import ../rules/samples { grandma }

fn tall_tufts(park: Park) -> List<Point> {
  growths(park)
    .filter(growth => growth.height >= 0.4)
    .flat_map(growth => growth.roots)
    .map(root => root.xy())
}

// Each quarter of the ground round her end has a tuft within six meters, unless it's mown.
fn expect_tufts_round(ride: Ride, tufts: [Point]) {
  end = ride.end().place
  if is_on_lawn(end) { return }
  near = tufts.map(tuft => tuft - end).filter(offset => offset.length() <= 6.0)
  for corner in [vec2(1.0, 1.0), vec2(1.0, -1.0), vec2(-1.0, 1.0), vec2(-1.0, -1.0)] {
    expect is_on_lawn(end + corner * 4.0)
      or near.any(offset => offset.x * corner.x > 0.0 and offset.y * corner.y > 0.0)
  }
}

test "there are tufts all round her at the end of the longest rides" {
  (park, push, meters) = each(
    (Park.green, Push { speed: 20.0 }, "106.5"),
    (Park.hillside, Push { speed: 20.0 }, "115.7"),
    (Park.valley, Push { speed: 20.0 }, "117.8"),
  )

  ride = Ride(park, push, grandma)
  expect ride.outcome == :toppled and ride.meters().to_fixed(1) == meters
  expect_tufts_round(ride, tall_tufts(park))
}

test "wherever the hardest pushes end beyond the lawn, there are tufts all round her" {
  park = each(Park.all)
  tufts = tall_tufts(park)
  for heading in -40..=40 by 2 {
    for lean in -6..=6 by 2 {
      push = Push { heading: F64(heading), speed: 20.0, lean: F64(lean) }
      expect_tufts_round(Ride(park, push, grandma), tufts)
    }
  }
}

// Each kind has its count, and a sum that changes if any one of them moves.
test "every tuft and flower is where it has always been" {
  (park, tallies) = each(
    (Park.green, "5986 501040.12, 1903 186657.33, 1850 183220.74, 1018 87867.62, 390 33176.40"),
    (Park.hillside, "6113 509298.70, 2420 293687.69, 2402 296121.74, 1043 90616.42, 421 34872.55"),
    (Park.valley, "6081 508691.00, 1489 176425.73, 1458 178563.00, 1037 90757.92, 405 32454.58"),
  )

  found = growths(park).map(growth => {
    sum = math.sum_of(growth.roots, root => root.x + 2.0 * root.y)
    "{growth.roots.size} {sum.to_fixed(2)}"
  })

  expect found.join(", ") == tallies
}
