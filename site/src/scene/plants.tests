import ../rules/push { Push }
import ../rules/ride { Ride }
import ../rules/samples { grandma }

test "the hardest pushes keep well clear of every tree" {
  park = each(Park.all)
  trunks = trees(park).map(tree => tree.base.xy())
  for heading in -40..=40 by 4 {
    for lean in -6..=6 by 2 {
      push = Push { heading: F64(heading), speed: 20.0, lean: F64(lean) }
      ride = Ride(park, push, Goal { relative: :sister, side: :left })
      for place in ride.moments.chunks(25).map(stretch => stretch[stretch.size - 1].place) {
        expect trunks.all(base => (base - place).length() > 2.0)
      }
    }
  }
}

test "the longest rides that a search found keep clear of the trees too" {
  (park, push) = each(
    (Park.hillside, Push { heading: 9.0, speed: 20.0, lean: -1.5 }),
    (Park.valley, Push { heading: 6.0, speed: 20.0 }),
  )

  end = Ride(park, push, grandma).end().place
  expect end.y > 110.0 and trees(park).all(tree => (tree.base.xy() - end).length() > 2.0)
}

// The sum changes if any one of them moves.
test "every tree is where it has always been" {
  (park, sum) = each((Park.green, "5911.96"), (Park.hillside, "5927.36"), (Park.valley, "5866.61"))
  expect math.sum_of(trees(park), tree => tree.base.x + 2.0 * tree.base.y).to_fixed(2) == sum
}
