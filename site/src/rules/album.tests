import ./samples { all_but_last, catching, dash_at_grandma, feeble, learned }

// These were begun in the order given. The answer is the best one's position.
fn best_of(afternoons: [Afternoon], park: Park = :hillside) -> Int? {
  leaves = List.filled_by(afternoons.size, i => Leaf {
    id: Id { park: afternoons[i].park, begun: i },
    afternoon: afternoons[i],
  })

  expect best(leaves.reversed(), park) == best(leaves, park)
  best(leaves, park)?.begun
}

test "the best is the quickest, then the one with the most catches, then the earliest" {
  (slow, quick) = (learned(:hillside, start: [feeble]), learned(:hillside))
  cushioned = learned(:hillside, start: [dash_at_grandma])
  expect best_of([slow]) == 0
  expect best_of([slow, cushioned]) == 1
  expect best_of([slow, cushioned, quick]) == 2
  expect best_of([slow, cushioned, quick, quick]) == 2
}

test "rides after she learned count neither for an afternoon nor against it" {
  quick = learned(:hillside)
  var longer = learned(:hillside)
  _ = longer.let_go(each(feeble, catching(quick.goal(), park: :hillside)))
  expect best_of([quick, longer]) == 0 and best_of([longer, quick]) == 0
}

test "a park where she hasn't learned has no best" {
  afternoons = [learned(:valley), all_but_last(learned(:hillside))]
  expect best_of(afternoons) is none and best_of([]) is none
  expect best_of(afternoons, park: :valley) == 0
}

test "no best is named while one of the park's afternoons is still to be ridden again" {
  known = Leaf { id: first, afternoon: learned(:green) }
  park = each(Park.all)
  waiting = Leaf { id: Id { park, begun: 1 }, afternoon: none }
  expect (best([known, waiting], :green) is none) == (park == :green)
}
