// How afternoons are told apart and put in order, and which is each park's best.
import ./afternoon { Afternoon }
import ./park { Park }

// An afternoon is known by its park and by when it was begun, which is in milliseconds since 1970.
pub data Id { park: Park, begun: Int }

// A first visit's afternoon, which is also the one that was saved before there were parks.
pub const first: Id = Id { park: :green, begun: 0 }

// It comes after all the others, even if the clock has been put back.
pub fn Id.after(others: [Id], park: Park, now: Int) -> Id {
  claim result.park == park and every other in others { other.begun < result.begun }

  var begun = now
  for other in others { begun = max(begun, other.begun + 1) }
  Id { park, begun }
}

pub fn latest_first(ids: [Id]) -> List<Id> {
  claim is_permutation(result, ids)
  claim every i in 1..result.size { result[i - 1].begun >= result[i].begun }

  ids.sorted_by(id => (-id.begun, Int(id.park)))
}

// One afternoon's place in the Album. `afternoon` is none until its pushes have been ridden again.
pub data Leaf { id: Id, afternoon: Afternoon? }

// This is none if she hasn't learned in this park, or if one of its afternoons is still to be
// ridden.
pub fn best(leaves: [Leaf], park: Park) -> Id? {
  spec is_settled = every leaf in leaves { leaf.id.park != park or leaf.afternoon is not none }
  claim (result is not none) == (is_settled and any leaf in leaves { has_learned_in(leaf, park) })
  claim if result is some(id) {
    any winner in leaves {
      winner.id == id
        and has_learned_in(winner, park)
        and every other in leaves { other.id.park != park or not beats(other, winner) }
    }
  }

  var leader: Int? = none
  for at, leaf in leaves {
    invariant every i in 0..at { leaves[i].id.park != park or leaves[i].afternoon is not none }
    invariant match leader {
      none => every i in 0..at { not has_learned_in(leaves[i], park) }
      some(ahead) => 0 <= ahead < at and has_learned_in(leaves[ahead], park) and every i in 0..at {
        leaves[i].id.park != park or not beats(leaves[i], leaves[ahead])
      }
    }

    if leaf.id.park != park { continue }
    if leaf.afternoon is none { return none }
    rank = leaf.rank() else continue
    if leader is some(ahead) and leaves[ahead].rank() is some(lowest) and lowest <= rank {
      continue
    }

    leader = at
  }

  leaves[try leader].id
}

// The lowest is the best. An afternoon has none until she has learned.
fn Leaf.rank(self) -> (Int, Int, Int)? {
  afternoon = try @afternoon
  rides = try afternoon.rides_to_learn()
  (rides, -afternoon.rides[..rides].count(ride => ride.outcome == :caught), @id.begun)
}

spec fn has_learned_in(leaf: Leaf, park: Park) -> Bool {
  leaf.id.park == park
    and leaf.afternoon is some(afternoon)
    and afternoon.rides_to_learn() is not none
}

// She learned in fewer rides, or else with more catches among them, or else began earlier.
spec fn beats(one: Leaf, other: Leaf) -> Bool {
  ours = one.afternoon else return false
  rides = ours.rides_to_learn() else return false
  theirs = other.afternoon else return true
  their_rides = theirs.rides_to_learn() else return true
  catches = ours.rides[..rides].count(ride => ride.outcome == :caught)
  their_catches = theirs.rides[..their_rides].count(ride => ride.outcome == :caught)
  if rides != their_rides { return rides < their_rides }
  if catches != their_catches { return catches > their_catches }
  one.id.begun < other.id.begun
}
