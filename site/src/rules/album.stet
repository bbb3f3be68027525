// How afternoons are told apart, and put in order.
import ./afternoon { Afternoon }
import ./park { Park }

// An afternoon is known by its park and by when it was begun, which is in milliseconds since 1970.
pub data Id { park: Park, begun: Int }

// A first visit's afternoon, which is also the one that was saved before there were parks.
pub const first: Id = Id { park: :green, begun: 0 }

// It comes after all the others, even if the clock has been put back.
pub fn Id.after(others: [Id], park: Park, now: Int) -> Id {
  claim result.park == park and every other in others { other.begun < result.begun }

  var begun = now
  for other in others { begun = max(begun, other.begun + 1) }
  Id { park, begun }
}

pub fn latest_first(ids: [Id]) -> List<Id> {
  claim is_permutation(result, ids)
  claim every i in 1..result.size { result[i - 1].begun >= result[i].begun }

  ids.sorted_by(id => (-id.begun, Int(id.park)))
}

// One afternoon's place in the Album. `afternoon` is none until its pushes have been ridden again.
pub data Leaf { id: Id, afternoon: Afternoon? }
