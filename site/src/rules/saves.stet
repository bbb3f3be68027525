// An afternoon as it's saved, and how it's brought back by riding its pushes again.
import json { Json }
import ./afternoon { Afternoon, Entry }
import ./goal { Edition }
import ./push { Push }

// An afternoon's rides as they're saved. They may have been edited since, or saved again by an
// older tab, so they needn't keep an Afternoon's rules.
pub data Saved { rides: List<Entry> }

pub Saved is Json { is_saved = true }

pub fn Saved.new(afternoon: Afternoon) -> Saved {
  claim identical(result.rides, afternoon.rides)

  Saved { rides: afternoon.rides }
}

// How each ride was let go. An older tab leaves out the editions when it saves an afternoon, so
// these are kept as well, where it doesn't look.
pub data Starts { rides: List<Start> }
pub data Start { push: Push, edition: Edition }

pub Start is Json
pub Starts is Json { is_saved = true }

pub fn Saved.starts(self) -> Starts {
  Starts { rides: @rides.map(ride => Start { push: ride.push, edition: ride.edition }) }
}

// Gives a ride that names no edition the one that was noted for it, as far as the pushes agree.
pub fn Saved.with_editions(self, noted: Starts) -> Saved {
  claim result.rides.size == @rides.size
  claim every i in 0..@rides.size {
    spec is_noted = i < noted.rides.size
      and every j in 0..=i { identical(@rides[j].push, noted.rides[j].push) }

    identical(result.rides[i].push, @rides[i].push)
      and result.rides[i].edition
        == if is_noted and @rides[i].edition == :original {
          noted.rides[i].edition
        } else {
          @rides[i].edition
        }
  }

  var rides = @rides
  for i in 0..min(rides.size, noted.rides.size) {
    if not rides[i].push.is_exactly(noted.rides[i].push) { break }
    if rides[i].edition == :original { rides[i].edition = noted.rides[i].edition }
  }

  Saved { rides }
}

// Whether two rides were let go alike: with the same push, and under the same rules.
pub spec fn start_alike(one: Entry, other: Entry) -> Bool {
  identical(one.push, other.push) and one.edition == other.edition
}

// Only the saved pushes and their editions are believed, and the rest is found by riding them
// again. That takes time, so this goes on from what's already `known` of the afternoon, if it began
// the same way.
pub fn Saved.ridden_again(self, take known: Afternoon) -> Afternoon {
  spec park = (old known).park
  claim result.park == park

  // No push is lost, added, changed or put under other rules.
  claim result.rides.size == @rides.size
  claim every i in 0..@rides.size { start_alike(result.rides[i], @rides[i]) }

  var afternoon = if @goes_on_from(Saved(known)) { known } else { Afternoon(known.park) }
  for i in afternoon.rides.size..@rides.size {
    // The prover can find these by itself, but it takes much longer.
    invariant afternoon.park == park and afternoon.rides.size == i
    invariant every done in 0..i { start_alike(afternoon.rides[done], @rides[done]) }

    _ = afternoon.let_go(@rides[i].push, edition: @rides[i].edition)
  }

  afternoon
}

// Whether this begins with all of the other's pushes, each under the same edition.
pub fn Saved.goes_on_from(self, other: Saved) -> Bool {
  claim result
    == (other.rides.size <= @rides.size
      and every i in 0..other.rides.size { start_alike(other.rides[i], @rides[i]) })

  if other.rides.size > @rides.size { return false }
  for i, entry in other.rides {
    if not entry.push.is_exactly(@rides[i].push) or entry.edition != @rides[i].edition {
      return false
    }
  }

  true
}

// A saved afternoon comes back just as it was, whatever was known before.
pub proof fn comes_back_unchanged(afternoon: Afternoon, known: Afternoon) {
  require known.park == afternoon.park

  spec found = Saved(afternoon).ridden_again(known)
  claim identical(found.rides, afternoon.rides)

  pushes_decide(found, afternoon, afternoon.rides.size)
}

// An older tab saves the same pushes again with no editions, and adds its own. Every earlier ride
// still comes back just as it was, and the added ones have the old limits.
pub proof fn outlasts_older_tab(afternoon: Afternoon, rewritten: Saved, known: Afternoon) {
  spec count = afternoon.rides.size

  require known.park == afternoon.park and count <= rewritten.rides.size
  require every i in 0..count { identical(rewritten.rides[i].push, afternoon.rides[i].push) }
  require every ride in rewritten.rides { ride.edition == :original }

  spec found = rewritten.with_editions(Saved(afternoon).starts()).ridden_again(known)
  claim found.rides.size == rewritten.rides.size
  claim identical(found.rides[..count], afternoon.rides[..])
  claim every i in count..found.rides.size { start_alike(found.rides[i], rewritten.rides[i]) }

  pushes_decide(found, afternoon, count)
}

// An afternoon follows from its park, its pushes and their editions.
proof fn pushes_decide(one: Afternoon, other: Afternoon, count: Int) {
  require one.park == other.park
  require 0 <= count <= min(one.rides.size, other.rides.size)
  require every i in 0..count { start_alike(one.rides[i], other.rides[i]) }
  claim identical(one.rides[..count], other.rides[..count])

  if count > 0 { pushes_decide(one, other, count - 1) }
}
