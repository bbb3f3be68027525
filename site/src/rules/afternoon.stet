// The record of an afternoon. Only its park and its rides are kept. Where the goal stands and how
// the family is doing are both read from them, so they can't disagree.
import json { Json }
import ./goal { Edition, Goal, Outcome, Relative, latest_edition }
import ./park { Park }
import ./push { Push }
import ./ride { Ride }

// A ride that was saved before there were editions names none.
pub data Entry {
  push: Push,
  goal: Goal,
  outcome: Outcome,
  meters: F64,
  edition: Edition = :original,
}

pub fn Entry.replay(self, park: Park) -> Ride {
  claim result.edition == @edition

  Ride(park, @push, @goal, edition: @edition)
}

// Whether two rides were let go alike: with the same push, and under the same rules.
pub spec fn start_alike(one: Entry, other: Entry) -> Bool {
  identical(one.push, other.push) and one.edition == other.edition
}

pub type Afternoon { pub readonly park: Park, pub readonly rides: List<Entry> }
  // Each ride aimed for the goal that those before it had earned.
  claim every i in 0..@rides.size { @rides[i].goal == goal_after(@rides[..i]) }
  // Each one's replay in this park ends as it's recorded, and goes as far.
  claim every entry in @rides {
    entry.outcome == entry.replay(@park).outcome
      and identical(entry.meters, entry.replay(@park).meters())
  }
  // No method takes a ride back or changes it, including one that's added later.
  claim every method {
    (old @rides).size <= @rides.size and identical(@rides[..(old @rides).size], (old @rides)[..])
  }
  // It never changes parks.
  claim every method { @park == old @park }

// An afternoon's rides as they're saved. They may have been edited since, or ridden in a park that
// has changed.
pub data Saved { rides: List<Entry> }

pub Entry is Json { omits_defaults = true }
pub Saved is Json { is_saved = true }

pub fn Afternoon.saved(self) -> Saved {
  claim identical(result.rides, @rides)

  Saved { rides: @rides }
}

// How each ride was let go. A page from before there were editions leaves them out when it saves an
// afternoon, so these are kept as well, where it doesn't look.
pub data Starts { rides: List<Start> }
pub data Start { push: Push, edition: Edition }

pub Start is Json
pub Starts is Json { is_saved = true }

pub fn Saved.starts(self) -> Starts {
  Starts { rides: @rides.map(ride => Start { push: ride.push, edition: ride.edition }) }
}

// Gives a ride that names no edition the one that was noted for it, as far as the pushes agree.
pub fn Saved.with_editions(self, noted: Starts) -> Saved {
  claim result.rides.size == @rides.size
  claim every i in 0..@rides.size {
    spec is_noted = i < noted.rides.size
      and every j in 0..=i { identical(@rides[j].push, noted.rides[j].push) }

    identical(result.rides[i].push, @rides[i].push)
      and result.rides[i].edition
        == if is_noted and @rides[i].edition == :original {
          noted.rides[i].edition
        } else {
          @rides[i].edition
        }
  }

  var rides = @rides
  for i in 0..min(rides.size, noted.rides.size) {
    if not rides[i].push.is_exactly(noted.rides[i].push) { break }
    if rides[i].edition == :original { rides[i].edition = noted.rides[i].edition }
  }

  Saved { rides }
}

// Only the saved pushes and their editions are believed, and the rest is found by riding them
// again. That takes time, so this goes on from what's already `known` of the afternoon, if it began
// the same way.
pub fn Saved.ridden_again(self, take known: Afternoon) -> Afternoon {
  spec park = (old known).park
  claim result.park == park

  // No push is lost, added, changed or put under other rules.
  claim result.rides.size == @rides.size
  claim every i in 0..@rides.size { start_alike(result.rides[i], @rides[i]) }

  var afternoon = if @goes_on_from(known.saved()) { known } else { Afternoon(known.park) }
  for i in afternoon.rides.size..@rides.size {
    // The prover can find these by itself, but it takes much longer.
    invariant afternoon.park == park and afternoon.rides.size == i
    invariant every done in 0..i { start_alike(afternoon.rides[done], @rides[done]) }

    _ = afternoon.let_go(@rides[i].push, edition: @rides[i].edition)
  }

  afternoon
}

// Whether this begins with all of the other's pushes, each under the same edition.
pub fn Saved.goes_on_from(self, other: Saved) -> Bool {
  claim result
    == (other.rides.size <= @rides.size
      and every i in 0..other.rides.size { start_alike(other.rides[i], @rides[i]) })

  if other.rides.size > @rides.size { return false }
  for i, entry in other.rides {
    if not entry.push.is_exactly(@rides[i].push) or entry.edition != @rides[i].edition {
      return false
    }
  }

  true
}

// In an unchanged park, a saved afternoon comes back just as it was, whatever was known before.
pub proof fn comes_back_unchanged(afternoon: Afternoon, known: Afternoon) {
  require known.park == afternoon.park

  spec found = afternoon.saved().ridden_again(known)
  claim identical(found.rides, afternoon.rides)

  pushes_decide(found, afternoon, afternoon.rides.size)
}

// An older tab saves the same pushes again with no editions, and adds its own. Every earlier ride
// still comes back just as it was, and the added ones have the old limits.
pub proof fn outlasts_older_tab(afternoon: Afternoon, rewritten: Saved, known: Afternoon) {
  spec count = afternoon.rides.size

  require known.park == afternoon.park and count <= rewritten.rides.size
  require every i in 0..count { identical(rewritten.rides[i].push, afternoon.rides[i].push) }
  require every ride in rewritten.rides { ride.edition == :original }

  spec found = rewritten.with_editions(afternoon.saved().starts()).ridden_again(known)
  claim found.rides.size == rewritten.rides.size
  claim identical(found.rides[..count], afternoon.rides[..])
  claim every i in count..found.rides.size { start_alike(found.rides[i], rewritten.rides[i]) }

  pushes_decide(found, afternoon, count)
}

// An afternoon follows from its park, its pushes and their editions.
proof fn pushes_decide(one: Afternoon, other: Afternoon, count: Int) {
  require one.park == other.park
  require 0 <= count <= min(one.rides.size, other.rides.size)
  require every i in 0..count { start_alike(one.rides[i], other.rides[i]) }
  claim identical(one.rides[..count], other.rides[..count])

  if count > 0 { pushes_decide(one, other, count - 1) }
}

pub fn Afternoon.new(park: Park) -> Afternoon {
  claim result.park == park
  claim result.rides.is_empty() and result.streak() == 0 and result.rides_to_learn() is none
  claim every other: Relative { result.goal().relative.meters <= other.meters }

  Afternoon { park, rides: [] }
}

// Rides to the present goal, and records how that went. Only a saved ride has an older edition.
pub fn Afternoon.let_go(edit self, push: Push, edition: Edition = latest_edition) -> Ride {
  claim result.park == @park and identical(result.push, push) and result.goal == old @goal()
  claim result.edition == edition

  // The ride is recorded once, under its own outcome, and the earlier ones are left alone.
  spec before = old @rides
  claim @rides.size == before.size + 1 and identical(@rides[..before.size], before[..])
  claim @rides[before.size].outcome == result.outcome
  claim identical(@rides[before.size].push, push) and @rides[before.size].edition == edition
  claim every outcome: Outcome {
    @count(outcome) == (old self).count(outcome) + (if outcome == result.outcome { 1 } else { 0 })
  }

  // The goal moves away only after two safe rides in a row, and never comes nearer.
  spec relative = result.goal.relative
  spec is_second_safe = result.outcome != :toppled
    and before.size >= 1
    and before[before.size - 1].outcome != :toppled
    and before[before.size - 1].goal.relative == relative
  claim @goal().relative.meters >= relative.meters
  claim (@goal().relative.meters > relative.meters) == (is_second_safe and relative != :sister)

  // Nobody is skipped, and after a fall the child gets another try at just the same goal.
  claim Int(@goal().relative) <= Int(relative) + 1
  claim if result.outcome == :toppled { @goal() == result.goal }

  // The goal changes sides after each safe ride, and only then.
  claim (@goal().side != result.goal.side) == (result.outcome != :toppled)

  // The streak tells the truth: the goal moves just when a safe ride comes on top of "1 of 2". That
  // starts it again, as a fall does, and any other safe ride adds one.
  spec moves_on = old @streak() == 1 and result.outcome != :toppled and relative != :sister
  claim (@goal().relative != relative) == moves_on
  claim @streak()
    == if moves_on or result.outcome == :toppled { 0 } else { min(old @streak() + 1, 2) }

  // She learns on the ride that first fills the streak, and never forgets.
  claim @rides_to_learn() == match old @rides_to_learn() {
    some(rides) => some(rides)
    none => if @streak() == 2 { some(@rides.size) } else { none }
  }

  ride = Ride(@park, push, @goal(), edition: edition)
  @rides.push(Entry {
    push,
    goal: ride.goal,
    outcome: ride.outcome,
    meters: ride.meters(),
    edition,
  })

  ride
}

pub fn Afternoon.goal(self) -> Goal { goal_after(@rides) }

pub fn Afternoon.count(self, outcome: Outcome) -> Int {
  @rides.count(ride => ride.outcome == outcome)
}

// Every ride is counted as exactly one of the three.
pub proof fn counts_add_up(afternoon: Afternoon) {
  claim afternoon.count(:caught) + afternoon.count(:cushioned) + afternoon.count(:toppled)
    == afternoon.rides.size
}

// How many of the two safe rides in a row have been made to the present relative. It only gets to
// two at the last of them, where there's nobody farther to move on to.
pub fn Afternoon.streak(self) -> Int {
  spec relative = @goal().relative
  claim 0 <= result <= if relative == :sister { 2 } else { 1 }
  claim (result >= 1) == reached(@rides, @rides.size, relative)
  claim (result == 2) == reached_twice(@rides, @rides.size, relative)

  last = @rides.last() else return 0
  if not last.outcome.is_safe or last.goal.relative != @goal().relative { return 0 }
  if ends_with_safe_pair(@rides) { 2 } else { 1 }
}

// How many rides it took to reach the last relative twice in a row, if that's been done.
pub fn Afternoon.rides_to_learn(self) -> Int? {
  claim if result is some(number) { reached_twice(@rides, number, :sister) }
  claim every number in 1..=@rides.size {
    if reached_twice(@rides, number, :sister) { result is some(first) and first <= number }
  }

  for i, ride in @rides {
    if ride.goal.relative == :sister and ends_with_safe_pair(@rides[..i + 1]) { return i + 1 }
  }

  none
}

// Nothing is given for free. Each goal behind her took two safe rides of its own, besides those in
// her streak, and learning took twelve.
pub proof fn progress_is_earned(afternoon: Afternoon) {
  spec safe = afternoon.count(:caught) + afternoon.count(:cushioned)
  claim safe >= 2 * Int(afternoon.goal().relative) + afternoon.streak()
  claim if afternoon.rides_to_learn() is not none {
    safe >= 12 and afternoon.goal().relative == :sister
  }

  decreases afternoon.rides.size

  if afternoon.rides.size > 0 {
    progress_is_earned(Afternoon {
      ..afternoon,
      rides: afternoon.rides[..afternoon.rides.size - 1],
    })
  }
}

// Says whether there's a ride with this number, and it was a safe one to this relative. The first
// is 1.
spec fn reached(rides: [Entry], number: Int, relative: Relative) -> Bool {
  1 <= number <= rides.size
    and rides[number - 1].outcome != :toppled
    and rides[number - 1].goal.relative == relative
}

spec fn reached_twice(rides: [Entry], number: Int, relative: Relative) -> Bool {
  reached(rides, number - 1, relative) and reached(rides, number, relative)
}

// The same push always makes the same ride. So the goal changes sides after each safe one, and the
// second of a pair has to be found afresh.
fn goal_after(rides: [Entry]) -> Goal {
  last = rides.last() else return Goal { relative: :grandma, side: :left }
  if not last.outcome.is_safe { return last.goal }
  Goal {
    relative: if ends_with_safe_pair(rides) {
      farther(last.goal.relative)
    } else {
      last.goal.relative
    },
    side: if last.goal.side == :left { :right } else { :left },
  }
}

fn ends_with_safe_pair(rides: [Entry]) -> Bool {
  if rides.size < 2 { return false }
  (first, second) = (rides[rides.size - 2], rides[rides.size - 1])
  first.outcome.is_safe and second.outcome.is_safe and first.goal.relative == second.goal.relative
}

table farther(relative: Relative) -> Relative {
  :grandma          => :grandpa
  :grandpa          => :aunt
  :aunt             => :cousin
  :cousin           => :uncle
  :uncle or :sister => :sister
}
