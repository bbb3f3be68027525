// The record of an afternoon. Only its park and its rides are kept. Where the goal stands and how
// the family is doing are both read from them, so they can't disagree. saves.stet saves it.
import json { Json }
import ./goal { Edition, Goal, Outcome, Relative, latest_edition }
import ./park { Park }
import ./push { Push }
import ./ride { Ride }

// A ride that was saved before there were editions names none.
pub data Entry {
  push: Push,
  goal: Goal,
  outcome: Outcome,
  meters: F64,
  edition: Edition = :original,
}

pub Entry is Json { omits_defaults = true }

pub fn Entry.replay(self, park: Park) -> Ride {
  claim result.edition == @edition

  Ride(park, @push, @goal, edition: @edition)
}

pub type Afternoon { pub readonly park: Park, pub readonly rides: List<Entry> }
  // Each ride aimed for the goal that those before it had earned.
  claim every i in 0..@rides.size { @rides[i].goal == goal_after(@rides[..i]) }
  // Each one's replay in this park ends as it's recorded, and goes as far.
  claim every entry in @rides {
    entry.outcome == entry.replay(@park).outcome
      and identical(entry.meters, entry.replay(@park).meters())
  }
  // No method takes a ride back or changes it, including one that's added later.
  claim every method {
    (old @rides).size <= @rides.size and identical(@rides[..(old @rides).size], (old @rides)[..])
  }
  // It never changes parks.
  claim every method { @park == old @park }

pub fn Afternoon.new(park: Park) -> Afternoon {
  claim result.park == park
  claim result.rides.is_empty() and result.streak() == 0 and result.rides_to_learn() is none
  claim every other: Relative { result.goal().relative.meters <= other.meters }

  Afternoon { park, rides: [] }
}

// Rides to the present goal, and records how that went. Only a saved ride has an older edition.
pub fn Afternoon.let_go(edit self, push: Push, edition: Edition = latest_edition) -> Ride {
  claim result.park == @park and identical(result.push, push) and result.goal == old @goal()
  claim result.edition == edition

  // The ride is recorded once, under its own outcome, and the earlier ones are left alone.
  spec before = old @rides
  claim @rides.size == before.size + 1 and identical(@rides[..before.size], before[..])
  claim @rides[before.size].outcome == result.outcome
  claim identical(@rides[before.size].push, push) and @rides[before.size].edition == edition
  claim every outcome: Outcome {
    @count(outcome) == (old self).count(outcome) + (if outcome == result.outcome { 1 } else { 0 })
  }

  // The goal moves away only after two safe rides in a row, and never comes nearer.
  spec relative = result.goal.relative
  spec is_second_safe = result.outcome != :toppled
    and before.size >= 1
    and before[before.size - 1].outcome != :toppled
    and before[before.size - 1].goal.relative == relative
  claim @goal().relative.meters >= relative.meters
  claim (@goal().relative.meters > relative.meters) == (is_second_safe and relative != :sister)

  // Nobody is skipped, and after a fall the child gets another try at just the same goal.
  claim Int(@goal().relative) <= Int(relative) + 1
  claim if result.outcome == :toppled { @goal() == result.goal }

  // The goal changes sides after each safe ride, and only then.
  claim (@goal().side != result.goal.side) == (result.outcome != :toppled)

  // The streak tells the truth: the goal moves just when a safe ride comes on top of "1 of 2". That
  // starts it again, as a fall does, and any other safe ride adds one.
  spec moves_on = old @streak() == 1 and result.outcome != :toppled and relative != :sister
  claim (@goal().relative != relative) == moves_on
  claim @streak()
    == if moves_on or result.outcome == :toppled { 0 } else { min(old @streak() + 1, 2) }

  // She learns on the ride that first fills the streak, and never forgets.
  claim @rides_to_learn() == match old @rides_to_learn() {
    some(rides) => some(rides)
    none => if @streak() == 2 { some(@rides.size) } else { none }
  }

  ride = Ride(@park, push, @goal(), edition: edition)
  @rides.push(Entry {
    push,
    goal: ride.goal,
    outcome: ride.outcome,
    meters: ride.meters(),
    edition,
  })

  ride
}

pub fn Afternoon.goal(self) -> Goal { goal_after(@rides) }

// The goal moves farther away only after two safe rides in a row. The same push always makes the
// same ride, so it also changes sides after each safe one, and the second has to be found afresh.
fn goal_after(rides: [Entry]) -> Goal {
  last = rides.last() else return Goal { relative: :grandma, side: :left }
  if not last.outcome.is_safe { return last.goal }
  Goal {
    relative: if ends_with_safe_pair(rides) {
      farther(last.goal.relative)
    } else {
      last.goal.relative
    },
    side: if last.goal.side == :left { :right } else { :left },
  }
}

fn ends_with_safe_pair(rides: [Entry]) -> Bool {
  if rides.size < 2 { return false }
  (first, second) = (rides[rides.size - 2], rides[rides.size - 1])
  first.outcome.is_safe and second.outcome.is_safe and first.goal.relative == second.goal.relative
}

table farther(relative: Relative) -> Relative {
  :grandma          => :grandpa
  :grandpa          => :aunt
  :aunt             => :cousin
  :cousin           => :uncle
  :uncle or :sister => :sister
}

pub fn Afternoon.count(self, outcome: Outcome) -> Int {
  @rides.count(ride => ride.outcome == outcome)
}

// Every ride is counted as exactly one of the three.
pub proof fn counts_add_up(afternoon: Afternoon) {
  claim afternoon.count(:caught) + afternoon.count(:cushioned) + afternoon.count(:toppled)
    == afternoon.rides.size
}

// How many of the two safe rides in a row have been made to the present relative. It only gets to
// two at the last of them, where there's nobody farther to move on to.
pub fn Afternoon.streak(self) -> Int {
  spec relative = @goal().relative
  claim 0 <= result <= if relative == :sister { 2 } else { 1 }
  claim (result >= 1) == reached(@rides, @rides.size, relative)
  claim (result == 2) == reached_twice(@rides, @rides.size, relative)

  last = @rides.last() else return 0
  if not last.outcome.is_safe or last.goal.relative != @goal().relative { return 0 }
  if ends_with_safe_pair(@rides) { 2 } else { 1 }
}

// How many rides it took to reach the last relative twice in a row, if that's been done.
pub fn Afternoon.rides_to_learn(self) -> Int? {
  claim if result is some(number) { reached_twice(@rides, number, :sister) }
  claim every number in 1..=@rides.size {
    if reached_twice(@rides, number, :sister) { result is some(first) and first <= number }
  }

  for i, ride in @rides {
    if ride.goal.relative == :sister and ends_with_safe_pair(@rides[..i + 1]) { return i + 1 }
  }

  none
}

// Nothing is given for free. Each goal behind her took two safe rides of its own, besides those in
// her streak, and learning took twelve.
pub proof fn progress_is_earned(afternoon: Afternoon) {
  spec safe = afternoon.count(:caught) + afternoon.count(:cushioned)
  claim safe >= 2 * Int(afternoon.goal().relative) + afternoon.streak()
  claim if afternoon.rides_to_learn() is not none {
    safe >= 12 and afternoon.goal().relative == :sister
  }

  decreases afternoon.rides.size

  if afternoon.rides.size > 0 {
    progress_is_earned(Afternoon {
      ..afternoon,
      rides: afternoon.rides[..afternoon.rides.size - 1],
    })
  }
}

// Says whether there's a ride with this number, and it was a safe one to this relative. The first
// is 1.
spec fn reached(rides: [Entry], number: Int, relative: Relative) -> Bool {
  1 <= number <= rides.size
    and rides[number - 1].outcome != :toppled
    and rides[number - 1].goal.relative == relative
}

spec fn reached_twice(rides: [Entry], number: Int, relative: Relative) -> Bool {
  reached(rides, number - 1, relative) and reached(rides, number, relative)
}
