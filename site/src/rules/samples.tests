// The goals, pushes and afternoons that the tests share.
import ./afternoon { Afternoon }
import ./goal { Goal, Relative, Side }
import ./park { Park }
import ./push { Push, opening_push }
import ./saves { Saved }

// The goal that every afternoon begins with.
pub const grandma: Goal = Goal { relative: :grandma, side: :left }

// She topples within a few meters.
pub const feeble: Push = Push { speed: 6.0 }

// This goes straight at that goal, too fast for Grandma to hold, and on into her hedge.
pub const dash_at_grandma: Push = Push { heading: -12.0, speed: 20.0 }

// On the Green, Grandma catches this once she has crossed to the right.
pub const to_the_right: Push = Push { heading: 22.0, speed: 14.0 }

// The opening push, and then one that goes past Grandma, on the right, and into the hedge.
pub const catch_then_hedge: List<Push> = [opening_push, Push { heading: 22.0, speed: 20.0 }]

// Spreads three bytes over all that the controls allow.
pub fn any_push(heading: u8, speed: u8, lean: u8) -> Push {
  Push {
    heading: F64(heading) * 80.0 / 255.0 - 40.0,
    speed: F64(speed) * 14.0 / 255.0 + 6.0,
    lean: F64(lean) * 12.0 / 255.0 - 6.0,
  }
}

pub fn catching(goal: Goal, park: Park = :green) -> Push {
  match park {
    :green => catching_on_green(goal.relative, goal.side)
    :hillside => catching_on_hillside(goal.relative, goal.side)
    :valley => catching_in_valley(goal.relative, goal.side)
  }
}

table catching_on_green(relative: Relative, side: Side) -> Push {
  :grandma | :left  => Push { heading: -12.0, speed: 13.0 }
  :grandma | :right => Push { heading: 22.0, speed: 14.0 }
  :grandpa | :left  => Push { heading: -7.0, speed: 14.0 }
  :grandpa | :right => Push { heading: 20.0, speed: 15.0 }
  :aunt    | :left  => Push { heading: -26.0, speed: 20.0, lean: 2.0 }
  :aunt    | :right => Push { heading: 16.0, speed: 13.0, lean: -1.0 }
  :cousin  | :left  => Push { heading: -15.0, speed: 15.0, lean: 1.0 }
  :cousin  | :right => Push { heading: 25.0, speed: 20.0, lean: -2.0 }
  :uncle   | :left  => Push { heading: -2.0, speed: 18.0, lean: -2.0 }
  :uncle   | :right => Push { heading: 6.0, speed: 12.0 }
  :sister  | :left  => Push { heading: -5.0, speed: 17.0, lean: -1.0 }
  :sister  | :right => Push { heading: -5.0, speed: 15.0, lean: 2.0 }
}

table catching_on_hillside(relative: Relative, side: Side) -> Push {
  :grandma | :left  => Push { heading: -13.0, speed: 13.0 }
  :grandma | :right => Push { heading: 21.0, speed: 11.0 }
  :grandpa | :left  => Push { heading: -17.0, speed: 11.0, lean: 1.0 }
  :grandpa | :right => Push { heading: 16.0, speed: 11.0 }
  :aunt    | :left  => Push { heading: -26.0, speed: 13.0 }
  :aunt    | :right => Push { heading: -5.0, speed: 11.0, lean: 1.0 }
  :cousin  | :left  => Push { heading: -21.0, speed: 15.0 }
  :cousin  | :right => Push { heading: -7.0, speed: 11.0 }
  :uncle   | :left  => Push { heading: -29.0, speed: 19.0 }
  :uncle   | :right => Push { heading: -15.0, speed: 13.0, lean: 1.0 }
  :sister  | :left  => Push { heading: -34.0, speed: 19.0 }
  :sister  | :right => Push { heading: -14.0, speed: 13.0 }
}

table catching_in_valley(relative: Relative, side: Side) -> Push {
  :grandma | :left  => Push { heading: -12.0, speed: 17.0 }
  :grandma | :right => Push { heading: 23.0, speed: 17.0 }
  :grandpa | :left  => Push { heading: -8.0, speed: 13.0 }
  :grandpa | :right => Push { heading: 22.0, speed: 19.0 }
  :aunt    | :left  => Push { heading: -36.0, speed: 13.0, lean: 1.0 }
  :aunt    | :right => Push { heading: 19.0, speed: 13.0 }
  :cousin  | :left  => Push { heading: -37.0, speed: 15.0 }
  :cousin  | :right => Push { heading: 22.0, speed: 19.0, lean: 1.0 }
  :uncle   | :left  => Push { heading: 6.0, speed: 17.0, lean: -3.0 }
  :uncle   | :right => Push { heading: -11.0, speed: 13.0, lean: 3.0 }
  :sister  | :left  => Push { heading: 21.0, speed: 19.0 }
  :sister  | :right => Push { heading: -26.0, speed: 19.0 }
}

// Plays a ride on the Green for each letter, where c is caught and t is toppled.
pub fn played(letters: Str) -> Afternoon {
  var afternoon = Afternoon(:green)
  for letter in letters.chars {
    _ = afternoon.let_go(if letter == 'c' { catching(afternoon.goal()) } else { feeble })
  }

  afternoon
}

// After these pushes, she's caught every time until she has learned.
pub fn learned(park: Park, start: [Push] = []) -> Afternoon {
  var afternoon = Afternoon(park)
  for push in start { _ = afternoon.let_go(push) }
  while afternoon.rides_to_learn() is none {
    _ = afternoon.let_go(catching(afternoon.goal(), park: park))
  }

  afternoon
}

// An afternoon of this many rides, all of them catches.
pub fn after_catches(park: Park, count: Int) -> Afternoon {
  var afternoon = Afternoon(park)
  for _ in 0..count {
    expect afternoon.let_go(catching(afternoon.goal(), park: park)).outcome == :caught
  }

  afternoon
}

pub fn all_but_last(afternoon: Afternoon) -> Afternoon {
  Saved { rides: afternoon.rides[..afternoon.rides.size - 1] }.ridden_again(afternoon)
}

// What an older tab saves over this when it takes one more ride. It reads only the pushes, so it
// rides them all at 14 km/h, and names no edition.
pub fn after_older_ride(saved: Saved, park: Park, push: Push) -> Saved {
  var afternoon = Afternoon(park)
  for one in saved.rides.map(ride => ride.push) + [push] {
    _ = afternoon.let_go(one, edition: :original)
  }

  Saved(afternoon)
}

// This is as the page's first version saved it. It has every goal, every ending and every patch of
// sand or long grass, and she learns on its last ride, the 18th.
pub const saved_afternoon: Str = embed "saved_afternoon.json"

// This is an afternoon on the Hillside, saved when nobody could hold more than 14 km/h. Ride 5 was
// too fast for Aunt Rosa and ride 9 for Uncle Ben, though both were under 18. It ends with one safe
// ride to Ben, who has crossed to the right.
pub const saved_hillside: Str = embed "saved_hillside.json"
