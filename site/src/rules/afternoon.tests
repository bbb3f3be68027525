import ./push { opening_push, to_kmh }
import ./samples { after_catches, catching, dash_at_grandma, feeble, played }
import ./saves { Saved }

fn standing(letters: Str) -> Text {
  afternoon = played(letters)
  "{afternoon.goal().relative.name} {afternoon.goal().side.name} {afternoon.streak()}"
}

test "one safe ride moves the goal across, and a second moves it away" {
  expect standing("") == "grandma left 0"
  expect standing("c") == "grandma right 1"
  expect standing("cc") == "grandpa left 0"
}

test "a fall breaks the run, and the goal stays put" {
  expect standing("ct") == "grandma right 0"
  expect standing("ctc") == "grandma left 1"
  expect standing("ccttt") == "grandpa left 0"
}

test "a safe ride isn't counted toward two goals" {
  expect standing("ccc") == "grandpa right 1"
  expect standing("cccc") == "aunt left 0"
}

test "a ride into the hedge is a safe one" {
  var afternoon = Afternoon(:green)
  expect afternoon.let_go(dash_at_grandma).outcome == :cushioned
  expect afternoon.let_go(catching(afternoon.goal())).outcome == :caught
  expect afternoon.goal().relative == :grandpa
}

test "the child has learned after two in a row to the last relative, and doesn't forget" {
  expect played("c".repeat(11)).rides_to_learn() is none
  expect standing("c".repeat(12)) == "sister left 2"
  expect played("t" + "c".repeat(13) + "t").rides_to_learn() == 13
}

test "the goal agrees with a plain counter" (rides: [Bool; 20]) {
  var afternoon = Afternoon(:green), stage = 0, run = 0
  for is_safe in rides {
    _ = afternoon.let_go(if is_safe { catching(afternoon.goal()) } else { feeble })
    run = if is_safe { min(run + 1, 2) } else { 0 }
    if run == 2 and stage < 5 { (stage, run) = (stage + 1, 0) }
    expect (Int(afternoon.goal().relative), afternoon.streak()) == (stage, run)
  }
}

test "twelve catches teach her in each new park, and each is as long as it has always been" {
  (park, lengths) = each(
    (Park.hillside, "13.1 13.1 23.3 23.2 34.6 34.4 52.1 51.9 63.7 63.6 91.2 88.4"),
    (Park.valley, "13.1 13.1 23.6 23.2 35.5 34.5 55.8 53.3 62.8 62.8 91.5 91.9"),
  )

  var afternoon = Afternoon(park)
  edition = each(Edition.all)
  for _ in 0..12 {
    _ = afternoon.let_go(catching(afternoon.goal(), park: park), edition: edition)
  }

  expect afternoon.count(:caught) == 12 and afternoon.rides_to_learn() == 12
  expect afternoon.rides.map(ride => ride.meters.to_fixed(1)).join(" ") == lengths
  expect Saved(afternoon).ridden_again(Afternoon(park)) == afternoon
}

test "the same two pushes make different rides in each park" {
  (park, endings) = each(
    (Park.green, "caught 13.2, caught 13.1"),
    (Park.hillside, "caught 13.3, cushioned 17.4"),
    (Park.valley, "caught 13.2, toppled 12.6"),
  )

  var afternoon = Afternoon(park)
  _ = afternoon.let_go(opening_push)
  _ = afternoon.let_go(Push { heading: 22.0, speed: 14.0 })
  expect afternoon.rides.map(ride => "{ride.outcome.name} {ride.meters.to_fixed(1)}").join(", ")
    == endings
}

fn speeds_in_reach(ride: Ride) -> List<F64> {
  ride.moments.filter(moment => ride.goal.is_in_reach(moment)).map(moment => to_kmh(moment.speed))
}

test "Aunt Rosa catches her as soon as she slows to 18 km/h, and not if she stays just over it" {
  var afternoon = after_catches(:hillside, 4)
  slowing = afternoon.let_go(Push { heading: -14.0, speed: 20.0 })
  expect speeds_in_reach(slowing)[0].to_fixed(2) == "18.03"
  expect slowing.outcome == :caught and slowing.meters().to_fixed(1) == "34.7"
  expect to_kmh(slowing.end().speed).to_fixed(1) == "18.0"

  fast = afternoon.let_go(Push { heading: 6.0, speed: 14.0 })
  expect speeds_in_reach(fast).min()?.to_fixed(2) == "18.08"
  expect fast.outcome == :cushioned and fast.meters().to_fixed(1) == "38.4"
}

test "Aunt Rosa dodges 18.4 km/h" {
  var afternoon = after_catches(:green, 5)
  fast = afternoon.let_go(Push { heading: 10.0, speed: 18.0 })
  expect speeds_in_reach(fast)[0].to_fixed(1) == "18.4" and fast.outcome == :cushioned
}

test "Uncle Ben dodges 18.2 km/h, and his catch at 17.6 counts like any other" {
  var afternoon = after_catches(:valley, 9)
  fast = afternoon.let_go(Push { heading: 16.0, speed: 19.0 })
  expect speeds_in_reach(fast)[0].to_fixed(1) == "18.2"
  expect fast.outcome == :toppled and fast.meters().to_fixed(1) == "110.2"
  expect afternoon.streak() == 0

  held = afternoon.let_go(Push { heading: 16.0, speed: 18.0 })
  expect held.outcome == :caught and held.meters().to_fixed(1) == "63.2"
  expect to_kmh(held.end().speed).to_fixed(1) == "17.6"
  expect afternoon.streak() == 1
}
