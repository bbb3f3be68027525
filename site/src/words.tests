import test_tabs { BrowserTab, css }
import vectors { vec2 }
import ./rules/goal { Edition, Goal }
import ./rules/push { Push }
import ./rules/samples { any_push, catch_then_hedge, dash_at_grandma, feeble, grandma }
import ./steps { open_park, take_ride }

fn excuse(push: Push) -> Text { why_not_caught(Ride(:green, push, grandma)) }

// A straight line that's 12 degrees off passes 15 sin 12° = 3.1 meters from her.
test "a miss says which side it was on, and by how much" {
  expect excuse(Push { heading: 0.0, speed: 20.0 })
    == "She passed 3.1\u{a0}m to the right of Grandma."
  expect excuse(Push { heading: -24.0, speed: 20.0 })
    == "She passed 3.1\u{a0}m to the left of Grandma."
}

test "a push on the right line is called too hard or too soft" {
  expect excuse(dash_at_grandma) == "She was too fast for Grandma, who can hold up to 14\u{a0}km/h."
  expect excuse(Push { heading: -12.0, speed: 6.0 }).starts_with("She ran out of speed ")
}

expect (heading(0.0), heading(-2.5), lean(0.0), lean(1.0))
  == ("straight", "2.5° left", "upright", "1.0° right")

test "a slope is uphill or downhill by the way that she's going" {
  on_bank = Bicycle { ..Bicycle.released(Push { speed: 9.0 }), place: vec2(-5.0, 34.0) }
  expect ground(:green, on_bank) == "Grass, downhill"
  expect ground(:green, Bicycle { ..on_bank, heading: 3.0 }) == "Grass, uphill"
}

test "a ride that falls far short isn't said to have passed, however it swerves at the end" {
  for degrees in -30..=10 {
    for kmh in [6.0, 7.0, 8.0] {
      expect excuse(Push { heading: F64(degrees), speed: kmh }).starts_with("She ran out of speed ")
    }
  }
}

// She falls at (2.5, 0.9), and Mia stands at (-12.2, 87.1).
test "a fall after two meters isn't said to have passed someone who's 88 meters away" {
  ride = Ride(
    :green,
    Push { heading: 39.5, speed: 6.5, lean: 6.0 },
    Goal { relative: :sister, side: :left },
  )
  expect story(ride)
    == "She hopped clear after 2.1\u{a0}m. She ran out of speed 87.5\u{a0}m from Big sister Mia."
}

test "whatever is said of a miss is true of her track" (
  aim: u8,
  pace: u8,
  tilt: u8,
  goal: Goal,
  edition: Edition,
) {
  ride = Ride(each(Park.all), any_push(aim, pace, tilt), goal, edition: edition)
  if ride.outcome == :caught { return }
  (said, name, place) = (why_not_caught(ride), goal.relative.title, goal.place())

  if said.starts_with("She passed") {
    // She got as far from the start as the relative is, and was on that side of them.
    track = ride.moments.map(moment => moment.front())
    level = track.first_where(front => front.length() >= place.length())
      else panic("she never got that far: {said}")
    hand = if level.x.atan2(level.y) < place.x.atan2(place.y) { "left" } else { "right" }
    gap = track.map(front => (front - place).length()).min() else panic("a ride has a moment")
    expect said == "She passed {distance(gap)} to the {hand} of {name}."
  } else if said.starts_with("She was too fast") {
    kmh = if edition != :original and goal.relative is :aunt | :uncle { 18 } else { 14 }
    in_reach = ride.moments.filter(moment => (moment.front() - place).length() <= 1.2)
    expect not in_reach.is_empty() and in_reach.all(moment => moment.speed > F64(kmh) / 3.6)
    expect said == "She was too fast for {name}, who can hold up to {kmh}\u{a0}km/h."
  } else {
    expect ride.outcome == :toppled
    expect said
      == "She ran out of speed {distance((ride.end().front() - place).length())} from {name}."
  }
}

test "the report keeps each number with its unit" with test_tabs {
  set_time_limit(120s)
  tab = open_park()
  for push in catch_then_hedge { take_ride(tab, push) }
  for amount in ["17.3\u{a0}m", "14\u{a0}km/h", "25\u{a0}m"] {
    expect tab.has_text(css(".report"), amount)
  }
}

fn expect_units_held(tab: BrowserTab) {
  pieces = tab.screen().split(' ').map(piece => "{piece}")
  for i in 1..pieces.size {
    follows_number = pieces[i - 1].bytes.last()?.is_digit() else false
    word = pieces[i].replace(".", "\n").replace(",", "\n").cut('\n').0
    expect not (follows_number and word is "m" | "km/h")
  }
}

test "nowhere on the page can a line break between a number and its unit" with test_tabs {
  set_time_limit(120s)
  tab = open_park()
  for push in catch_then_hedge + [feeble, Push { heading: 10.0, speed: 20.0 }] {
    take_ride(tab, push)
    expect_units_held(tab)
  }

  for button in ["Diary", "Album", "How it works"] {
    tab.click(button)
    expect_units_held(tab)
    tab.press("escape")
  }
}
