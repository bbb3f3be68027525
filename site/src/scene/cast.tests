import ../rules/goal { Goal }
import ../rules/park { Park }
import ../rules/ride { Ride }
import ../rules/samples { any_push, catch_then_hedge, catching, dash_at_grandma, grandma }

test "the family gathers only once the finale is over" {
  goal = Goal { relative: :sister, side: :left }
  ride = Ride(:green, catching(goal), goal)
  expect family(Playback { ride, seconds: 99.0 }, 0.0).is_empty()
  expect family(Playback { ride, seconds: 5.0, is_finale: true }, 0.0).is_empty()
  gathered = family(Playback { ride, seconds: 99.0, is_finale: true }, 0.0)
  expect gathered.count(one => (one.base.xy() - ride.end().place).length() < 3.0) == 5
}

test "a relative steps clear of a bicycle that's too fast to catch" {
  ride = Ride(:green, dash_at_grandma, grandma)
  for tenths in 0..40 {
    playback = Playback { ride, seconds: F64(tenths) / 10.0 }
    expect (relative(playback, 0.0).base.xy() - playback.bicycle().front()).length() > 0.9
  }
}

// Whether someone's shoes point at the child, to within five degrees.
fn is_watching(someone: Figure, playback: Playback) -> Bool {
  shoe = someone.rods.last() else panic("everyone has feet")
  bicycle = playback.bicycle()
  saddle = bicycle.place + along(bicycle.heading) * 0.18
  her = if child(playback) is [_, on_foot] { on_foot.base.xy() } else { saddle }
  ahead = (shoe.to - shoe.from).xy().normalize_or_zero()
  ahead.dot((her - someone.base.xy()).normalize_or_zero()) > 5.0.to_radians().cos()
}

test "Grandma turns round to see her in the hedge" {
  ride = Ride(:green, catch_then_hedge[1], Goal { relative: :grandma, side: :right })
  playback = Playback { ride, seconds: 99.0 }
  expect is_watching(relative(playback, 0.0), playback)
}

test "every relative watches her, from the run-up until after the end" (
  aim: u8,
  pace: u8,
  tilt: u8,
  goal: Goal,
) {
  park = each(Park.all)
  for push in [any_push(aim, pace, tilt), catching(goal, park: park)] {
    ride = Ride(park, push, goal)
    var playback = Playback { ..Playback(ride), is_finale: ride.outcome.is_safe }
    while playback.seconds_past_end() < 4.0 {
      for someone in family(playback, 0.0) + [relative(playback, 0.0)] {
        expect is_watching(someone, playback)
      }

      playback.seconds += 0.25
    }
  }
}
