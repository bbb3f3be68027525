import vectors { vec3 }
import ../rules/push { Push }

fn rides_toward(headings: [F64], park: Park = :green) -> Afternoon {
  var afternoon = Afternoon(park)
  for heading in headings { _ = afternoon.let_go(Push { heading, speed: 10.0 }) }
  afternoon
}

test "every ride of a long afternoon gets its track, a few at a time" {
  afternoon = rides_toward(List.filled_by(20, i => F64(i)))
  var tracks = Tracks()
  tracks.catch_up(afternoon)
  expect tracks.laid.size == 8
  for _ in 0..3 { tracks.catch_up(afternoon) }
  expect tracks.laid.map(laid => laid.0) == afternoon.rides
}

test "a new afternoon replaces the tracks, even if it has as many rides" {
  var tracks = Tracks()
  tracks.catch_up(rides_toward([30.0]))
  expect tracks.laid[0].1.end().x > 3.0
  tracks.catch_up(rides_toward([-30.0]))
  expect tracks.laid.size == 1 and tracks.laid[0].1.end().x < -3.0
}

test "an afternoon in another park has its own tracks, even from the same push" {
  var tracks = Tracks()
  for park in Park.all {
    afternoon = rides_toward([0.0], park: park)
    tracks.catch_up(afternoon)
    end = Ride(park, afternoon.rides[0].push, afternoon.rides[0].goal).end().front()
    expect tracks.laid.size == 1 and (tracks.laid[0].1.end() - on_ground(park, end)).length() < 1e-9
  }
}

test "a thinned line keeps its ends and its corner" {
  line = List.filled_by(9, i => vec3(F64(min(i, 4)), F64(i), 0.0))
  expect thinned(line) == [line[0], line[4], line[8]]
}
