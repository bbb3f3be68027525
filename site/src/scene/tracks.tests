import vectors { vec3 }
import ../rules/afternoon { Afternoon }
import ../rules/push { Push }

fn rides_toward(headings: [F64]) -> List<Entry> {
  var afternoon = Afternoon(:green)
  for heading in headings { _ = afternoon.let_go(Push { heading, speed: 10.0 }) }
  afternoon.rides
}

test "every ride of a long afternoon gets its track, a few at a time" {
  rides = rides_toward(List.filled_by(20, i => F64(i)))
  var tracks = Tracks()
  tracks.catch_up(rides)
  expect tracks.laid.size == 8
  for _ in 0..3 { tracks.catch_up(rides) }
  expect tracks.laid.map(laid => laid.0) == rides
}

test "a new afternoon replaces the tracks, even if it has as many rides" {
  var tracks = Tracks()
  tracks.catch_up(rides_toward([30.0]))
  expect tracks.laid[0].1.end().x > 3.0
  tracks.catch_up(rides_toward([-30.0]))
  expect tracks.laid.size == 1 and tracks.laid[0].1.end().x < -3.0
}

test "a thinned line keeps its ends and its corner" {
  line = List.filled_by(9, i => vec3(F64(min(i, 4)), F64(i), 0.0))
  expect thinned(line) == [line[0], line[4], line[8]]
}
