// What the bicycle is doing right now: its speed, and a chart of the steering chasing the lean.
import ../game
import ../rules/balance { Angles }
import ../rules/bicycle { steady_speed }
import ../rules/push { to_kmh }
import ../words

// Both drawings are 240 units wide.
const units_a_kmh = 8.0
const ticks_a_unit = 2
const charted_ticks = 240 * ticks_a_unit

pub view Gauges() {
  live tick = game.playback.ride.tick_at(game.playback.seconds)
  live now = game.playback.ride.moments[@tick]
  live recent = game.playback.ride.moments[max(@tick - charted_ticks, 0)..@tick + 1].map(
    moment => moment.angles
  )

  <section class="panel gauges" class.stopped={game.phase == :arrived} aria-label="The bicycle now">
    <p class="reading">
      <b>"{words.speed(to_kmh(@now.speed))} "</b>
      <span>{words.ground(game.playback.ride.park, @now)}</span>
    </p>
    <Speedometer speed={@now.speed} catching_speed={game.playback.ride.catching_speed()}/>
    <svg class="chart" viewBox="0 -26 240 52" role="img" aria-label="The steering follows the lean">
      <line x2="240"/>
      <polyline class="lean" points={chart_line(@recent, angles => angles.lean)}/>
      <polyline class="steer" points={chart_line(@recent, angles => angles.steer)}/>
    </svg>
    <small>
      "She "
      <b class="lean">"leans"</b>
      ", and the wheel "
      <b class="steer">"steers"</b>
      " into the fall."
    </small>
  </section>
}

view Speedometer(speed: F64, catching_speed: F64) {
  (steady, catching) = (across(steady_speed), across(catching_speed))

  <svg class="speedometer" viewBox="0 0 240 26" aria-hidden="true">
    <rect y="3" width="240" height="7" fill="#f0c987"/>
    <rect y="3" width={catching} height="7" fill="#74a850"/>
    <rect y="3" width={steady} height="7" fill="#e79a8b"/>
    <text x={steady / 2.0} y="23">"wobbly"</text>
    <text x={(steady + catching) / 2.0} y="23">"steady"</text>
    <text x={(catching + 240.0) / 2.0} y="23">"too fast to catch"</text>
    <circle cx={across(speed)} cy="6.5" r="5"/>
  </svg>
}

fn across(speed: F64) -> F64 { (to_kmh(speed) * units_a_kmh).round_to(1) }

// The chart spans five degrees each way, or more if it has to. Up is to the right.
fn chart_line(recent: [Angles], pick: fn(Angles) -> F64) -> Text {
  var span = 5.0.to_radians()
  for angles in recent { span = max(span, max(angles.lean.abs(), angles.steer.abs())) }
  var points = List<Text>()
  for i in 0..recent.size by ticks_a_unit {
    points.push("{i / ticks_a_unit},{(-25.0 * pick(recent[i]) / span).round_to(1)}")
  }

  points.join(" ")
}
