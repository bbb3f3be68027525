// The child and her bicycle. In these models, the rear wheel touches the ground at the origin.
import math { tau }
import vectors { Vec3, vec3 }
import ../rules/bicycle { Bicycle, design }
import ../rules/park { Park, Point, along, right_of }
import ./camera { Spot }
import ./figure { Figure, Rod, ball, placed, rod }
import ./people { child, skin }

const paintwork: Literal = "#d93a2b"
const chrome: Literal = "#d9dde0"
const rubber: Literal = "#33302e"
const raincoat: Literal = child.shirt
const leggings: Literal = child.trousers
const helmet: Literal = child.hair

const radius = design.rear_wheel.radius
const rear_hub: Spot = vec3(0.0, 0.0, radius)
const front_hub: Spot = vec3(0.0, design.wheelbase, radius)
const crank: Spot = vec3(0.0, 0.29, 0.19)
const saddle: Spot = vec3(0.0, 0.18, 0.52)
const headset: Spot = vec3(0.0, 0.63, 0.5)
const stem: Spot = vec3(0.0, 0.6, 0.68)

pub fn cyclist(park: Park, bicycle: Bicycle, has_rider: Bool = true) -> Figure {
  (lean, steer) = (bicycle.angles.lean, bicycle.angles.steer)

  // At their true rate, the spokes would seem to flicker.
  spin = bicycle.place.length() / radius / 2.0
  var model = frame(spin) + fork(spin).map(part => part.moved(spot => steered(spot, steer)))
  if has_rider { model.extend(rider(steer)) }
  placed(
    model.map(part => part.moved(spot => leaned(spot, lean))),
    park,
    bicycle.place,
    heading: bicycle.heading,
  )
}

fn steered(spot: Spot, angle: F64) -> Spot {
  offset = spot - headset
  headset + Vec3.of(right_of(angle) * offset.x + along(angle) * offset.y, offset.z)
}

fn leaned(spot: Spot, angle: F64) -> Spot {
  (sin, cos) = (angle.sin(), angle.cos())
  vec3(spot.x * cos + spot.z * sin, spot.y, spot.z * cos - spot.x * sin)
}

fn frame(spin: F64) -> List<Rod> {
  joint = crank.mix(saddle, 0.7)
  tubes = [
    (rear_hub, crank),
    (rear_hub, joint),
    (crank, saddle),
    (crank, headset),
    (joint, headset),
  ]
  wheel(rear_hub, spin)
    + pennant()
    + tubes.map(((from, to)) => rod(from, to, 0.042, paintwork))
    + [rod(saddle - vec3(0.0, 0.06, 0.0), saddle + vec3(0.0, 0.06, 0.0), 0.08, rubber)]
}

// Its long mast makes a small lean easy to see.
fn pennant() -> List<Rod> {
  (top, tip) = (vec3(0.0, -0.16, 1.5), vec3(-0.15, -0.42, 1.43))
  cloth = List.filled_by(5, i => rod(top.mix(rear_hub, 0.03 * F64(i)), tip, 0.04, "#ff7a2f"))
  cloth + [rod(rear_hub, top, 0.014, "#fffaee")]
}

fn fork(spin: F64) -> List<Rod> {
  wheel(front_hub, spin) + [
    rod(front_hub, headset, 0.04, paintwork),
    rod(headset, stem, 0.03, chrome),
    rod(stem, grip(-1.0), 0.03, chrome),
    rod(stem, grip(1.0), 0.03, chrome),
  ]
}

fn grip(side: F64) -> Spot { stem + vec3(0.24 * side, -0.04, 0.03) }

fn wheel(hub: Spot, spin: F64) -> List<Rod> {
  rim = List.filled_by(16, i => {
    turn = along(spin + tau * F64(i) / 15.0) * (radius - 0.02)
    hub + vec3(0.0, turn.x, turn.y)
  })

  List.filled_by(15, i => rod(rim[i], rim[i + 1], 0.055, rubber))
    + List.filled_by(5, i => rod(hub, rim[i * 3], 0.014, chrome))
}

fn rider(steer: F64) -> List<Rod> {
  (hips, chest) = (saddle + vec3(0.0, 0.0, 0.08), vec3(0.0, 0.29, 0.8))
  var rods = body(hips, chest)
  for side in [-1.0, 1.0] {
    pedal = crank + vec3(0.12 * side, 0.08 * side, 0.02)
    rods.extend(arm(chest, steered(grip(side), steer), side) + leg(hips, pedal, side))
  }

  rods
}

fn body(hips: Spot, chest: Spot) -> List<Rod> {
  head = chest + vec3(0.0, 0.04, 0.21)
  [
    rod(hips + vec3(0.0, 0.0, 0.04), chest, 0.25, raincoat),
    ball(head + vec3(0.0, 0.03, 0.0), 0.2, skin),
    ball(head + vec3(0.0, -0.02, 0.05), 0.25, helmet),
  ]
}

fn arm(chest: Spot, hand: Spot, side: F64) -> List<Rod> {
  [rod(chest + vec3(0.11 * side, 0.0, 0.03), hand, 0.075, raincoat), ball(hand, 0.08, skin)]
}

fn leg(hips: Spot, foot: Spot, side: F64) -> List<Rod> {
  knee = hips.mix(foot, 0.5) + vec3(0.08 * side, 0.13, 0.06)
  [
    rod(hips + vec3(0.06 * side, 0.0, -0.03), knee, 0.1, leggings),
    rod(knee, foot, 0.08, leggings),
    rod(foot, foot + vec3(0.0, 0.07, 0.0), 0.08, "#fffaee"),
  ]
}
