// The grown-ups.
import vectors { vec3 }
import ../rules/goal { Relative }
import ../rules/park { Park, Point, ease }
import ./camera { Spot }
import ./figure { Figure, Rod, ball, placed, rod }

pub const skin: Literal = "#dda57c"

pub data Look {
  shirt: Literal,
  trousers: Literal,
  hair: Literal,
  has_bun: Bool = false,
  scale: F64 = 1.0,
  head_size: F64 = 1.0,
}

pub const child: Look = Look {
  shirt: "#f9c732",
  trousers: "#2f6f8f",
  hair: "#1fa6a0",
  scale: 0.6,
  head_size: 1.4,
}

pub const parent: Look = Look { shirt: "#3f7fb5", trousers: "#3b4558", hair: "#4a3226" }

pub table look_of(relative: Relative) -> Look {
  :grandma => Look { shirt: "#b0589f", trousers: "#5b4a72", hair: "#eceaea", has_bun: true, scale: 0.95 }
  :grandpa => Look { shirt: "#d9803a", trousers: "#66584a", hair: "#d6d6d6" }
  :aunt    => Look { shirt: "#e2556b", trousers: "#f4ecdc", hair: "#2c2020", has_bun: true }
  :cousin  => Look { shirt: "#fbfaf5", trousers: "#35589a", hair: "#a4562a", scale: 0.92 }
  :uncle   => Look { shirt: "#c8402f", trousers: "#403a38", hair: "#2c2020", scale: 1.06 }
  :sister  => Look { shirt: "#7b62d6", trousers: "#35589a", hair: "#4a3226", has_bun: true, scale: 0.88 }
}

// `stride` is how far the right foot is ahead, and `stoop` goes from 0 for upright to 1.
pub data Pose { left_hand: Spot, right_hand: Spot, stride: F64 = 0.0, stoop: F64 = 0.0 }
pub Pose is vector

pub const at_ease: Pose = mirrored(vec3(0.3, 0.05, 0.85))
pub const arms_open: Pose = Pose { ..mirrored(vec3(0.7, 0.45, 1.0)), stoop: 0.6 }
pub const holding: Pose = Pose { ..mirrored(vec3(0.2, 0.75, 0.82)), stoop: 1.0 }
pub const cheering: Pose = mirrored(vec3(0.5, 0.05, 1.9))

pub const pushing: Pose = Pose {
  left_hand: vec3(-0.3, 0.4, 0.8),
  right_hand: vec3(0.48, 0.7, 0.68),
  stoop: 0.9,
}

fn mirrored(right_hand: Spot) -> Pose {
  Pose { left_hand: right_hand * vec3(-1.0, 1.0, 1.0), right_hand }
}

pub fn Pose.mix(self, other: Pose, share: F64) -> Pose { self + (other - self) * ease(share) }

pub fn person(look: Look, pose: Pose, park: Park, place: Point, heading: F64) -> Figure {
  hips = vec3(0.0, -0.12 * pose.stoop, 0.92 - 0.14 * pose.stoop)
  spine = vec3(0.0, (0.75 * pose.stoop).sin(), (0.75 * pose.stoop).cos())
  chest = hips + spine * 0.4
  var model = head(look, hips + spine * 0.72)
  model.push(rod(hips + spine * 0.1, chest, 0.39, look.shirt))
  for (side, hand) in [(-1.0, pose.left_hand), (1.0, pose.right_hand)] {
    model.extend(arm(look, chest + vec3(0.18 * side, 0.0, 0.05), hand, side))
    model.extend(leg(look, hips + vec3(0.09 * side, 0.0, 0.0), pose.stride * side))
  }

  placed(model, park, place, heading: heading, scale: look.scale)
}

fn head(look: Look, center: Spot) -> List<Rod> {
  face = center + vec3(0.0, 0.05, -0.01)
  var rods: List<Rod> = [
    ball(face, 0.26 * look.head_size, skin),
    ball(center + vec3(0.0, -0.01, 0.03), 0.3 * look.head_size, look.hair),
  ]
  for x in [-0.05, 0.05] {
    rods.push(Rod { ..ball(face + vec3(x, 0.09, 0.03), 0.03, "#33302a"), pinned_to: face })
  }

  if look.has_bun {
    rods.push(ball(center + vec3(0.0, -0.08, 0.2), 0.15, look.hair))
  }

  rods
}

fn arm(look: Look, shoulder: Spot, hand: Spot, side: F64) -> List<Rod> {
  elbow = shoulder.mix(hand, 0.5) + vec3(0.05 * side, -0.03, -0.04)
  [rod(shoulder, elbow, 0.13, look.shirt), rod(elbow, hand, 0.095, skin)]
}

fn leg(look: Look, hip: Spot, ahead: F64) -> List<Rod> {
  ankle = vec3(hip.x * 1.3, ahead, 0.07 + max(-ahead, 0.0) * 0.6)
  knee = hip.mix(ankle, 0.5) + vec3(0.0, 0.95 - hip.z, 0.0)
  [
    rod(hip, knee, 0.18, look.trousers),
    rod(knee, ankle, 0.14, look.trousers),
    rod(ankle, ankle + vec3(0.0, 0.13, -0.02), 0.12, "#4a3a30"),
  ]
}
