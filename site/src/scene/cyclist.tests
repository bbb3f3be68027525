import vectors { vec2 }
import ../rules/balance { Angles }

fn rods_at(angles: Angles) -> List<Rod> {
  cyclist(:green, Bicycle { place: vec2(0.0, 0.0), heading: 0.0, speed: 3.0, angles }).rods
}

test "a lean to the right takes the pennant to the right" {
  top = rods_at(Angles { lean: 0.2 }).max_by(part => part.to.z) else panic("there are rods")
  expect top.to.x.is_near(0.298, 0.001)
}

test "steering to the right turns the front of the wheel to the right" {
  nose = rods_at(Angles { steer: 0.5 }).max_by(part => part.to.y) else panic("there are rods")
  expect nose.to.x.is_near(0.12, 0.01)
}
