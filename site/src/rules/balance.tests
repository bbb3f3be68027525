// The paper's benchmark bicycle, from its table 1.
const benchmark = Design {
  wheelbase: 1.02,
  trail: 0.08,
  head_tilt: math.pi / 10.0,
  frame: Body { mass: 85.0, x: 0.3, z: -0.9, xx: 9.2, xz: 2.4, zz: 2.8 },
  fork: Body { mass: 4.0, x: 0.9, z: -0.7, xx: 0.05892, xz: -0.00756, zz: 0.00708 },
  rear_wheel: Wheel { radius: 0.3, mass: 2.0, tilt_inertia: 0.0603, spin_inertia: 0.12 },
  front_wheel: Wheel { radius: 0.35, mass: 3.0, tilt_inertia: 0.1405, spin_inertia: 0.28 },
}

fn has_entries(found: Matrix, expected: [F64]) -> Bool {
  entries = [found.lean.lean, found.lean.steer, found.steer.lean, found.steer.steer]
  for i, entry in entries {
    if not entry.is_near(expected[i], 1e-9) { return false }
  }

  true
}

test "the benchmark bicycle has the matrices that the paper gives" {
  found = Equations(benchmark)
  expect has_entries(found.inertia, [80.81722, 2.31941332209, 2.31941332209, 0.29784188200])
  expect has_entries(found.gyroscopic, [0.0, 33.86641391492, -0.85035641457, 1.68540397398])
  expect has_entries(found.weight, [-80.95, -2.59951685250, -2.59951685250, -0.80329488459])
  expect has_entries(found.cornering, [0.0, 76.59734589573, 0.0, 2.65431523795])
}

fn recovers_at(speed: F64) -> Bool {
  equations = Equations(benchmark)
  var angles = Angles { lean: 0.01 }, rates = Angles {}
  for _ in 0..60_000 {
    rates += equations.acceleration(speed, angles, rates, Angles {}) * 0.001
    angles += rates * 0.001
  }

  angles.lean.abs() < 0.005
}

// The paper finds that it's stable from 4.29 to 6.02 meters a second.
test "the benchmark bicycle balances itself only at the speeds that the paper gives" {
  expect not recovers_at(4.2)
  expect recovers_at(4.4) and recovers_at(5.8)
  expect not recovers_at(6.2)
}
