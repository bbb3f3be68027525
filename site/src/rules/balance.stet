// How a bicycle with nobody steering leans and steers. This is the Whipple model, as given in
// Meijaard, Papadopoulos, Ruina and Schwab, "Linearized dynamics equations for the balance and
// steer of a bicycle" (2007). It has no controller. The front wheel turns into a fall only because
// of the bicycle's shape, its weight and its spinning wheels.
//
// Units are meters, kilograms, seconds and radians. As in the paper, x points forward from where
// the rear wheel touches the ground, z points down, and angles are positive to the right.
import math

pub const gravity = 9.81

// A rigid part: its mass, its center, and its moments of inertia about that center.
pub data Body { mass: F64, x: F64, z: F64, xx: F64, xz: F64, zz: F64 }

pub data Wheel { radius: F64, mass: F64, tilt_inertia: F64, spin_inertia: F64 }

pub data Design {
  wheelbase: F64,
  trail: F64,      // How far the front tire touches the ground behind the steering axis.
  head_tilt: F64,  // How far the steering axis leans back.
  frame: Body,     // This includes the rider, who sits still.
  fork: Body,
  rear_wheel: Wheel,
  front_wheel: Wheel,
}

// A lean and a steering angle, or their rates, or the torques that drive them.
pub data Angles { lean: F64 = 0.0, steer: F64 = 0.0 }
pub Angles is vector

// Each field is a row.
data Matrix { lean: Angles, steer: Angles }

// The paper calls these M, C1, K0 and K2.
pub type Equations { inertia: Matrix, gyroscopic: Matrix, weight: Matrix, cornering: Matrix }

pub fn Equations.acceleration(
  self,
  speed: F64,
  angles: Angles,
  rates: Angles,
  torque: Angles,
) -> Angles {
  resisted = @gyroscopic.apply(rates) * speed
    + @weight.apply(angles) * gravity
    + @cornering.apply(angles) * (speed * speed)
  @inertia.solve(torque - resisted)
}

// This follows the paper's appendix A.
pub fn Equations.new(design: Design) -> Equations {
  front = combined([design.fork, design.front_wheel.body_at(design.wheelbase)])
  whole = combined([design.frame, design.rear_wheel.body_at(0.0), front])
  (sin, cos) = (design.head_tilt.sin(), design.head_tilt.cos())

  // These measure the fork and the front wheel from the steering axis.
  overhang = (front.x - design.wheelbase - design.trail) * cos - front.z * sin
  axis_axis = front.mass * overhang * overhang
    + front.xx * sin * sin
    + 2.0 * front.xz * sin * cos
    + front.zz * cos * cos
  axis_x = -front.mass * overhang * front.z + front.xx * sin + front.xz * cos
  axis_z = front.mass * overhang * front.x + front.xz * sin + front.zz * cos

  at_rear = whole.measured_from(0.0, 0.0)
  turning = cos / design.wheelbase
  caster = design.trail * turning
  front_spin = design.front_wheel.spin()
  spin = design.rear_wheel.spin() + front_spin
  precession = caster * spin + front_spin * cos
  flop = front.mass * overhang + caster * whole.mass * whole.x
  tipping = whole.mass * whole.z
  coupling = axis_x + caster * at_rear.xz

  Equations {
    inertia: matrix(
      (at_rear.xx, coupling),
      (coupling, axis_axis + 2.0 * caster * axis_z + caster * caster * at_rear.zz),
    ),
    gyroscopic: matrix(
      (0.0, precession + at_rear.xz * turning - caster * tipping),
      (-precession, axis_z * turning + caster * (flop + at_rear.zz * turning)),
    ),
    weight: matrix((tipping, -flop), (-flop, -flop * sin)),
    cornering: matrix(
      (0.0, (spin - tipping) * turning),
      (0.0, (flop + front_spin * sin) * turning),
    ),
  }
}

// The wheel's angular momentum at one meter a second.
fn Wheel.spin(self) -> F64 { @spin_inertia / @radius }

fn Wheel.body_at(self, x: F64) -> Body {
  Body { mass: @mass, x, z: -@radius, xx: @tilt_inertia, xz: 0.0, zz: @tilt_inertia }
}

// Takes the moments about another point, by the parallel axis theorem.
fn Body.measured_from(self, x: F64, z: F64) -> Body {
  (dx, dz) = (@x - x, @z - z)
  Body { ..self, xx: @xx + @mass * dz * dz, xz: @xz - @mass * dx * dz, zz: @zz + @mass * dx * dx }
}

fn combined(parts: [Body]) -> Body {
  mass = math.sum_of(parts, part => part.mass)
  x = math.sum_of(parts, part => part.mass * part.x) / mass
  z = math.sum_of(parts, part => part.mass * part.z) / mass
  centered = parts.map(part => part.measured_from(x, z))
  xx = math.sum_of(centered, part => part.xx)
  xz = math.sum_of(centered, part => part.xz)
  zz = math.sum_of(centered, part => part.zz)
  Body { mass, x, z, xx, xz, zz }
}

fn matrix(top: (F64, F64), bottom: (F64, F64)) -> Matrix {
  Matrix {
    lean: Angles { lean: top.0, steer: top.1 },
    steer: Angles { lean: bottom.0, steer: bottom.1 },
  }
}

fn Matrix.apply(self, to: Angles) -> Angles {
  Angles {
    lean: @lean.lean * to.lean + @lean.steer * to.steer,
    steer: @steer.lean * to.lean + @steer.steer * to.steer,
  }
}

// Undoes `apply`.
fn Matrix.solve(self, product: Angles) -> Angles {
  determinant = @lean.lean * @steer.steer - @lean.steer * @steer.lean
  Angles {
    lean: (@steer.steer * product.lean - @lean.steer * product.steer) / determinant,
    steer: (@lean.lean * product.steer - @steer.lean * product.lean) / determinant,
  }
}
