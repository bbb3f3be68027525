// How the child's bicycle moves once it's been let go. `rolled` takes nothing but the bicycle and
// the park, so there's no way for a goal or a player to steer it.
import vectors { vec2 }
import ./balance { Angles, Body, Design, Equations, Wheel, gravity }
import ./park { Park, Point, along, right_of }
import ./push { Push, from_kmh }

pub const ticks_a_second = 100.0
const tick = 1.0 / ticks_a_second

const wheel = Wheel { radius: 0.2, mass: 3.0, tilt_inertia: 0.048, spin_inertia: 0.096 }

// Heavy wheels and a long trail let it balance at a parent's running pace.
pub const design = Design {
  wheelbase: 0.7,
  trail: 0.11,
  head_tilt: 0.21,
  frame: Body { mass: 18.0, x: 0.36, z: -0.5, xx: 1.0, xz: 0.24, zz: 0.36 },
  fork: Body { mass: 2.1, x: 0.63, z: -0.48, xx: 0.03, xz: 0.0, zz: 0.009 },
  rear_wheel: wheel,
  front_wheel: wheel,
}

const equations = Equations(design)
const weight = (design.frame.mass + design.fork.mass + 2.0 * wheel.mass) * gravity

// From this many meters a second, a wobble dies away. It's a finding about the model, for the page
// to show, and the model doesn't use it.
pub const steady_speed = 2.5

// The radius of a tire's cross section. On a slope, a round tire touches the ground uphill of its
// middle, which tips the bicycle downhill.
const tire_crown = 0.015

// The torque on the handlebars from the largest bump in a lawn.
const bump_torque = 0.16

// The bicycle is down once a pedal digs in, the front wheel folds under, or it stops.
const fallen_lean = 0.6
const folded_steer = 1.1
const stopped_speed = 0.3

// `place` is where the rear wheel touches the ground.
pub data Bicycle {
  place: Point,
  heading: F64,
  speed: F64,
  angles: Angles,
  rates: Angles = Angles {},
}

pub Bicycle is vector

pub fn Bicycle.released(push: Push) -> Bicycle {
  Bicycle {
    place: vec2(0.0, 0.0),
    heading: push.heading.to_radians(),
    speed: from_kmh(push.speed),
    angles: Angles { lean: push.lean.to_radians() },
  }
}

// The same bicycle, a tick later.
pub fn Bicycle.rolled(self, park: Park) -> Bicycle {
  slope = park.slope_at(@place)
  forward = along(@heading)
  torque = Angles {
    lean: -weight * tire_crown * slope.dot(right_of(@heading)),
    steer: bump_torque * park.bump_at(@front()),
  }

  rates = @rates + equations.acceleration(@speed, @angles, @rates, torque) * tick
  turning = (@speed * @angles.steer + design.trail * rates.steer) * design.head_tilt.cos()
  slowing = gravity * (slope.dot(forward) + park.surface_at(@place).drag)

  Bicycle {
    place: @place + forward * (@speed * tick),
    heading: @heading + turning / design.wheelbase * tick,
    speed: @speed - slowing * tick,
    angles: @angles + rates * tick,
    rates,
  }
}

// Where the front wheel touches the ground.
pub fn Bicycle.front(self) -> Point { @place + along(@heading) * design.wheelbase }

pub fn Bicycle.is_up(self) -> Bool {
  // The limits are written out, so that a slip in a constant doesn't change the claim with it.
  claim result == (-0.6 < @angles.lean < 0.6 and -1.1 < @angles.steer < 1.1 and @speed > 0.3)

  @angles.lean.abs() < fallen_lean and @angles.steer.abs() < folded_steer and @speed > stopped_speed
}
