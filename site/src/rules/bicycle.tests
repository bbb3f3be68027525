import math

// Rolls a bicycle for this long, or until it's down.
fn roll(take start: Bicycle, seconds: Int) -> List<Bicycle> {
  var moments: List<Bicycle> = [start]
  while moments.size <= seconds * 100 and last(moments).is_up() {
    moments.push(last(moments).rolled(:green))
  }

  moments
}

fn last(moments: [Bicycle]) -> Bicycle { moments[moments.size - 1] }

// A bicycle that's heading straight down the park, at so many meters a second.
fn placed(x: F64, y: F64, speed: F64, lean: F64 = 0.0) -> Bicycle {
  Bicycle { place: vec2(x, y), heading: 0.0, speed, angles: Angles { lean } }
}

test "a push is turned into meters and radians" {
  start = Bicycle.released(Push { heading: 30.0, speed: 18.0, lean: -6.0 })
  expect start.speed == 5.0
  expect start.angles.lean.is_near(-0.1047, 1e-4)
  expect start.front().x.is_near(0.35, 1e-9)
}

test "the front wheel steers into a fall, and the bicycle curves that way and stands up" {
  side = each(-1.0, 1.0)
  moments = roll(placed(0.0, 0.0, 4.0, lean: 0.1 * side), 4)
  expect moments[25].angles.steer * side > 0.04
  expect last(moments).place.x * side > 3.0

  // Bumps keep it weaving, so this is the average lean over the last second.
  expect (math.sum_of(moments[301..], moment => moment.angles.lean) / 100.0).abs() < 0.05
}

test "a fast bicycle stays up where a slow one falls" {
  expect last(roll(placed(0.0, 0.0, 4.0, lean: 0.05), 3)).is_up()
  expect not last(roll(placed(0.0, 0.0, 1.7, lean: 0.05), 3)).is_up()
}

// The deepest lean late in a long run on smooth ground, as a share of the first.
fn wobble_growth(speed: F64) -> F64 {
  var angles = Angles { lean: 1.0 }, rates = Angles {}, deepest = 0.0
  for count in 0..2000 {
    rates += equations.acceleration(speed, angles, rates, Angles {}) * tick
    angles += rates * tick
    if count > 1800 { deepest = max(deepest, angles.lean.abs()) }
  }

  deepest
}

test "the steady speed that the page shows is the one that the model has" {
  expect wobble_growth(steady_speed - 0.1) > 1.0
  expect wobble_growth(each(steady_speed, 4.0, 6.0)) < 0.5
}

test "grass drains more speed in a second than the path does" {
  expect last(roll(placed(0.0, 0.0, 4.0), 1)).speed.is_near(4.0 - 0.008 * 9.81, 1e-6)
  expect last(roll(placed(5.0, 0.0, 4.0), 1)).speed.is_near(4.0 - 0.03 * 9.81, 1e-6)
}

test "a slope gives back the speed that its drop is worth, less what the grass takes" {
  end = last(roll(placed(-5.0, 28.0, 3.0), 3))
  drop = Park.green.height_at(vec2(-5.0, 28.0)) - Park.green.height_at(end.place)
  expect end.speed > 4.0
  expect end.speed.is_near((9.0 + 2.0 * 9.81 * (drop - 0.03 * (end.place.y - 28.0))).sqrt(), 0.01)
}

test "a slope rescues a wobble that level grass doesn't" {
  expect not last(roll(placed(5.0, 0.0, 2.2, lean: 0.05), 5)).is_up()
  expect last(roll(placed(-5.0, 28.0, 2.2, lean: 0.05), 5)).is_up()
}

fn is_up_at(angles: Angles) -> Bool { Bicycle { ..placed(0.0, 0.0, 4.0), angles }.is_up() }

test "a pedal digs in at a lean of 0.6 radians, to either side" {
  side = each(-1.0, 1.0)
  expect is_up_at(Angles { lean: 0.599999 * side })
  expect not is_up_at(Angles { lean: 0.6 * side })
}

test "the front wheel folds under at 1.1 radians, to either side" {
  side = each(-1.0, 1.0)
  expect is_up_at(Angles { steer: 1.099999 * side })
  expect not is_up_at(Angles { steer: 1.1 * side })
}

test "an upright bicycle is down once it has slowed to 0.3 meters a second, or rolls back" {
  expect placed(0.0, 0.0, 0.300001).is_up()
  expect not placed(0.0, 0.0, each(0.3, 0.0, -4.0)).is_up()
}
