import ./balance { Angles }
import ./push { from_kmh }
import ./samples { grandma }

fn arriving(front: Point, speed: F64, lean: F64 = 0.0) -> Bicycle {
  Bicycle { place: front - vec2(0.0, 0.7), heading: 0.0, speed, angles: Angles { lean } }
}

test "Grandma waits 15 meters off at 12 degrees to the left, with the hedge behind her" {
  expect (grandma.place() - vec2(-3.12, 14.67)).length() < 0.01
  expect (grandma.hedge() - vec2(-3.85, 18.10)).length() < 0.01
}

// 91.5 meters out, the bearings of 8 and 7 degrees are 12.73 and 11.15 meters from the middle.
test "the last hedge stands 2.5 meters to the outer side, whichever that is" {
  expect (Goal { relative: :sister, side: :left }.hedge() - vec2(-15.23, 90.61)).length() < 0.01
  expect (Goal { relative: :sister, side: :right }.hedge() - vec2(13.65, 90.82)).length() < 0.01
}

test "every hedge is 3.5 meters behind its relative, and farther aside as the goals go on" {
  (relative, side) = (each(Relative.all), each(Side.all))
  goal = Goal { relative, side }
  behind = goal.place() * (1.0 + 3.5 / F64(relative.meters))
  aside = [0.0, 0.0, 1.0, 1.5, 2.0, 2.5][Int(relative)]
  expect (goal.hedge() - behind - vec2(aside.copysign(behind.x), 0.0)).length() < 1e-9
}

test "a relative's reach is all on the side of the park that the goal names" {
  relative = each(Relative.all)
  expect Goal { relative, side: :left }.place().x < -1.2
  expect Goal { relative, side: :right }.place().x > 1.2
}

test "every relative stands as far off as the table says" {
  goal = Goal { relative: each(Relative.all), side: each(Side.all) }
  expect goal.place().length().is_near(F64(goal.relative.meters), 1e-9)
}

test "a relative catches a bicycle that's near, gentle and still up" {
  here = grandma.place()
  expect grandma.ending(arriving(here + vec2(1.1, 0.0), 3.8), latest_edition)
    == some(Outcome.caught)
  expect grandma.ending(arriving(here + vec2(1.3, 0.0), 3.8), latest_edition) is none
  expect grandma.ending(arriving(here, 4.0), latest_edition) is none
  expect grandma.ending(arriving(here, 2.0, lean: 0.7), latest_edition) == some(Outcome.toppled)
}

test "every relative reaches 1.2 meters, in every direction" {
  goal = Goal { relative: each(Relative.all), side: each(Side.all) }
  for degrees in 0..360 by 45 {
    away = park.along(F64(degrees).to_radians())
    expect goal.ending(arriving(goal.place() + away * 1.199999, 3.0), latest_edition)
      == some(Outcome.caught)
    expect goal.ending(arriving(goal.place() + away * 1.200001, 3.0), latest_edition) is none
  }
}

test "each relative catches her at their own limit and no faster, and that used to be 14 km/h" {
  goal = Goal { relative: each(Relative.all), side: each(Side.all) }
  (edition, limits) =
    each((latest_edition, [14.0, 14.0, 18.0, 14.0, 18.0, 14.0]), (Edition.original, [14.0; 6]))

  kmh = limits[Int(goal.relative)]
  expect goal.ending(arriving(goal.place(), from_kmh(kmh)), edition) == some(Outcome.caught)
  expect goal.ending(arriving(goal.place(), from_kmh(kmh + 0.000001)), edition) is none
}

test "a bicycle that's down in any way has toppled, even in Grandma's arms or the hedge" {
  here = each(grandma.place(), grandma.hedge())
  folded = Bicycle { ..arriving(here, 2.0), angles: Angles { steer: 1.1 } }
  for down in [arriving(here, 2.0, lean: 0.6), folded, arriving(here, 0.3)] {
    expect grandma.ending(down, latest_edition) == some(Outcome.toppled)
  }
}

test "a hedge takes any speed, along its whole length" {
  (here, end) = (grandma.hedge(), each(-1.0, 1.0))
  expect grandma.ending(arriving(here + vec2(2.2 * end, -0.45), 7.0), latest_edition)
    == some(Outcome.cushioned)
  expect grandma.ending(arriving(here + vec2(2.8 * end, 0.0), 7.0), latest_edition) is none
  expect grandma.ending(arriving(here + vec2(0.0, -0.55), 7.0), latest_edition) is none
}

test "a hedge is a meter deep, and its ends are round" {
  end = each(-1.0, 1.0)
  center = grandma.hedge() + vec2(2.2 * end, 0.0)
  for degrees in 0..=180 by 45 {
    away = park.along(F64(degrees).to_radians() * end)
    expect grandma.ending(arriving(center + away * 0.499999, 7.0), latest_edition)
      == some(Outcome.cushioned)
    expect grandma.ending(arriving(center + away * 0.500001, 7.0), latest_edition) is none
  }
}
