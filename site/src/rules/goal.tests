import ./balance { Angles }

const grandma = Goal { relative: :grandma, side: :left }

fn arriving(front: Point, speed: F64, lean: F64 = 0.0) -> Bicycle {
  Bicycle { place: front - vec2(0.0, 0.7), heading: 0.0, speed, angles: Angles { lean } }
}

test "Grandma waits 15 meters off at 12 degrees to the left, with the hedge behind her" {
  expect (grandma.place() - vec2(-3.12, 14.67)).length() < 0.01
  expect (grandma.hedge() - vec2(-3.85, 18.10)).length() < 0.01
}

test "every relative stands as far off as the table says" {
  goal = Goal { relative: each(Relative.all), side: each(Side.all) }
  expect goal.place().length().is_near(F64(goal.relative.meters), 1e-9)
}

test "a relative catches a bicycle that's near, gentle and still up" {
  here = grandma.place()
  expect grandma.ending(arriving(here + vec2(1.1, 0.0), 3.8)) == some(Outcome.caught)
  expect grandma.ending(arriving(here + vec2(1.3, 0.0), 3.8)) is none
  expect grandma.ending(arriving(here, 4.0)) is none
  expect grandma.ending(arriving(here, 2.0, lean: 0.7)) == some(Outcome.toppled)
}

test "a hedge takes any speed, along its whole length" {
  (here, end) = (grandma.hedge(), each(-1.0, 1.0))
  expect grandma.ending(arriving(here + vec2(2.2 * end, -0.45), 7.0)) == some(Outcome.cushioned)
  expect grandma.ending(arriving(here + vec2(2.8 * end, 0.0), 7.0)) is none
  expect grandma.ending(arriving(here + vec2(0.0, -0.55), 7.0)) is none
}
