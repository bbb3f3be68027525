import vectors { vec2 }
import ../rules/goal { Relative, Side }
import ./camera { Lens }

test "the start, the relative and the hedge are all in view while aiming, on any screen" {
  goal = Goal { relative: each(Relative.all), side: each(Side.all) }
  lens = Lens(aiming(goal), each(vec2(1280.0, 680.0), vec2(390.0, 540.0)))
  for place in [vec2(0.0, -2.8), goal.place(), goal.hedge()] {
    expect lens.see(on_ground(place)) is some(seen) and lens.frames(seen, 0.0)
  }
}
