import ../rules/push { Push }
import ../rules/ride { Ride }

test "the hardest pushes end well short of every tree" {
  trunks = trees(:green).map(tree => tree.base.xy())
  for heading in -40..=40 by 4 {
    for lean in -6..=6 by 2 {
      push = Push { heading: F64(heading), speed: 20.0, lean: F64(lean) }
      end = Ride(:green, push, Goal { relative: :sister, side: :left }).end().place
      expect trunks.all(trunk => (trunk - end).length() > 2.0)
    }
  }
}
