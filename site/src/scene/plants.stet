// The trees round the park, and the hedge.
import math { tau }
import random
import vectors { Vec3, vec2, vec3 }
import ../rules/goal { Goal, hedge_half_depth, hedge_half_length }
import ../rules/park { Park, Point, along, lawn_radii }
import ./figure { Figure, Rod, ball, placed, rod }
import ./outline

table Foliage | shade: Literal | body: Literal | light: Literal {
  oak         | "#3c7146"      | "#4d8650"     | "#69a05a"
  lime        | "#5c9048"      | "#74a850"     | "#94c063"
  beech       | "#35654f"      | "#447a58"     | "#5e9466"
  maple       | "#b98a3c"      | "#d3a447"     | "#e6c163"
  copper      | "#93402a"      | "#b85632"     | "#d9793f"
  amber       | "#bf6f2a"      | "#e08f30"     | "#f2b04c"
  spruce      | "#1f4f4c"      | "#2a625a"     | "#3f7d70"
  cherry      | "#d98fb0"      | "#eeaec8"     | "#fbd5df"
}

// How deep in the long grass the trees begin, to the sides and at the ends. No bicycle gets so far.
pub table tree_margin(park: Park) -> Point {
  :green    => vec2(17.0, 17.0)
  :hillside => vec2(27.0, 29.0)
  :valley   => vec2(7.0, 31.0)
}

pub fn trees(park: Park) -> List<Figure> {
  var rng = random.new(3)
  List.filled_by(70, i => {
    margin = tree_margin(park) + 9.0 * rng.float()
    place = outline.place_round(lawn_radii + margin, F64(i) / 70.0)
    model = match park {
      :green => round_tree(if i % 9 == 4 { :maple } else { Foliage.all[rng.below(3)] })
      :hillside => poplar([Foliage.maple, Foliage.copper, Foliage.amber][rng.below(3)])
      :valley => if i % 5 == 2 { round_tree(:cherry) } else { fir(:spruce) }
    }

    placed(model, park, place, scale: 0.8 + 0.6 * rng.float())
  })
}

const trunk: Rod = rod(vec3(0.0, 0.0, 0.1), vec3(0.0, 0.0, 3.0), 0.55, "#6d5340")

fn round_tree(leaves: Foliage) -> List<Rod> {
  [
    trunk,
    ball(vec3(1.4, 0.6, 4.0), 4.0, leaves.shade),
    ball(vec3(-1.3, -0.6, 4.1), 3.9, leaves.body),
    ball(vec3(0.2, 0.2, 5.7), 4.3, leaves.body),
    ball(vec3(-0.7, -0.8, 5.9), 2.7, leaves.light),
  ]
}

fn poplar(leaves: Foliage) -> List<Rod> {
  [
    trunk,
    rod(vec3(0.4, 0.3, 3.6), vec3(0.3, 0.3, 8.0), 2.8, leaves.shade),
    rod(vec3(-0.2, -0.2, 3.6), vec3(-0.1, -0.1, 9.2), 2.6, leaves.body),
    rod(vec3(0.0, 0.0, 9.0), vec3(0.0, 0.0, 11.2), 1.6, leaves.body),
    rod(vec3(-0.6, -0.9, 5.5), vec3(-0.4, -0.9, 8.5), 1.2, leaves.light),
  ]
}

// Its boughs slope down and out from the top, which makes it a cone from any side.
fn fir(leaves: Foliage) -> List<Rod> {
  boughs = List.filled_by(6, i => {
    tip = Vec3.of(along(tau * (F64(i) + 0.25) / 6.0) * 1.9, 2.2)
    color = if tip.x > 1.0 {
      leaves.shade
    } else if tip.x < -1.0 {
      leaves.light
    } else {
      leaves.body
    }

    rod(tip.mix(vec3(0.0, 0.0, 9.0), 0.9), tip, 1.25, color)
  })

  boughs + [trunk, rod(vec3(0.0, 0.0, 7.0), vec3(0.0, 0.0, 9.4), 0.6, leaves.body)]
}

// It grows in pots, which is how it follows the family down the park. It shakes for a moment after
// it's hit.
pub fn hedge(park: Park, goal: Goal, seconds_since_hit: F64?) -> List<Figure> {
  List.filled_by(9, i => {
    x = hedge_half_length * F64(i - 4) / 4.0
    sway = seconds_since_hit.map(t => 0.3 * (-2.5 * t).exp() * (t * (13.0 + x)).sin()) else 0.0
    placed(bush(i, sway), park, goal.hedge() + vec2(x, 0.0))
  })
}

fn bush(number: Int, sway: F64) -> List<Rod> {
  leaves = if number % 2 == 0 { Foliage.oak } else { Foliage.beech }
  quirk = (2.7 * F64(number)).sin()
  top = 0.95 + 0.06 * quirk
  [
    rod(vec3(0.0, 0.0, 0.12), vec3(0.0, 0.0, 0.3), 0.4, "#c0714a"),
    rod(vec3(0.0, 0.0, 0.66), vec3(0.0, sway, top), 2.0 * hedge_half_depth, leaves.body),
    ball(vec3(-0.08, sway - 0.2, top + 0.2), 0.5, leaves.light),
    ball(vec3(0.15, sway - 0.42, 0.8 + 0.25 * quirk), 0.11, "#fbd5df"),
  ]
}
