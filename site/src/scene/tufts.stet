// The tufts of grass and the flowers. They're sown from fixed seeds, so they never move.
import random
import vectors { vec2 }
import ../rules/park { Park, Point, Surface, lawn_center, lawn_radii, patches_of }
import ./camera { Spot, on_ground }
import ./outline
import ./palette { Palette }
import ./plants { tree_margin }

// Tufts of one kind. Flowers are dots, and the rest are blades.
pub data Growth { color: Literal, height: F64, is_flower: Bool = false, roots: List<Spot> }

pub fn growths(park: Park) -> List<Growth> {
  palette = Palette(park)

  // Each place depends on how many were drawn before it. The far tufts came later than the rest, so
  // they have a generator of their own, or they'd have moved the light tufts and the flowers.
  var rng = random.new(7), far_rng = random.new(8)
  [
    Growth { color: palette.tuft, height: 0.09, roots: scattered(edit rng, park, 9000, :lawn) },
    Growth {
      color: palette.dark_tuft,
      height: 0.4,
      roots: tall_roots(edit rng, park) + far_roots(edit far_rng, park),
    },
    Growth {
      color: palette.light_tuft,
      height: 0.5,
      roots: tall_roots(edit rng, park) + far_roots(edit far_rng, park),
    },
    Growth {
      color: palette.flower,
      height: 0.06,
      is_flower: true,
      roots: scattered(edit rng, park, 1500, :lawn),
    },
    Growth {
      color: palette.rare_flower,
      height: 0.06,
      is_flower: true,
      roots: scattered(edit rng, park, 600, :lawn),
    },
  ]
}

// The meadow is a box of long grass round the lawn.
const meadow_radii: Point = lawn_radii + 14.0
const meadow_seeds = 2200

// The patches that a ride may meet get more tufts than the meadow does.
fn tall_roots(edit rng: random.Rng, park: Park) -> List<Spot> {
  var roots = scattered(edit rng, park, meadow_seeds, :long_grass, lawn_center, meadow_radii)
  for patch in patches_of(park) {
    roots.extend(scattered(edit rng, park, 70, :long_grass, patch.center, patch.radii))
  }

  roots
}

// The longest rides leave the meadow, so ahead of the start its tufts go on, just as thickly, until
// they're in among the trees. The corners are cut off, since no ground is painted under them.
fn far_roots(edit rng: random.Rng, park: Park) -> List<Spot> {
  radii = lawn_radii + tree_margin(park) + 8.0
  scale = radii / meadow_radii
  seeds = (F64(meadow_seeds) * scale.x * scale.y).to_int() else panic("it's a few thousand")
  scattered(edit rng, park, seeds, :long_grass, lawn_center, radii).filter(root => {
    offset = (root.xy() - lawn_center).abs()
    is_in_meadow = offset.x <= meadow_radii.x and offset.y <= meadow_radii.y
    root.y > 0.0 and not is_in_meadow and outline.encloses(radii, root.xy())
  })
}

// Throws seeds over a box, and keeps those that land on the surface.
fn scattered(
  edit rng: random.Rng,
  park: Park,
  seeds: Size,
  surface: Surface,
  center: Point = lawn_center,
  radii: Point = lawn_radii + 5.0,
) -> List<Spot> {
  places = List.filled_by(seeds, _ => center + (vec2(rng.float(), rng.float()) * 2.0 - 1.0) * radii)
  places.filter(place => park.surface_at(place) == surface).map(place => on_ground(park, place))
}
