// The sun gets lower with every ride, and never quite sets.
import vectors { Vec3, vec2, vec3 }
import ../rules/park { Point }

// `lateness` goes from 0 just after lunch toward 1 at sunset.
pub type Daylight { lateness: F64 }

pub fn Daylight.new(rides: Size) -> Daylight {
  Daylight { lateness: 1.0 - (-F64(rides) / 22.0).exp() }
}

// Where the shadow of something one meter high ends.
pub fn Daylight.slant(self) -> Point { vec2(0.65, -0.25) * (1.0 + 2.2 * @lateness) }

pub fn Daylight.high_sky(self) -> Text {
  @color(vec3(142.0, 200.0, 234.0), vec3(190.0, 165.0, 215.0))
}

pub fn Daylight.low_sky(self) -> Text {
  @color(vec3(238.0, 246.0, 233.0), vec3(255.0, 200.0, 125.0))
}

// A warm glaze for the whole picture.
pub fn Daylight.glow(self) -> Text { "rgb(255 140 50 / {0.2 * @lateness})" }

fn Daylight.color(self, early: Vec3<F64>, late: Vec3<F64>) -> Text {
  mixed = early.mix(late, @lateness)
  "rgb({mixed.x} {mixed.y} {mixed.z})"
}

expect Daylight(0).low_sky() == "rgb(238 246 233)"
expect Daylight(100_000).low_sky() == "rgb(255 200 125)"
