// Values that the tests of several modules share.
import ./angles { Angle }
import ./materials { Material }
import ./stacks { Rules, Stack }

// The textbooks' T300/5208 graphite and epoxy, made weaker in compression than in tension.
pub const graphite = Material {
  thickness_mm: 0.125,
  density_kg_m3: 1600.0,
  e1_gpa: 181.0,
  e2_gpa: 10.3,
  g12_gpa: 7.17,
  nu12: 0.28,
  alpha1_ppm_per_c: 0.02,
  alpha2_ppm_per_c: 22.5,
  xt_mpa: 1500.0,
  xc_mpa: 1200.0,
  yt_mpa: 40.0,
  yc_mpa: 246.0,
  s_mpa: 68.0,
}

pub fn stack_of(half: [Angle], middle: Angle? = none) -> Stack {
  rules = Rules { angles: half + [middle else 0], max_run: 1000 }
  Stack.mirror(half, middle, rules) else panic("a test's stack is balanced")
}
