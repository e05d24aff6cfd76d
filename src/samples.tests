// Values that the tests of several modules share.
import ./angles { Angle }
import ./jobs { Job, LoadCase }
import ./laminates { Load }
import ./materials { Material }
import ./matrices { Vector }
import ./stacks { Rules, Stack }

// The textbooks' T300/5208 graphite and epoxy, made weaker in compression than in tension.
pub const graphite = Material {
  thickness_mm: 0.125,
  density_kg_m3: 1600.0,
  e1_gpa: 181.0,
  e2_gpa: 10.3,
  g12_gpa: 7.17,
  nu12: 0.28,
  alpha1_ppm_per_c: 0.02,
  alpha2_ppm_per_c: 22.5,
  xt_mpa: 1500.0,
  xc_mpa: 1200.0,
  yt_mpa: 40.0,
  yc_mpa: 246.0,
  s_mpa: 68.0,
}

// The ply in examples/panel.json. Its fibers shrink as they warm.
pub const carbon = Material {
  ..graphite,
  e1_gpa: 135.0,
  e2_gpa: 10.0,
  g12_gpa: 5.0,
  nu12: 0.3,
  alpha1_ppm_per_c: -0.3,
  alpha2_ppm_per_c: 28.0,
  yt_mpa: 60.0,
  yc_mpa: 250.0,
  s_mpa: 70.0,
}

pub fn stack_of(half: [Angle], middle: Angle? = none) -> Stack {
  rules = Rules { angles: half + [middle else 0], max_run: 1000 }
  Stack.mirror(half, middle, rules) else panic("a test's stack is balanced")
}

type Level = Int where -9 <= it <= 9
type Chill = Int where 0 <= it <= 20

// A generated load case. The coldest ones crack a cross-ply with no load at all.
pub data Drawn { forces: [Level; 3], moments: [Level; 3], chill: Chill }

pub fn Drawn.load(self, force_step: F64, moment_step: F64) -> Load {
  Load {
    forces: vector_of(@forces).scaled(force_step),
    moments: vector_of(@moments).scaled(moment_step),
    degrees_above_cure: -10.0 * F64(@chill),
  }
}

fn vector_of(levels: [Level]) -> Vector {
  Vector { x: F64(levels[0]), y: F64(levels[1]), xy: F64(levels[2]) }
}

pub fn pull(newtons_per_mm: F64, degrees_above_cure: F64 = 0.0) -> Load {
  Load { forces: Vector { x: newtons_per_mm }, moments: Vector {}, degrees_above_cure }
}

pub fn job_of(angles: List<Angle>, max_run: Int, loads: [Load]) -> Job {
  cases = loads.map(load => LoadCase { name: "test", load })
  Job { material: graphite, rules: Rules { angles, max_run }, cases }
}
