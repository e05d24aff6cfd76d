// Values that the tests of several modules share.
import random
import ./angles { Angle }
import ./buckling { Panel }
import ./candidates { Candidate }
import ./case_order { CaseOrder }
import ./jobs { Job, LoadCase }
import ./laminates { Load }
import ./materials { Material }
import ./matrices { Vector }
import ./stacks { Rules, Stack }

// The textbooks' T300/5208 graphite and epoxy, made weaker in compression than in tension.
pub const graphite = Material {
  thickness_mm: 0.125,
  density_kg_m3: 1600.0,
  e1_gpa: 181.0,
  e2_gpa: 10.3,
  g12_gpa: 7.17,
  nu12: 0.28,
  alpha1_ppm_per_c: 0.02,
  alpha2_ppm_per_c: 22.5,
  xt_mpa: 1500.0,
  xc_mpa: 1200.0,
  yt_mpa: 40.0,
  yc_mpa: 246.0,
  s_mpa: 68.0,
}

// The ply in examples/panel.json. Its fibers shrink as they warm.
pub const carbon = Material {
  ..graphite,
  e1_gpa: 135.0,
  e2_gpa: 10.0,
  g12_gpa: 5.0,
  nu12: 0.3,
  alpha1_ppm_per_c: -0.3,
  alpha2_ppm_per_c: 28.0,
  yt_mpa: 60.0,
  yc_mpa: 250.0,
  s_mpa: 70.0,
}

// The textbooks' E-glass and epoxy. Its fibers expand as they warm.
pub const glass = Material {
  thickness_mm: 0.2,
  density_kg_m3: 1800.0,
  e1_gpa: 38.6,
  e2_gpa: 8.27,
  g12_gpa: 4.14,
  nu12: 0.26,
  alpha1_ppm_per_c: 8.6,
  alpha2_ppm_per_c: 22.1,
  xt_mpa: 1062.0,
  xc_mpa: 610.0,
  yt_mpa: 31.0,
  yc_mpa: 118.0,
  s_mpa: 72.0,
}

// No real ply is like this, but a job may give it. It reverses each comparison that real ones
// share.
const contrary = Material {
  ..glass,
  e2_gpa: 60.0,
  nu12: -0.2,
  alpha1_ppm_per_c: 45.0,
  xt_mpa: 110.0,
  xc_mpa: 140.0,
  yt_mpa: 700.0,
  yc_mpa: 400.0,
  s_mpa: 250.0,
}

type PlyKind = graphite | carbon | glass | contrary
type Nudge = Int where -3 <= it <= 3

// A generated ply. Each property is up to a third away from that of one of the plies above.
pub data DrawnPly { kind: PlyKind, nudges: [Nudge; 13] }

pub fn DrawnPly.material(self) -> Material {
  base = match @kind {
    :graphite => graphite
    :carbon => carbon
    :glass => glass
    :contrary => contrary
  }

  scales = @nudges.map(nudge => 1.1.powi(nudge))
  Material {
    thickness_mm: base.thickness_mm * scales[0],
    density_kg_m3: base.density_kg_m3 * scales[1],
    e1_gpa: base.e1_gpa * scales[2],
    e2_gpa: base.e2_gpa * scales[3],
    g12_gpa: base.g12_gpa * scales[4],
    nu12: base.nu12 * scales[5],
    alpha1_ppm_per_c: base.alpha1_ppm_per_c * scales[6],
    alpha2_ppm_per_c: base.alpha2_ppm_per_c * scales[7],
    xt_mpa: base.xt_mpa * scales[8],
    xc_mpa: base.xc_mpa * scales[9],
    yt_mpa: base.yt_mpa * scales[10],
    yc_mpa: base.yc_mpa * scales[11],
    s_mpa: base.s_mpa * scales[12],
  }
}

// Returns every multiple of the step, from just above -90 degrees up to 90. It has to divide 90.
pub fn evenly_spaced(step_degrees: Int) -> List<Angle> {
  List.filled_by(
    180 / step_degrees,
    i => angles.Degrees.units(((i + 1) * step_degrees - 90) * 10_000),
  )
}

pub fn stack_of(half: [Angle], middle: Angle? = none) -> Stack {
  rules = Rules { angles: half + [middle else 0], max_run: 1000 }
  Stack.mirror(half, middle, rules) else panic("a test's stack is balanced")
}

// With no rival, it's judged in every load case.
pub fn candidate_of(job: Job, half: [Angle], middle: Angle?) -> Candidate {
  var order = CaseOrder(job)
  Candidate.of(job, half, middle, none, edit order) else panic("a test's stack obeys the rules")
}

type Direction = Int where 0 <= it <= 12
pub type Directions = List<Direction> where 1 <= it.size <= 6

// The directions are multiples of 7.5 degrees. The opposite plies go inside all the others.
pub fn drawn_stack(directions: Directions, has_middle: Bool) -> Stack {
  outer: List<Angle> = directions.map(direction => angles.Degrees.units(direction * 75_000))
  inner = outer.filter(angles.is_slanted).map(angle => angles.opposite(angle))
  stack_of(outer + inner, if has_middle { 90 } else { none })
}

type SpanStep = Int where 0 <= it <= 12

// A generated panel. Each side is from 15 to 350 mm.
pub data DrawnPanel { length: SpanStep, width: SpanStep }

pub fn DrawnPanel.panel(self) -> Panel {
  Panel { length_mm: 15.0 * 1.3.powi(@length), width_mm: 15.0 * 1.3.powi(@width) }
}

type Level = Int where -9 <= it <= 9
type Chill = Int where 0 <= it <= 20

// What one level of a generated load is usually worth. The odd sizes of these steps keep a load
// from being exactly what a stack can carry.
pub const odd_force_step = 6.137
pub const odd_moment_step = 0.7193

// A generated load case. The coldest ones crack a cross-ply with no load at all.
pub data Drawn { forces: [Level; 3], moments: [Level; 3], chill: Chill }

pub fn Drawn.load(self, force_step: F64, moment_step: F64) -> Load {
  Load {
    forces: vector_of(@forces).scaled(force_step),
    moments: vector_of(@moments).scaled(moment_step),
    degrees_above_cure: -10.0 * F64(@chill),
  }
}

// Generated lists are mostly short, so these are drawn from a seed. Each is of about the same size,
// so that many of them limit some stack.
pub fn many_loads(seed: u64, count: Int, moment_step: F64) -> List<Load> {
  var rng = random.new(seed)
  List.filled_by(count, _ => {
    Drawn {
      forces: [rng.between(-9, 9), rng.between(-9, 9), rng.between(-9, 9)],
      moments: [rng.between(-9, 9), rng.between(-9, 9), rng.between(-9, 9)],
      chill: rng.between(0, 8),
    }.load(odd_force_step, moment_step)
  })
}

fn vector_of(levels: [Level]) -> Vector {
  Vector { x: F64(levels[0]), y: F64(levels[1]), xy: F64(levels[2]) }
}

pub fn pull(newtons_per_mm: F64, degrees_above_cure: F64 = 0.0) -> Load {
  Load { forces: Vector { x: newtons_per_mm }, moments: Vector {}, degrees_above_cure }
}

pub fn job_of(
  angles: List<Angle>,
  max_run: Int,
  loads: [Load],
  material: Material = graphite,
) -> Job {
  cases = List.filled_by(loads.size, i => LoadCase { name: "case {i}", load: loads[i] })
  Job { material, rules: Rules { angles, max_run }, cases, panel: none }
}

pub fn with_panel(job: Job, length_mm: F64, width_mm: F64) -> Job {
  Job { ..job, panel: Panel { length_mm, width_mm } }
}

pub fn with_outer(job: Job, outer: List<Angle>) -> Job {
  Job { ..job, rules: Rules { ..job.rules, outer } }
}

type AngleChoice = Int where 0 <= it <= 5
pub type OuterChoices = List<AngleChoice> where 1 <= it.size <= 3

// The outer plies are drawn from the job's angles. They may be unbalanced, or make too long a run.
pub fn with_drawn_outer(job: Job, choices: OuterChoices) -> Job {
  permitted = job.rules.angles
  with_outer(job, choices.map(choice => permitted[choice % permitted.size]))
}

type FamilyChoice = Int where 0 <= it <= 7
type FamilyChoices = List<FamilyChoice> where 1 <= it.size <= 3
type DrawnCases = List<Drawn> where 1 <= it.size <= 3
pub type SmallRun = Int where 1 <= it <= 4

// A generated job. It has at most six angles, so that the model can try all of its thin stacks.
pub data DrawnJob {
  ply: DrawnPly,
  families: FamilyChoices,
  max_run: SmallRun,
  cases: DrawnCases,
  bent_cases: [Bool; 3],
}

pub fn DrawnJob.job(self) -> Job {
  choices: List<Angle> = [0, 45, 90, 30, 60, 22.5, 80, 7.0001]
  var permitted = List<Angle>()
  for choice in @families {
    permitted.push_unique(choices[choice])
    permitted.push_unique(angles.opposite(choices[choice]))
  }

  loads = List.filled_by(
    @cases.size,
    i => @cases[i].load(odd_force_step, if @bent_cases[i] { odd_moment_step } else { 0.0 }),
  )
  job_of(permitted, @max_run, loads, @ply.material())
}
