// Judges a stack against a job, at every face of every ply and in every load case. Only `approve`
// can make a Design, and only a Design is proposed.
import ./buckling { Plate, can_buckle, max_twist }
import ./jobs { Job }
import ./laminates { Laminate, Load, face_height }
import ./materials { Material }
import ./passing { carries, face_limit, passes, plate_of, pushes_or_shears }
import ./stacks { Stack }
import ./strength { Limit, rounding_error }

// A ply's limit in the load case that's worst for it.
pub data Verdict { limit: Limit, case: Size }

// The panel buckles at this many times the load of this case, and no sooner in any other.
pub data Buckling { load_factor: F64, case: Size }

// A stack is exempt if the job has no panel, or no case that can buckle it. One that twists too
// much can't be judged.
pub type Stability = exempt | twists | buckles(Buckling)

// There's one verdict for each ply.
pub type Design {
  pub readonly stack: Stack,
  pub readonly verdicts: List<Verdict>,
  pub readonly stability: Stability,
}

// The ply carries what its verdict says, and in the case that the verdict names, one of its faces
// fails at just that load factor and in that manner.
spec fn is_worst(verdict: Verdict, job: Job, stack: Stack, index: Int) -> Bool {
  case = job.cases.get(verdict.case) else return false
  top = face_limit(job.material, stack, index, index, case.load)
  bottom = face_limit(job.material, stack, index, index + 1, case.load)
  carries(job, stack, index, verdict.limit.load_factor)
    and (verdict.limit == top or verdict.limit == bottom)
}

// This is the ply's own verdict, and no ply fails sooner, at either face or in any case.
pub spec fn fails_first(verdict: Verdict, job: Job, stack: Stack, index: Int) -> Bool {
  0 <= index < stack.plies.size
    and is_worst(verdict, job, stack, index)
    and every other in 0..stack.plies.size { carries(job, stack, other, verdict.limit.load_factor) }
}

pub spec fn describes(stability: Stability, job: Job, stack: Stack) -> Bool {
  panel = job.panel else return stability is :exempt
  plate = plate_of(job, stack, panel)
  match stability {
    :exempt => every case in job.cases { not pushes_or_shears(case.load) }
    :twists => not (plate.twist <= 0.2) and any case in job.cases { pushes_or_shears(case.load) }
    :buckles(buckle) => plate.twist <= 0.2 and is_least_buckling(buckle, job, plate)
  }
}

spec fn is_least_buckling(buckle: Buckling, job: Job, plate: Plate) -> Bool {
  is_reached(buckle, job, plate) and every case in job.cases {
    if pushes_or_shears(case.load) { buckle.load_factor <= plate.load_factor(case.load.forces) }
  }
}

// Some case buckles the plate at just this factor. So does the one that's named, apart from
// rounding.
spec fn is_reached(buckle: Buckling, job: Job, plate: Plate) -> Bool {
  named = job.cases.get(buckle.case) else return false
  pushes_or_shears(named.load)
    and plate.load_factor(named.load.forces) <= buckle.load_factor * (1.0 + 1e-13)
    and any case in job.cases {
      pushes_or_shears(case.load) and buckle.load_factor == plate.load_factor(case.load.forces)
    }
}

pub spec fn is_true_to(design: Design, job: Job) -> Bool {
  describes(design.stability, job, design.stack)
    and design.verdicts.size == design.stack.plies.size
    and every index, verdict in design.verdicts {
      verdict.limit.load_factor >= 1.0 and is_worst(verdict, job, design.stack, index)
    }
}

// Returns the design, or none if the stack breaks one of the job's rules, any ply fails or the
// panel may buckle. It takes nothing on trust from the search that proposed the stack.
pub fn approve(job: Job, proposed: Stack) -> Design? {
  claim (result is not none) == passes(job, proposed)
  claim if result is some(design) { design.stack == proposed and is_true_to(design, job) }

  proof stacks.is_its_half_mirrored(proposed)
  stack = try Stack.mirror(proposed.half(), proposed.middle(), job.rules)
  prove identical(stack, proposed)
  verdicts = judge(job, stack)
  if not verdicts.all(verdict => verdict.limit.load_factor >= 1.0) { return none }

  stability = judge_stability(job, Laminate(job.material, stack), stack)
  if not stability.is_enough() { return none }
  Design { stack, verdicts, stability }
}

fn Stability.is_enough(self) -> Bool {
  match self {
    :exempt => true
    :twists => false
    :buckles(buckle) => buckle.load_factor >= 1.0
  }
}

pub fn judge_stability(job: Job, laminate: Laminate, stack: Stack) -> Stability {
  proved require identical(laminate, Laminate(job.material, stack))
  claim describes(result, job, stack)

  plate = plate_to_judge(job, laminate) else return :exempt
  if plate.twist <= max_twist { :buckles(least_buckling(job, plate)) } else { :twists }
}

// Returns none if the job has no panel, or no case that can buckle it.
pub fn plate_to_judge(job: Job, laminate: Laminate) -> Plate? {
  if not job.can_buckle() { return none }
  Plate(try job.panel, laminate.bending)
}

fn least_buckling(job: Job, plate: Plate) -> Buckling {
  proved require job.can_buckle()
  claim is_least_buckling(result, job, plate)

  // This goes backward, so that it ends on the first of the cases that tie, apart from rounding.
  var least = F64.infinity(), first = 0
  for index, case in reverse job.cases {
    invariant least >= 0.0
    invariant every later in job.cases[index..] {
      if pushes_or_shears(later.load) { least <= plate.load_factor(later.load.forces) }
    }

    invariant if job.cases[index..].any(later => can_buckle(later.load.forces)) {
      is_reached(Buckling { load_factor: least, case: first }, job, plate)
    } else {
      least == F64.infinity()
    }

    if not can_buckle(case.load.forces) { continue }

    load_factor = plate.load_factor(case.load.forces)
    least = min(least, load_factor)
    if load_factor <= least * (1.0 + rounding_error) { first = index }
  }

  Buckling { load_factor: least, case: first }
}

// Returns each ply's verdict, from the top down.
pub fn judge(job: Job, stack: Stack) -> List<Verdict> {
  claim result.size == stack.plies.size
  claim every index, verdict in result { is_worst(verdict, job, stack, index) }

  laminate = Laminate(job.material, stack)
  var verdicts = List<Verdict>()
  for index in 0..stack.plies.size { verdicts.push(judge_ply(job, laminate, stack, index)) }
  verdicts
}

fn judge_ply(job: Job, laminate: Laminate, stack: Stack, index: Int) -> Verdict {
  proved require identical(laminate, Laminate(job.material, stack))
  claim is_worst(result, job, stack, index)

  var worst = Verdict {
    limit: ply_limit(job.material, laminate, stack, index, job.cases[0].load),
    case: 0,
  }

  for case in 1..job.cases.size {
    limit = ply_limit(job.material, laminate, stack, index, job.cases[case].load)
    if limit.load_factor < worst.limit.load_factor { worst = Verdict { limit, case } }
  }

  worst
}

// Stress is linear through a ply, so the ply is weakest at one of its two faces.
fn ply_limit(
  material: Material,
  laminate: Laminate,
  stack: Stack,
  index: Int,
  load: Load,
) -> Limit {
  proved require identical(laminate, Laminate(material, stack))
  spec upper = face_limit(material, stack, index, index, load)
  spec lower = face_limit(material, stack, index, index + 1, load)
  claim result == upper or result == lower
  claim result.load_factor <= upper.load_factor and result.load_factor <= lower.load_factor
  claim not result.load_factor.is_nan()

  stress = laminate.stress(laminate.group(stack.plies[index]), load)
  top = face_height(index, stack.plies.size, material.thickness_mm)
  bottom = face_height(index + 1, stack.plies.size, material.thickness_mm)
  weaker(
    strength.limit(material, stress.cooling, stress.loading(top)),
    strength.limit(material, stress.cooling, stress.loading(bottom)),
  )
}

fn weaker(a: Limit, b: Limit) -> Limit {
  claim result.load_factor <= a.load_factor and result.load_factor <= b.load_factor

  if a.load_factor.is_nan() or b.load_factor.is_nan() {
    panic("the ranges of a job's numbers keep the arithmetic finite")
  }

  if b.load_factor < a.load_factor { b } else { a }
}

// Returns the most of any ply's strength that's used with no load, at any case's temperature.
pub fn cooling_share(job: Job, stack: Stack) -> F64 {
  laminate = Laminate(job.material, stack)
  var most = 0.0
  for case in job.cases {
    for group in laminate.groups() {
      most = max(most, strength.share_used(job.material, laminate.stress(group, case.load).cooling))
    }
  }

  most
}
