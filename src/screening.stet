// The search's shortcuts for scoring a stack. It looks at just the plies that can fail first, and
// at just enough load cases to see that the stack loses. `designs.approve` uses none of this.
import ./buckling { Plate, can_buckle, max_twist }
import ./case_order { CaseOrder }
import ./designs { plate_to_judge }
import ./jobs { Job }
import ./laminates { Laminate, face_height }
import ./passing { passes, pushes_or_shears, survives }
import ./scores { Score }
import ./stacks { Stack }
import ./strength

// Every stack is checked in at least this many load cases, which is enough to steer annealing.
const batch_size = 8

// If the stack outranks `rival`, or there's none, its score is exact. Otherwise it may be too high,
// since it leaves out the cases that weren't reached.
pub fn score(job: Job, stack: Stack, rival: Score?, edit order: CaseOrder) -> Score {
  claim if passes(job, stack) { result.load_factor >= 1.0 }

  laminate = Laminate(job.material, stack)
  plate = plate_to_judge(job, laminate)
  if plate is some(bent) and not (bent.twist <= max_twist) {
    return Score { load_factor: 0.0, twist: bent.twist }
  }

  worst = check_until_beaten(job, laminate, stack, plate, order, rival)
  order.put_first(worst.for_panel.case)
  order.put_first(worst.for_plies.case)
  worst.score(plate)
}

// Checks the cases a batch at a time, and stops once the stack doesn't outrank `rival`.
fn check_until_beaten(
  job: Job,
  laminate: Laminate,
  stack: Stack,
  plate: Plate?,
  order: CaseOrder,
  rival: Score?,
) -> WorstCases {
  proved require identical(laminate, Laminate(job.material, stack))
  proved require identical(plate, plate_to_judge(job, laminate))
  claim if passes(job, stack) { result.are_carried() }

  unchecked = WorstCase { load_factor: F64.infinity(), case: order.cases[0] }
  var worst = WorstCases { for_plies: unchecked, for_panel: unchecked }
  for batch in order.cases.chunks(batch_size) {
    worst.for_plies = worst.for_plies.or_worse(worst_for_plies(job, laminate, stack, batch))
    if plate is some(bent) {
      worst.for_panel = worst.for_panel.or_worse(worst_for_panel(job, bent, batch))
    }

    if rival is some(holder) and not worst.score(plate).outranks(holder) { break }
  }

  worst
}

data WorstCases { for_plies: WorstCase, for_panel: WorstCase }

spec fn WorstCases.are_carried(self) -> Bool {
  @for_plies.load_factor >= 1.0 and @for_panel.load_factor >= 1.0
}

fn WorstCases.score(self, plate: Plate?) -> Score {
  (crack, buckle) = (@for_plies.load_factor, @for_panel.load_factor)
  bent = plate else return Score { load_factor: crack }
  Score { load_factor: min(crack, buckle), other_factor: max(crack, buckle), twist: bent.twist }
}

// Of the cases that were checked, this one has the least load factor.
data WorstCase { load_factor: F64, case: Size }

fn WorstCase.or_worse(self, other: WorstCase) -> WorstCase {
  if other.load_factor < @load_factor { other } else { self }
}

// Returns the case among these that cracks a ply soonest. Of all the plies at one angle, the first
// to fail is the top one or the bottom one, so it skips the others.
fn worst_for_plies(job: Job, laminate: Laminate, stack: Stack, cases: [Size]) -> WorstCase {
  proved require identical(laminate, Laminate(job.material, stack))
  claim if survives(job, stack) { result.load_factor >= 1.0 }

  var worst = WorstCase { load_factor: F64.infinity(), case: cases[0] }
  for group in laminate.groups() {
    invariant if survives(job, stack) { worst.load_factor >= 1.0 }

    first = stack.plies.find(group.angle) else panic("a group has plies")
    last = stack.plies.size - 1 - first
    prove identical(laminate.group(group.angle), group)

    top = face_height(first, stack.plies.size, job.material.thickness_mm)
    bottom = face_height(last + 1, stack.plies.size, job.material.thickness_mm)
    for case in cases {
      stress = laminate.stress(group, job.cases[case].load)
      upper = strength.limit(job.material, stress.cooling, stress.loading(top))
      worst = worst.or_worse(WorstCase { load_factor: upper.load_factor, case })
      if stress.per_height is none { continue }

      lower = strength.limit(job.material, stress.cooling, stress.loading(bottom))
      worst = worst.or_worse(WorstCase { load_factor: lower.load_factor, case })
    }
  }

  worst
}

// Returns the case among these that buckles the panel soonest.
fn worst_for_panel(job: Job, plate: Plate, cases: [Size]) -> WorstCase {
  claim result.load_factor >= 1.0 or any case in job.cases {
    pushes_or_shears(case.load) and plate.load_factor(case.load.forces) < 1.0
  }

  var worst = WorstCase { load_factor: F64.infinity(), case: cases[0] }
  for case in cases {
    forces = job.cases[case].load.forces
    if can_buckle(forces) {
      worst = worst.or_worse(WorstCase { load_factor: plate.load_factor(forces), case })
    }
  }

  worst
}
