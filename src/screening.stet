// The search's shortcuts for finding the load that a stack carries. They're much quicker than
// `designs.approve`, which uses none of them.
import ./buckling { Plate, can_buckle }
import ./jobs { Job }
import ./laminates { Laminate, face_height }
import ./passing { pushes_or_shears, survives }
import ./stacks { Stack }
import ./strength

// Of the cases that were checked, this one has the least load factor.
pub data WorstCase { load_factor: F64, case: Size }

pub fn WorstCase.or_worse(self, other: WorstCase) -> WorstCase {
  if other.load_factor < @load_factor { other } else { self }
}

// Returns the case among these that cracks a ply soonest. Of all the plies at one angle, the first
// to fail is the top one or the bottom one, so it skips the others.
pub fn worst_for_plies(job: Job, laminate: Laminate, stack: Stack, cases: [Size]) -> WorstCase {
  proved require identical(laminate, Laminate(job.material, stack))
  claim if survives(job, stack) { result.load_factor >= 1.0 }

  var worst = WorstCase { load_factor: F64.infinity(), case: cases[0] }
  for group in laminate.groups() {
    invariant if survives(job, stack) { worst.load_factor >= 1.0 }

    first = stack.plies.find(group.angle) else panic("a group has plies")
    last = stack.plies.size - 1 - first
    prove identical(laminate.group(group.angle), group)

    top = face_height(first, stack.plies.size, job.material.thickness_mm)
    bottom = face_height(last + 1, stack.plies.size, job.material.thickness_mm)
    for case in cases {
      stress = laminate.stress(group, job.cases[case].load)
      upper = strength.limit(job.material, stress.cooling, stress.loading(top))
      worst = worst.or_worse(WorstCase { load_factor: upper.load_factor, case })
      if stress.per_height is none { continue }

      lower = strength.limit(job.material, stress.cooling, stress.loading(bottom))
      worst = worst.or_worse(WorstCase { load_factor: lower.load_factor, case })
    }
  }

  worst
}

// Returns the case among these that buckles the panel soonest.
pub fn worst_for_panel(job: Job, plate: Plate, cases: [Size]) -> WorstCase {
  claim result.load_factor >= 1.0 or any case in job.cases {
    pushes_or_shears(case.load) and plate.load_factor(case.load.forces) < 1.0
  }

  var worst = WorstCase { load_factor: F64.infinity(), case: cases[0] }
  for case in cases {
    forces = job.cases[case].load.forces
    if can_buckle(forces) {
      worst = worst.or_worse(WorstCase { load_factor: plate.load_factor(forces), case })
    }
  }

  worst
}
