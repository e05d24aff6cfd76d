// What it means for a stack to pass. The claims on approving and on the search rest on these
// definitions, so they mustn't call the code in those modules.
import ./buckling { Panel, Plate }
import ./jobs { Job }
import ./laminates { Laminate, Load }
import ./materials { Material }
import ./stacks { Stack, has_same_plies, obeys }
import ./strength { Limit }

// When and how the ply at `index` fails at one of the stack's faces, which are numbered from the
// top.
pub spec fn face_limit(
  material: Material,
  stack: Stack,
  index: Int,
  face: Int,
  load: Load,
) -> Limit {
  laminate = Laminate(material, stack)
  stress = laminate.stress(laminate.group(stack.plies[index]), load)
  height = (F64(stack.plies.size) / 2.0 - F64(face)) * material.thickness_mm
  strength.limit(material, stress.cooling, stress.loading(height))
}

// In every load case, both faces of the ply carry this many times the load, and the cooling stress.
pub spec fn carries(job: Job, stack: Stack, index: Int, factor: F64) -> Bool {
  every case in job.cases {
    factor <= face_limit(job.material, stack, index, index, case.load).load_factor
      and factor <= face_limit(job.material, stack, index, index + 1, case.load).load_factor
  }
}

pub spec fn survives(job: Job, stack: Stack) -> Bool {
  every index in 0..stack.plies.size { carries(job, stack, index, 1.0) }
}

pub spec fn pushes_or_shears(load: Load) -> Bool {
  load.forces.x < 0.0 or load.forces.y < 0.0 or load.forces.xy != 0.0
}

pub spec fn plate_of(job: Job, stack: Stack, panel: Panel) -> Plate {
  Plate(panel, Laminate(job.material, stack).bending)
}

// In every case that can buckle the panel, the stack can be judged, and carries this many times the
// load.
pub spec fn stays_flat(job: Job, stack: Stack, factor: F64) -> Bool {
  panel = job.panel else return true
  plate = plate_of(job, stack, panel)
  every case in job.cases {
    if pushes_or_shears(case.load) {
      plate.twist <= 0.2 and factor <= plate.load_factor(case.load.forces)
    }
  }
}

// Every Stack is symmetric and balanced too.
pub spec fn passes(job: Job, stack: Stack) -> Bool {
  obeys(stack.plies, job.rules) and survives(job, stack) and stays_flat(job, stack, 1.0)
}

pub proof fn any_order_survives(job: Job, stack: Stack, reordered: Stack) {
  require not job.has_bending(), has_same_plies(reordered, stack), survives(job, stack)
  claim survives(job, reordered)

  prove every index, angle in reordered.plies { carries(job, reordered, index, 1.0) } by {
    twin = stack.plies.find(angle) else 0
    prove stack.plies[twin] == angle and carries(job, stack, twin, 1.0)
    prove every case in job.cases {
      1.0 <= face_limit(job.material, reordered, index, index, case.load).load_factor
        and 1.0 <= face_limit(job.material, reordered, index, index + 1, case.load).load_factor
    } by {
      laminates.order_only_affects_bending(job.material, reordered, stack, angle, case.load)
      prove 1.0 <= face_limit(job.material, stack, twin, twin, case.load).load_factor
    }
  }
}
