import ./matrices { Vector }
import ./model
import ./samples { Directions, Drawn, DrawnPly, drawn_stack, job_of, pull, stack_of }

test "two plies carry just what their fibers can" {
  expect approve(job_of([0], 2, [pull(374.9)]), stack_of([0])) is not none
  expect approve(job_of([0], 2, [pull(375.1)]), stack_of([0])) is none
}

test "one bad load case, cooling or a broken rule is enough to refuse a stack" {
  stack = stack_of([0, 90])
  expect approve(job_of([0, 90], 2, [pull(100.0), pull(-100.0)]), stack) is not none
  expect approve(job_of([0, 90], 2, [pull(100.0), pull(-1000.0)]), stack) is none
  expect approve(job_of([0, 90], 2, [pull(100.0, -150.0)]), stack) is none
  expect approve(job_of([0, 90], 1, [pull(100.0)]), stack) is none
  expect approve(job_of([0], 2, [pull(100.0)]), stack) is none
}

test "a positive moment stretches the top ply and crushes the bottom one" {
  bend = Load { ..pull(0.0), moments: Vector { x: 10.0 } }
  verdicts = judge(job_of([0], 2, [pull(1.0), bend]), stack_of([0]))
  expect verdicts.map(verdict => (verdict.limit.mode, verdict.case))
    == [(:fiber_tension, 1), (:fiber_compression, 1)]
}

test "every ply's load factor, worst case and manner of failure match the model's" (
  ply: DrawnPly,
  directions: Directions,
  has_middle: Bool,
  cases: [Drawn; 3],
) {
  stack = drawn_stack(directions, has_middle)
  job = job_of(stack.plies, 100, cases.map(case => case.load(10.0, 2.0)), ply.material())
  faces = model.faces(job, stack.plies)
  for index, verdict in judge(job, stack) {
    own = faces.filter(face => face.ply == index)
    expect model.agree(verdict.limit.load_factor, model.least_factor(own))
    if verdict.limit.load_factor.is_finite() {
      expect model.fails_first(job.material, own, verdict.case, verdict.limit.mode.label)
    }
  }

  expect model.agree(least_load_factor(job, stack), model.least_factor(faces))
  expect (cooling_share(job, stack) - model.cooling_share(job.material, faces)).abs() < 1e-9
}

// The search tries one order of each mix. If another were a last digit stronger, it might pass.
test "with no bending, the order of the plies doesn't change a load factor at all" (
  ply: DrawnPly,
  directions: Directions,
  has_middle: Bool,
  case: Drawn,
) {
  stack = drawn_stack(directions, has_middle)
  inside_out = stack_of(stack.half().reversed(), stack.middle())
  job = job_of(stack.plies, 100, [case.load(10.0, 0.0)], ply.material())
  expect least_load_factor(job, stack) == least_load_factor(job, inside_out)
}

test "the ends of the ranges give a load factor, and not a NaN" {
  (modulus, strong) = (each(1e-12, 1e12), each(1e-12, 1e12))
  material = Material {
    ..samples.graphite,
    thickness_mm: each(1e-12, 1e12),
    e1_gpa: modulus,
    e2_gpa: modulus.clamp(1e-4, 1e4),
    g12_gpa: modulus,
    nu12: 0.0,
    alpha2_ppm_per_c: each(0.0, 1e12),
    xt_mpa: strong,
    yt_mpa: strong,
    s_mpa: each(1e-12, 1e12),
  }

  part = Vector { x: each(0.0, 5e-324, 1e-160, 1e12), xy: each(0.0, -1e12) }
  load = Load { forces: part, moments: part, degrees_above_cure: each(0.0, -1.0, -1e12) }
  job = Job { ..job_of([0], 9, [load]), material }
  expect judge(job, stack_of([30, 0, -30], 90)).all(verdict => verdict.limit.load_factor >= 0.0)
}
