import ./case_order { CaseOrder }
import ./matrices { Vector }
import ./model
import ./samples { Directions, Drawn, DrawnPly, drawn_stack, job_of, pull, stack_of, with_panel }
import ./screening

test "two plies carry just what their fibers can" {
  expect approve(job_of([0], 2, [pull(374.9)]), stack_of([0])) is not none
  expect approve(job_of([0], 2, [pull(375.1)]), stack_of([0])) is none
}

test "one bad load case, cooling or a broken rule is enough to refuse a stack" {
  stack = stack_of([0, 90])
  expect approve(job_of([0, 90], 2, [pull(100.0), pull(-100.0)]), stack) is not none
  expect approve(job_of([0, 90], 2, [pull(100.0), pull(-1000.0)]), stack) is none
  expect approve(job_of([0, 90], 2, [pull(100.0, -150.0)]), stack) is none
  expect approve(job_of([0, 90], 1, [pull(100.0)]), stack) is none
  expect approve(job_of([0], 2, [pull(100.0)]), stack) is none
}

test "a positive moment stretches the top ply and crushes the bottom one" {
  bend = Load { ..pull(0.0), moments: Vector { x: 10.0 } }
  verdicts = judge(job_of([0], 2, [pull(1.0), bend]), stack_of([0]))
  expect verdicts.map(verdict => (verdict.limit.mode, verdict.case))
    == [(:fiber_tension, 1), (:fiber_compression, 1)]
}

// This is the factor that the search's shortcuts give.
fn ply_factor(job: Job, stack: Stack) -> F64 {
  var order = CaseOrder(job)
  screening.score(job, stack, none, edit order).load_factor
}

test "every ply's load factor, worst case and manner of failure match the model's" (
  ply: DrawnPly,
  directions: Directions,
  has_middle: Bool,
  cases: [Drawn; 3],
) {
  stack = drawn_stack(directions, has_middle)
  job = job_of(stack.plies, 100, cases.map(case => case.load(10.0, 2.0)), ply.material())
  faces = model.faces(job, stack.plies)
  for index, verdict in judge(job, stack) {
    own = faces.filter(face => face.ply == index)
    expect model.agree(verdict.limit.load_factor, model.least_factor(own))
    if verdict.limit.load_factor.is_finite() {
      expect model.fails_first(job.material, own, verdict.case, verdict.limit.mode.label)
    }
  }

  expect model.agree(ply_factor(job, stack), model.least_factor(faces))
  expect (cooling_share(job, stack) - model.cooling_share(job.material, faces)).abs() < 1e-9
}

// The search tries one order of each mix. If another were a last digit stronger, it might pass.
test "with no bending, the order of the plies doesn't change a load factor at all" (
  ply: DrawnPly,
  directions: Directions,
  has_middle: Bool,
  case: Drawn,
) {
  stack = drawn_stack(directions, has_middle)
  inside_out = stack_of(stack.half().reversed(), stack.middle())
  job = job_of(stack.plies, 100, [case.load(10.0, 0.0)], ply.material())
  expect ply_factor(job, stack) == ply_factor(job, inside_out)
}

test "the ends of the ranges give a load factor, and not a NaN" {
  (modulus, strong) = (each(1e-12, 1e12), each(1e-12, 1e12))
  material = Material {
    ..samples.graphite,
    thickness_mm: each(1e-12, 1e12),
    e1_gpa: modulus,
    e2_gpa: modulus.clamp(1e-4, 1e4),
    g12_gpa: modulus,
    nu12: 0.0,
    alpha2_ppm_per_c: each(0.0, 1e12),
    xt_mpa: strong,
    yt_mpa: strong,
    s_mpa: each(1e-12, 1e12),
  }

  part = Vector { x: each(0.0, 5e-324, 1e-160, 1e12), xy: each(0.0, -1e12) }
  load = Load { forces: part, moments: part, degrees_above_cure: each(0.0, -1.0, -1e12) }
  job = Job { ..job_of([0], 9, [load]), material }
  expect judge(job, stack_of([30, 0, -30], 90)).all(verdict => verdict.limit.load_factor >= 0.0)
}

fn stability_of(job: Job, stack: Stack) -> Stability {
  judge_stability(job, Laminate(job.material, stack), stack)
}

// By hand, it buckles in one half-wave each way, at π²·(Q11 + 2·Q12 + 4·Q66 + Q22)·h³ / (12·b²),
// which is 2.3299 N/mm. 95% of that is 2.2134.
test "a stack whose plies survive is refused if any case buckles its panel" {
  (stack, tension) = (stack_of([0, 0]), pull(100.0))
  expect approve(job_of([0], 4, [tension, pull(-2.22)]), stack) is not none
  expect approve(with_panel(job_of([0], 4, [tension, pull(-2.22)]), 100.0, 100.0), stack) is none
  expect approve(with_panel(job_of([0], 4, [tension, pull(-2.21)]), 100.0, 100.0), stack)
    is not none
}

test "twist only counts against a stack if a case can buckle its panel" {
  (forces, is_refused) = each(
    (Vector { x: 1.0, y: -0.0 }, false),
    (Vector { x: -1e-9, y: 1.0 }, true),
    (Vector { y: -5e-324 }, true),
    (Vector { x: 1.0, xy: -1e-9 }, true),
  )
  load = Load { forces, moments: Vector { x: -1.0, xy: 1.0 }, degrees_above_cure: -50.0 }
  job = with_panel(job_of([45, -45], 4, [load]), 100.0, 100.0)
  expect (approve(job, stack_of([45, -45, 45, -45])) is none) == is_refused
  expect approve(job, stack_of([45, -45, -45, 45])) is not none
}

// At ±45 degrees, a square panel is as stiff one way as the other, but it rounds differently.
test "of the cases that tie to buckle the panel, the first is named" {
  size = each(1e-320, 1.0, 3.0, 7.0)
  (along, across) = (pull(-size), Load { ..pull(0.0), forces: Vector { y: -size } })
  (first, second) = each((along, across), (across, along))
  job = with_panel(job_of([45, -45], 4, [pull(9.0), first, second]), 90.0, 90.0)
  expect stability_of(job, stack_of([45, -45, -45, 45])) is :buckles(buckle) and buckle.case == 1
}

test "a later case that buckles the panel a trace sooner is named" {
  job = with_panel(job_of([0], 4, [pull(-1.0), pull(-1.0 - 1e-12), pull(-0.5)]), 90.0, 90.0)
  expect stability_of(job, stack_of([0])) is :buckles(buckle) and buckle.case == 1
}
