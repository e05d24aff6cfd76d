import ./angles { Angle, Degrees }
import ./comparing { expect_as_good }
import ./laminates { Load }
import ./matrices { Vector }
import ./model
import ./ritz
import ./samples {
  Drawn, DrawnJob, DrawnPanel, OuterChoices, SmallRun, evenly_spaced, job_of, many_loads,
  odd_force_step, odd_moment_step, pull, with_outer, with_panel,
}

fn chosen(job: Job, max_plies: Int) -> Text {
  match choose(job, max_plies).finding {
    :passing(design) => design.stack.notation()
    :closest(closest) => "closest {closest.candidate.stack.notation()}"
    :none_built => "none built"
  }
}

fn method_at(job: Job, ply_count: Int) -> Method {
  method_for(job, ply_count, obstacles.up_to(job.rules, ply_count))
}

// Each ply carries 187.5 N/mm along its fibers.
test "a pull takes just enough plies along it" {
  expect chosen(job_of([0, 45, -45, 90], 9, [pull(180.0)]), 9) == "[(0)]s"
  expect chosen(job_of([0, 45, -45, 90], 9, [pull(190.0)]), 9) == "[0]s"
  expect chosen(job_of([90, 45, -45, 0], 9, [pull(900.0)]), 9) == "[0/0/(0)]s"
}

// Each ply carries 150 N/mm in compression. Rounding once cost -450 N/mm a fourth ply.
test "a load that's exactly what a stack can carry takes no extra ply, and a trace more does" {
  (ply_count, per_ply) = (each(1..=24), each(187.5, -150.0))
  (excess, needed) = each((0.0, ply_count), (1e-11, ply_count + 1))
  load = pull(F64(ply_count) * per_ply * (1.0 + excess), -100.0)
  outcome = choose(job_of([0], 99, [load], samples.carbon), 99)
  expect outcome.finding is :passing(design) and design.stack.plies.size == needed
  expect outcome.ruled_out == needed - 1
}

test "if nothing passes, the closest stack is reported" {
  expect chosen(job_of([0], 9, [pull(900.0)]), 4) == "closest [0/0]s"
  expect chosen(job_of([0], 3, [pull(900.0)]), 9) == "closest [0/(0)]s"
  expect chosen(job_of([45, -45], 1, [pull(1.0)]), 9) == "none built"
}

fn expect_models_choice(job: Job, max_plies: Int) {
  Outcome { finding, ruled_out, .. } = choose(job, max_plies)
  var closest = List<List<Angle>>(), can_be_built = false
  for size in 1..=max_plies {
    allowed = model.allowed_stacks(job, size)
    if not allowed.is_empty() { can_be_built = true }
    best = model.best_of(job, allowed) else continue
    closest.push(best)
    if model.rank(job, best).lesser < 1.0 { continue }

    :passing(design) = finding else panic("the model found a passing stack of {size} plies")
    expect design.stack.plies.size == size and ruled_out == size - 1
    found = samples.candidate_of(job, design.stack.half(), design.stack.middle())
    return expect_as_good(job, found, best)
  }

  expect ruled_out == max_plies
  if not can_be_built {
    expect finding is :none_built
    return
  }

  :closest(found) = finding else panic("the model built stacks, and none passes")
  nearest = found.candidate
  match model.best_of(job, closest) {
    some(best) => expect_as_good(job, nearest, best)
    none => { expect nearest.score.twists_too_much() }
  }
}

test "the choice is the model's lightest stack, and its strongest of that weight" (
  case: Drawn,
  max_run: SmallRun,
  has_bending: Bool,
) {
  // The odd sizes of these steps keep a load from being exactly what a stack can carry.
  job = job_of([0, 45, -45, 90], max_run, [case.load(6.1, if has_bending { 0.31 } else { 0.0 })])
  expect_models_choice(job, 13)
}

test "the choice is the model's for other plies and angles, and several load cases" (
  drawn: DrawnJob,
) {
  set_time_limit(120s)
  expect_models_choice(drawn.job(), 12)
}

test "with a panel, the choice is the model's lightest stack, and its best of that weight" (
  drawn: DrawnJob,
  panel: DrawnPanel,
) {
  set_time_limit(120s)
  expect_models_choice(Job { ..drawn.job(), panel: panel.panel() }, 11)
}

test "with outer plies, the choice is the model's lightest stack that has them, and its best" (
  drawn: DrawnJob,
  outer: OuterChoices,
  panel: DrawnPanel?,
) {
  set_time_limit(120s)
  job = Job { ..drawn.job(), panel: panel?.panel() }
  expect_models_choice(samples.with_drawn_outer(job, outer), 2 * outer.size + 9)
}

// The model has the same buckling formulas as the code, so it can't tell if they're too hopeful.
test "in a full solution of its plate, a proposed panel has all of its buckling margin" (
  drawn: DrawnJob,
  outer: OuterChoices?,
  panel: DrawnPanel,
) {
  set_time_limit(120s)
  plain = Job { ..drawn.job(), panel: panel.panel() }
  job = if outer is some(choices) { samples.with_drawn_outer(plain, choices) } else { plain }
  :passing(design) = choose(job, 2 * job.rules.outer.size + 11).finding else return
  :buckles(buckle) = design.stability else return
  d = model.bending_stiffness(job.material, design.stack.plies)
  for case in job.cases {
    expect ritz.stays_flat(d, panel.panel(), case.load.forces.scaled(buckle.load_factor * 0.999))
  }
}

test "with many load cases, the choice is still the model's" (
  seed: u64,
  has_bending: Bool,
  outer: OuterChoices?,
  panel: DrawnPanel?,
) {
  set_time_limit(120s)
  loads = many_loads(seed, 30, if has_bending { odd_moment_step } else { 0.0 })
  plain = Job { ..job_of([0, 45, -45, 90], 3, loads, samples.carbon), panel: panel?.panel() }
  job = if outer is some(choices) { samples.with_drawn_outer(plain, choices) } else { plain }
  expect_models_choice(job, 2 * job.rules.outer.size + 7)
}

test "the plies between the outer ones balance them and break up their runs, or there are none" {
  job = job_of([0, 45, -45, 90], 2, [pull(1.0)])
  expect chosen(with_outer(job, [90]), 9) == "[90]s"
  expect chosen(with_outer(job, [45]), 9) == "[45/-45]s"
  expect chosen(with_outer(job, [0, 0]), 9) == "[0/0/(90)]s"
  expect chosen(with_outer(job, [45, 45]), 9) == "[45/45/-45/-45/(0)]s"
}

test "outer plies that aren't permitted, or make too long a run, rule out every stack" {
  job = with_outer(job_of([0, 45, -45, 90], 2, [pull(1.0)]), each([30, -30], [0, 0, 0, 90]))
  expect choose(job, 200) is Outcome { finding: :none_built, ruled_out: 200, .. }
}

test "a thickness that's too thin to balance the outer plies is ruled out, and not annealed" {
  job = with_outer(job_of([0, 45, -45, 90], 24, [pull(1.0)]), [45; 12])
  outcome = choose(job, 200)
  expect outcome.finding is :passing(design) and design.stack.plies.size == 48
  expect outcome.ruled_out == 47
}

test "with outer plies, annealing starts no sooner than it does without them for a moment" {
  permitted = evenly_spaced(each(1, 5, 15, 45, 90))
  max_run = each(1, 3)
  bent = job_of(permitted, max_run, [Load { ..pull(1.0), moments: Vector { x: 1.0 } }])
  faced = with_outer(job_of(permitted, max_run, [pull(1.0)]), each([0], [90, 0, 90]))
  for ply_count in 1..=60 {
    expect method_at(faced, ply_count) != :annealing or method_at(bent, ply_count) == :annealing
  }
}

test "of the orders that are equally strong, the choice is the one that's hardest to buckle" {
  // A trace of bending makes them differ, by less than a billionth.
  pressure = Load {
    forces: Vector { x: 400.0, y: 200.0 },
    moments: Vector { y: each(0.0, 1e-9) },
    degrees_above_cure: -100.0,
  }

  suction = Load { ..pull(0.0), forces: Vector { x: -3.0, y: -5.0 } }
  job = job_of(each([0, 90], [90, 0]), 3, [pressure, suction], samples.carbon)
  expect chosen(with_panel(job, 60.0, 80.0), 13) == "[0/0/90/0/0/90/(0)]s"
}

// The claims would let it rule out nothing, and always say that it may have missed a stack.
test "with the usual angles, it tries every stack of up to 19 plies, or 200 with no bending" {
  flat = job_of([0, 45, -45, 90], 4, [pull(1.0)])
  for ply_count in 1..=200 { expect method_at(flat, ply_count) == :every_mix }

  twist = Load { ..pull(0.0), moments: Vector { xy: 1.0 } }
  bent = job_of([0, 45, -45, 90], 4, [pull(1.0), twist])
  for ply_count in 1..=19 { expect method_at(bent, ply_count) == :every_order }
}

test "a panel makes it try every order only if a case can buckle it" {
  (force, method) = each((1.0, Method.every_mix), (-1.0, Method.every_order))
  job = with_panel(job_of([0, 45, -45, 90], 4, [pull(force)]), 500.0, 150.0)
  for ply_count in 1..=19 { expect method_at(job, ply_count) == method }
}

// Annealing a thickness makes the report warn of missed stacks, and if it finds none at any, the
// report says that none can be built.
test "a thickness is only annealed if it has stacks, and then one of them is found" {
  set_time_limit(120s)
  straight: List<Angle> = each([], [0], [90], [90, 0])
  pairs = each(0, 1, 2, 89)
  permitted = straight + evenly_spaced(1).filter(angle => 0 < angle.abs() <= Degrees(pairs))
  if permitted.is_empty() { return }

  load = Load { ..pull(1e9), moments: Vector { x: each(0.0, 1.0) } }
  job = job_of(permitted, each(1..=3), [load])
  for ply_count in [1, 2, 3, 4, 5, 6, 7, 8, 9, 40, 41, 42, 43] {
    if method_at(job, ply_count) != :annealing { continue }
    expect best_stack(job, ply_count, :annealing, []) is some(found)
      and found.stack.plies.size == ply_count
      and model.is_allowed(job, found.stack.plies)
  }
}

test "with no bending, the best mix is as strong as the best order" (
  case: Drawn,
  max_run: SmallRun,
) {
  job = job_of([0, 30, -30, 60, -60, 90], max_run, [case.load(10.0, 0.0)])
  for ply_count in 8..=9 {
    (by_mix, by_order) = (best_of_every_mix(job, ply_count), best_of_every_order(job, ply_count))
    expect (by_mix is none) == (by_order is none)
    if by_mix is some(a) and by_order is some(b) {
      expect model.agree(a.score.load_factor, b.score.load_factor)
    }
  }
}

test "a thick stack gets just enough other plies to break up its runs" {
  :passing(design) =
    choose(job_of([0, 45, -45], 4, [pull(6000.0)]), 200).finding else panic("one passes")
  expect design.stack.plies.chunks_by(ply => ply).all(run => run.size <= 4)

  // Slanted plies come in fours. Eight would make nine runs, which can't hold this many at 0.
  expect design.stack.plies.count(ply => ply == 0) > 9 * 4
  expect design.stack.plies.count(ply => ply != 0) == 12
}
