import ./comparing { expect_as_good }
import ./designs { Design }
import ./laminates { Load }
import ./model
import ./reading
import ./report
import ./samples {
  Drawn, DrawnPanel, DrawnPly, OuterChoices, SmallRun, candidate_of, evenly_spaced, job_of,
  many_loads, odd_force_step, odd_moment_step, pull, with_outer, with_panel,
}
import ./search { best_of_every_order }

test "every change keeps a half balanced, and as thick as it was" (seed: u64) {
  var rng = random.new(seed), half: List<Angle> = [0, 30, -30, 90, 45, 0, -45]
  for _ in 0..50 {
    change(edit half, [0, 30, 45, 90], edit rng)
    expect half.size == 7
    expect half.all(angle => {
      half.count(ply => ply == angle) == half.count(ply => ply == opposite(angle))
    })
  }
}

test "it finds the stack that a pull needs, among every whole degree" {
  job = job_of(evenly_spaced(1), 20, [pull(1e5)])
  ply_count = each(1, 2, 9)
  expect best_found(job, ply_count, [])?.stack.plies == List.filled(ply_count, Angle(0))
}

test "it finds nothing where no stack can be built" {
  expect best_found(job_of([45, -45], 4, [pull(1.0)]), each(1, 6, 41), []) is none
  expect best_found(job_of([0, 90], 1, [pull(1.0)]), 40, []) is none
}

test "a thinner stack is thickened to just the size that's asked for" {
  job = job_of([0, 45, -45, 90], 4, [pull(100.0)])
  thinner = candidate_of(job, [45, -45, 0], each(none, 90))
  ply_count = each(8..=11)
  var annealer = Annealer(job, ply_count)
  expect annealer.best_thickened([thinner])?.stack.plies.size == ply_count
}

test "a thinner stack is thickened inside its outer plies" {
  job = with_outer(job_of([0, 45, -45, 90], 4, [pull(100.0)]), [90, 45])
  thinner = candidate_of(job, [90, 45, -45], none)
  var annealer = Annealer(job, 12)
  expect annealer.best_thickened([thinner])?.stack.plies.size == 12
}

// If it found none, the report would say that none can be built.
test "with outer plies, it finds a stack at each thickness where the model has one" (
  first: OuterChoices,
  then: OuterChoices,
  max_run: SmallRun,
) {
  set_time_limit(120s)
  permitted: List<Angle> = each([0, 90], [45, -45], [45, -45, 0], [30, -30, 60, -60])
  job = job_of(permitted, max_run, [pull(1e9)])
  faced = with_outer(job, (first + then).map(choice => permitted[choice % permitted.size]))
  for between in 0..=10 {
    ply_count = 2 * faced.rules.outer.size + between
    found = best_found(faced, ply_count, [])
    expect (found is none) == model.allowed_stacks(faced, ply_count).is_empty()
    if found is some(best) {
      expect best.stack.plies.size == ply_count and model.is_allowed(faced, best.stack.plies)
    }
  }
}

test "it finds one of the few stacks that undo the twist of one-sided outer plies" {
  loaded = with_outer(job_of([0, 45, -45, 90], 6, [pull(-1.0)], samples.carbon), [45; 6])
  job = with_panel(loaded, 100.0, 100.0)
  found = best_found(job, each(44..=46), []) else panic("the rules allow a stack")
  expect not model.twists_too_much(job, found.stack.plies)
}

// Annealing promises no best answer, so this uses fixed loads. It catches a change that weakens it.
test "annealing finds as strong a stack as trying every order does" {
  set_time_limit(120s)
  case = each(
    Drawn { forces: [9, 2, 3], moments: [4, 0, 0], chill: 5 },
    Drawn { forces: [-9, 3, 0], moments: [0, 5, -3], chill: 8 },
    Drawn { forces: [0, 0, 0], moments: [-9, 2, 5], chill: 0 },
  )
  job = job_of([0, 45, -45, 90], each(1, 3), [case.load(20.0, 5.0)])
  best = best_of_every_order(job, 15) else panic("the rules allow a stack")
  found = best_found(job, 15, []) else panic("annealing found no stack")
  expect model.agree(found.score.load_factor, best.score.load_factor)
}

const mostly_pushed = Drawn { forces: [-9, 2, 3], moments: [4, 0, 0], chill: 5 }
const sheared = Drawn { forces: [0, 0, 7], moments: [0, 0, 0], chill: 8 }
const mostly_pulled = Drawn { forces: [9, -3, 2], moments: [0, 0, 0], chill: 0 }

// With a max_run of 1, the loads are light enough for the best stack to pass, so they get every
// round. In the last two of these, a ply fails first, and so the orders of a mix tie.
test "with a panel, annealing finds as good a stack as trying every order does" {
  set_time_limit(120s)
  (span, max_run, load) = each(
    (300.0, 1, mostly_pushed.load(2.5, 0.625)),
    (300.0, 3, mostly_pushed.load(20.0, 5.0)),
    (200.0, 1, sheared.load(8.69, 0.0)),
    (200.0, 3, sheared.load(20.0, 0.0)),
    (20.0, 1, mostly_pulled.load(20.0, 0.0)),
    (20.0, 3, mostly_pulled.load(20.0, 0.0)),
  )
  job = with_panel(job_of([0, 45, -45, 90], max_run, [load]), 1.4 * span, span)
  best = best_of_every_order(job, 15) else panic("the rules allow a stack")
  found = best_found(job, 15, []) else panic("annealing found no stack")
  expect_as_good(job, found, best.stack.plies)
}

// These loads are over twice what the best stack carries, so they get only a round or two.
test "at a hopeless thickness with a max_run of 1, annealing comes within 1% of the best order" {
  set_time_limit(120s)
  (span, case) = each((300.0, mostly_pushed), (200.0, sheared))
  job = with_panel(job_of([0, 45, -45, 90], 1, [case.load(20.0, 5.0)]), 1.4 * span, span)
  best = best_of_every_order(job, 15) else panic("the rules allow a stack")
  found = best_found(job, 15, []) else panic("annealing found no stack")
  expect best.score.load_factor < 0.5 and found.score.load_factor >= 0.99 * best.score.load_factor
}

test "with outer plies, annealing finds as good a stack as trying every order does" {
  set_time_limit(120s)
  outer: List<Angle> = each([45, -45], [90, 0, 0], [45, 45])
  load =
    Drawn { forces: [9, -3, 2], moments: each([0, 0, 0], [0, 5, -3]), chill: 5 }.load(20.0, 5.0)
  loaded = with_outer(job_of([0, 45, -45, 90], 2, [load]), outer)
  job = each(loaded, with_panel(loaded, 280.0, 200.0))
  ply_count = 2 * outer.size + 15
  best = best_of_every_order(job, ply_count) else panic("the rules allow a stack")
  found = best_found(job, ply_count, []) else panic("annealing found no stack")
  expect_as_good(job, found, best.stack.plies)
}

test "with many load cases, an annealed stack's factors are the model's, whatever their order" (
  seed: u64,
  panel: DrawnPanel?,
) {
  set_time_limit(120s)
  loads = many_loads(seed, 40, odd_moment_step)
    .map(load => Load { ..load, forces: load.forces.scaled(9.0) })
  job = Job { ..job_of([0, 30, -30, 60, -60, 90], 3, loads, samples.carbon), panel: panel?.panel() }
  found = best_found(job, 14, []) else panic("the rules allow a stack")
  expect_as_good(job, found, found.stack.plies)
  expect best_found(Job { ..job, cases: job.cases.reversed() }, 14, []) == found
}

// Searches up to `max_plies`, and holds the report of the stack that's found to the model.
fn truly_reported(job: Job, max_plies: Int) -> (Design, Text) {
  outcome = search.choose(job, max_plies)
  :passing(design) = outcome.finding else panic("no stack was found")
  expect model.is_allowed(job, design.stack.plies)
  expect model.faces(job, design.stack.plies).all(face => face.factor >= 1.0 - 1e-9)

  text = report.describe(job, outcome)
  reading.expect_true_report(job, text)
  (design, text)
}

test "an annealed stack obeys the rules and survives in the model, and its report is true" (
  ply: DrawnPly,
  cases: [Drawn; 2],
  max_run: SmallRun,
) {
  set_time_limit(120s)

  // With this many angles, annealing starts at six plies. These loads never need sixty.
  (material, force_step, moment_step, degrees_above_cure) =
    each((samples.graphite, 10.0, 2.0, -50.0), (ply.material(), odd_force_step, 1.93, -20.0))
  loads = cases.map(case => Load { ..case.load(force_step, moment_step), degrees_above_cure })
  _ = truly_reported(job_of(evenly_spaced(2), max_run, loads, material), 60)
}

test "the report of a thick stack is true in the model, and admits that one may have been missed" {
  set_time_limit(120s)
  case = Drawn { forces: [9, 4, -3], moments: [2, -5, 1], chill: 5 }
  job = job_of(evenly_spaced(5), 2, [case.load(90.0, each(0.0, 20.0))], samples.glass)
  (design, text) = truly_reported(job, 200)
  expect design.stack.plies.size > 50 and text.contains("not every stack was tried")
}

test "the report of a panel that's too thick to try every order is true in the model" {
  set_time_limit(120s)
  case = Drawn { forces: each([-9, 4, -3], [0, 0, 8], [-2, -5, 0]), moments: [0, 0, 0], chill: 5 }
  loaded = job_of([0, 45, -45, 90], 3, [case.load(40.0, 0.0)], samples.carbon)
  (_, text) = truly_reported(with_panel(loaded, 500.0, 250.0), 60)
  expect text.contains("Above 19 plies, not every stack was tried")
}
