import ./angles { Angle }
import ./laminates { Load }
import ./matrices { Vector }
import ./model
import ./samples { Drawn, DrawnJob, SmallRun, job_of, pull }

fn chosen(job: Job, max_plies: Int) -> Text {
  match choose(job, max_plies).finding {
    :passing(design) => design.stack.notation()
    :closest(best) => "closest {best.map(found => found.stack.notation()) else "none"}"
  }
}

// Each ply carries 187.5 N/mm along its fibers.
test "a pull takes just enough plies along it" {
  expect chosen(job_of([0, 45, -45, 90], 9, [pull(180.0)]), 9) == "[(0)]s"
  expect chosen(job_of([0, 45, -45, 90], 9, [pull(190.0)]), 9) == "[0]s"
  expect chosen(job_of([90, 45, -45, 0], 9, [pull(900.0)]), 9) == "[0/0/(0)]s"
}

// Each ply carries 150 N/mm in compression. Rounding once cost -450 N/mm a fourth ply.
test "a load that's exactly what a stack can carry takes no extra ply, and a trace more does" {
  (ply_count, per_ply) = (each(1..=24), each(187.5, -150.0))
  (excess, needed) = each((0.0, ply_count), (1e-11, ply_count + 1))
  load = pull(F64(ply_count) * per_ply * (1.0 + excess), -100.0)
  outcome = choose(job_of([0], 99, [load], samples.carbon), 99)
  expect outcome.finding is :passing(design) and design.stack.plies.size == needed
  expect outcome.ruled_out == needed - 1
}

test "if nothing passes, the closest stack is reported" {
  expect chosen(job_of([0], 9, [pull(900.0)]), 4) == "closest [0/0]s"
  expect chosen(job_of([0], 3, [pull(900.0)]), 9) == "closest [0/(0)]s"
  expect chosen(job_of([45, -45], 1, [pull(1.0)]), 9) == "closest none"
}

fn expect_models_choice(job: Job, max_plies: Int) {
  Outcome { finding, ruled_out } = choose(job, max_plies)
  var closest = List<F64>()
  for size in 1..=max_plies {
    best = model.best_factor(job, size) else continue
    closest.push(best)
    if best < 1.0 { continue }

    :passing(design) = finding else panic("the model found a passing stack of {size} plies")
    expect design.stack.plies.size == size and ruled_out == size - 1
    expect model.agree(designs.least_load_factor(job, design.stack), best)
    return
  }

  :closest(found) = finding else panic("the model found no passing stack")
  expect ruled_out == max_plies and (found is none) == closest.is_empty()
  expect model.agree(found?.load_factor else 0.0, closest.max() else 0.0)
}

test "the choice is the model's lightest stack, and its strongest of that weight" (
  case: Drawn,
  max_run: SmallRun,
  has_bending: Bool,
) {
  // The odd sizes of these steps keep a load from being exactly what a stack can carry.
  job = job_of([0, 45, -45, 90], max_run, [case.load(6.1, if has_bending { 0.31 } else { 0.0 })])
  expect_models_choice(job, 13)
}

test "the choice is the model's for other plies and angles, and several load cases" (
  drawn: DrawnJob,
) {
  set_time_limit(120s)
  expect_models_choice(drawn.job(), 12)
}

// The claims would let it rule out nothing, and always say that it may have missed a stack.
test "with the usual angles, it tries every stack of up to 19 plies, or 200 with no bending" {
  flat = job_of([0, 45, -45, 90], 4, [pull(1.0)])
  for ply_count in 1..=200 { expect method_for(flat, ply_count) == :every_mix }

  twist = Load { ..pull(0.0), moments: Vector { xy: 1.0 } }
  bent = job_of([0, 45, -45, 90], 4, [pull(1.0), twist])
  for ply_count in 1..=19 { expect method_for(bent, ply_count) == :every_order }
}

// Annealing a thickness makes the report warn of missed stacks, and if it finds none at any, the
// report says that none can be built.
test "a thickness is only annealed if it has stacks, and then one of them is found" {
  set_time_limit(120s)
  var permitted: List<Angle> = each([], [0], [90], [90, 0])
  for pair in 1..=each(0, 1, 2, 89) {
    angle = angles.Degrees.units(pair * 10_000)
    permitted.append([angle, -angle])
  }

  if permitted.is_empty() { return }

  load = Load { ..pull(1e9), moments: Vector { x: each(0.0, 1.0) } }
  job = job_of(permitted, each(1..=3), [load])
  for ply_count in [1, 2, 3, 4, 5, 6, 7, 8, 9, 40, 41, 42, 43] {
    if method_for(job, ply_count) != :annealing { continue }
    expect annealing.best_found(job, ply_count, []) is some(found)
      and found.stack.plies.size == ply_count
      and model.is_allowed(job, found.stack.plies)
  }
}

test "with no bending, the best mix is as strong as the best order" (
  case: Drawn,
  max_run: SmallRun,
) {
  job = job_of([0, 30, -30, 60, -60, 90], max_run, [case.load(10.0, 0.0)])
  for ply_count in 8..=9 {
    (by_mix, by_order) = (best_of_every_mix(job, ply_count), best_of_every_order(job, ply_count))
    expect (by_mix is none) == (by_order is none)
    if by_mix is some(a) and by_order is some(b) {
      expect model.agree(a.load_factor, b.load_factor)
    }
  }
}

test "a thick stack gets just enough other plies to break up its runs" {
  :passing(design) =
    choose(job_of([0, 45, -45], 4, [pull(6000.0)]), 200).finding else panic("one passes")
  expect design.stack.plies.chunks_by(ply => ply).all(run => run.size <= 4)

  // Slanted plies come in fours. Eight would make nine runs, which can't hold this many at 0.
  expect design.stack.plies.count(ply => ply == 0) > 9 * 4
  expect design.stack.plies.count(ply => ply != 0) == 12
}

// Annealing promises no best answer, so this uses fixed loads. It catches a change that weakens it.
test "annealing finds as strong a stack as trying every order does" {
  set_time_limit(120s)
  case = each(
    Drawn { forces: [9, 2, 3], moments: [4, 0, 0], chill: 5 },
    Drawn { forces: [-9, 3, 0], moments: [0, 5, -3], chill: 8 },
    Drawn { forces: [0, 0, 0], moments: [-9, 2, 5], chill: 0 },
  )
  job = job_of([0, 45, -45, 90], each(1, 3), [case.load(20.0, 5.0)])
  best = best_of_every_order(job, 15) else panic("the rules allow a stack")
  found = annealing.best_found(job, 15, []) else panic("annealing found no stack")
  expect model.agree(found.load_factor, best.load_factor)
}

test "an annealed stack obeys the rules, and the model finds that every ply survives" (
  cases: [Drawn; 2],
  max_run: SmallRun,
) {
  set_time_limit(120s)

  // With this many angles, annealing starts at six plies. These loads never need sixty.
  permitted: List<Angle> = List.filled_by(90, i => angles.Degrees.units((i - 44) * 20_000))
  loads = cases.map(case => Load { ..case.load(10.0, 2.0), degrees_above_cure: -50.0 })
  job = job_of(permitted, max_run, loads)
  :passing(design) = choose(job, 60).finding else panic("no stack was found")
  plies = design.stack.plies
  expect model.is_allowed(job, plies)
  expect model.faces(job, plies).all(face => face.factor >= 1.0 - 1e-9)
}
