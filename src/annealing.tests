import ./model
import ./samples { OuterChoices, SmallRun, candidate_of, evenly_spaced, job_of, pull, with_outer }

test "every change keeps a half balanced, and as thick as it was" (seed: u64) {
  var rng = random.new(seed), half: List<Angle> = [0, 30, -30, 90, 45, 0, -45]
  for _ in 0..50 {
    change(edit half, [0, 30, 45, 90], edit rng)
    expect half.size == 7
    expect half.all(angle => {
      half.count(ply => ply == angle) == half.count(ply => ply == opposite(angle))
    })
  }
}

test "it finds the stack that a pull needs, among every whole degree" {
  job = job_of(evenly_spaced(1), 20, [pull(1e5)])
  ply_count = each(1, 2, 9)
  expect best_found(job, ply_count, [])?.stack.plies == List.filled(ply_count, Angle(0))
}

test "it finds nothing where no stack can be built" {
  expect best_found(job_of([45, -45], 4, [pull(1.0)]), each(1, 6, 41), []) is none
  expect best_found(job_of([0, 90], 1, [pull(1.0)]), 40, []) is none
}

test "a thinner stack is thickened to just the size that's asked for" {
  job = job_of([0, 45, -45, 90], 4, [pull(100.0)])
  thinner = candidate_of(job, [45, -45, 0], each(none, 90))
  ply_count = each(8..=11)
  var rng = random.new(1), order = CaseOrder(job)
  thickened = best_thickened(job, [0, 45, 90], ply_count, [thinner], edit order, edit rng)
  expect thickened?.stack.plies.size == ply_count
}

test "a thinner stack is thickened inside its outer plies" {
  job = with_outer(job_of([0, 45, -45, 90], 4, [pull(100.0)]), [90, 45])
  thinner = candidate_of(job, [90, 45, -45], none)
  var rng = random.new(1), order = CaseOrder(job)
  expect best_thickened(job, [0, 45, 90], 12, [thinner], edit order, edit rng)?.stack.plies.size
    == 12
}

// If it found none, the report would say that none can be built.
test "with outer plies, it finds a stack at each thickness where the model has one" (
  first: OuterChoices,
  then: OuterChoices,
  max_run: SmallRun,
) {
  set_time_limit(120s)
  permitted: List<Angle> = each([0, 90], [45, -45], [45, -45, 0], [30, -30, 60, -60])
  job = job_of(permitted, max_run, [pull(1e9)])
  faced = with_outer(job, (first + then).map(choice => permitted[choice % permitted.size]))
  for between in 0..=10 {
    ply_count = 2 * faced.rules.outer.size + between
    found = best_found(faced, ply_count, [])
    expect (found is none) == model.allowed_stacks(faced, ply_count).is_empty()
    if found is some(best) {
      expect best.stack.plies.size == ply_count and model.is_allowed(faced, best.stack.plies)
    }
  }
}

test "it finds one of the few stacks that undo the twist of one-sided outer plies" {
  loaded = with_outer(job_of([0, 45, -45, 90], 6, [pull(-1.0)], samples.carbon), [45; 6])
  job = samples.with_panel(loaded, 100.0, 100.0)
  found = best_found(job, each(44..=46), []) else panic("the rules allow a stack")
  expect not model.twists_too_much(job, found.stack.plies)
}
