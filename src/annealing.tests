import ./samples { job_of, pull }

test "every change keeps a half balanced, and as thick as it was" (seed: u64) {
  var rng = random.new(seed), half: List<Angle> = [0, 30, -30, 90, 45, 0, -45]
  for _ in 0..50 {
    change(edit half, [0, 30, 45, 90], edit rng)
    expect half.size == 7
    expect half.all(angle => {
      half.count(ply => ply == angle) == half.count(ply => ply == opposite(angle))
    })
  }
}

test "it finds the stack that a pull needs, among every whole degree" {
  job = job_of(List.filled_by(180, i => angles.Degrees.units((i - 89) * 10_000)), 20, [pull(1e5)])
  ply_count = each(1, 2, 9)
  expect best_found(job, ply_count, [])?.stack.plies == List.filled(ply_count, Angle(0))
}

test "it finds nothing where no stack can be built" {
  expect best_found(job_of([45, -45], 4, [pull(1.0)]), each(1, 6, 41), []) is none
  expect best_found(job_of([0, 90], 1, [pull(1.0)]), 40, []) is none
}

test "a thinner stack is thickened to just the size that's asked for" {
  job = job_of([0, 45, -45, 90], 4, [pull(100.0)])
  thinner = Candidate.of(job, [45, -45, 0], each(none, 90)) else panic("that obeys the rules")
  ply_count = each(8..=11)
  var rng = random.new(1)
  thickened = best_thickened(job, [0, 45, 90], ply_count, [thinner], edit rng)
  expect thickened?.stack.plies.size == ply_count
}
