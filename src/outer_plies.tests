import ./model
import ./samples { job_of, pull, with_outer }
import ./stacks { Stack }

test "each slanted ply is owed its opposite, unless the outer plies have that too" {
  expect owed([0, 90, 45, -45]).is_empty()
  expect owed([45, 0, 45, -30, -45, 45]).sorted() == [-45, -45, 30]
}

test "every mix that the model can lay inside the outer plies is arranged" {
  outer: List<Angle> = each([0], [90, 0, 0], [45], [-45, 45, 45], [45, 45, 0, 45, -45])
  job = with_outer(job_of([0, 45, -45, 90], each(1..=3), [pull(1.0)]), outer)
  for plies in model.allowed_stacks(job, 2 * outer.size + each(0..=11)) {
    core = plies[outer.size..plies.size / 2]
    middle: Angle? = if plies.size % 2 == 1 { plies[plies.size / 2] } else { none }
    mix = job.rules.angles.map(angle => Share { angle, count: core.count(ply => ply == angle) })
    half = arrange(job.rules, mix, middle) else panic("{plies} is one order")
    stack = Stack.mirror(half, middle, job.rules) else panic("{half} breaks a rule")
    expect stack.plies.sorted() == plies.sorted()
  }
}
