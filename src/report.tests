import ./angles { Angle }
import ./materials { Material }
import ./reading
import ./samples {
  Drawn, DrawnJob, DrawnPanel, DrawnPly, OuterChoices, SmallRun, evenly_spaced, job_of,
  odd_force_step,
}
import ./search

fn expect_true_answer(job: Job, max_plies: Int) {
  outcome = search.choose(job, max_plies)
  if outcome.finding is :passing(_) {
    reading.expect_true_report(job, describe(job, outcome))
  } else {
    reading.expect_true_failure(job, max_plies, describe(job, outcome))
  }
}

test "the message when nothing passes is true in the model, for each kind of rules and few plies" {
  permitted: List<Angle> = each([0], [90, 0], [45, -45], [30, -30, 60, -60], [45, -45, 90])
  job = job_of(permitted, each(1..=4), [samples.pull(1e5)])
  max_plies = each(1..=5)
  reading.expect_true_failure(job, max_plies, describe(job, search.choose(job, max_plies)))
}

test "the message when nothing passes is true in the model, for each kind of outer plies" {
  set_time_limit(120s)
  permitted: List<Angle> = each([0], [90, 0], [45, -45], [45, -45, 0])
  outer: List<Angle> = each([0], [0, 0], [0, 0, 0], [45], [45, -45], [45, 45], [45, 0, 45])
  job = samples.with_outer(job_of(permitted, each(1..=4), [samples.pull(1e5)]), outer)
  for max_plies in 1..=14 {
    reading.expect_true_failure(job, max_plies, describe(job, search.choose(job, max_plies)))
  }
}

test "all that's said about a panel is true in the model" (drawn: DrawnJob, panel: DrawnPanel) {
  set_time_limit(120s)
  job = Job { ..drawn.job(), panel: panel.panel() }
  for max_plies in [7, 10] { expect_true_answer(job, max_plies) }
}

// These loads are too heavy for thin stacks. The cure is hot enough to break most that have two
// angles, unless those are close together.
test "after a hot cure, the message when nothing passes is true in the model" (
  ply: DrawnPly,
  case: Drawn,
  max_run: SmallRun,
  panel: DrawnPanel?,
) {
  set_time_limit(120s)
  permitted: List<Angle> = each([0, 90], [0, 45, -45], [20, -20, 90])
  var load = case.load(50.0 * odd_force_step, 0.0)
  load.degrees_above_cure -= 200.0
  job = Job { ..job_of(permitted, max_run, [load], ply.material()), panel: panel?.panel() }
  for max_plies in [4, 6, 9] { expect_true_answer(job, max_plies) }
}

type Microns = Int where 25 <= it <= 999
type FewPlies = Int where 2 <= it <= 30

// These sizes are exact in decimal, as a designer writes them, but not as floats.
test "the warning of a thick panel starts just under 40 times, however the sizes round" (
  microns: Microns,
  ply_count: FewPlies,
) {
  ply = Material { ..samples.carbon, thickness_mm: F64(microns) / 1e3 }
  job = job_of([0], ply_count, [samples.pull(-1e-9)], ply)
  (shortfall, is_warned) = each((0.0, false), (1e-11, true))
  side = F64(40 * microns * ply_count) / 1e3 - shortfall
  paneled = each(samples.with_panel(job, side, 5000.0), samples.with_panel(job, 5000.0, side))
  stack = samples.stack_of(List.filled(ply_count / 2, 0), if ply_count % 2 == 1 { 0 } else { none })
  design = designs.approve(paneled, stack) else panic("it carries a trace of a load")
  expect describe_design(paneled, design, 0).lines().has(reading.thick_warning) == is_warned
}

test "all that's said about a stack with outer plies is true in the model" (
  drawn: DrawnJob,
  outer: OuterChoices,
  panel: DrawnPanel?,
) {
  set_time_limit(120s)
  job = samples.with_drawn_outer(Job { ..drawn.job(), panel: panel?.panel() }, outer)
  for between in [1, 8] { expect_true_answer(job, 2 * outer.size + between) }
}
