// What the command says when no stack passes: how close it came, or why none can be built.
import server/scenarios
import ../angles { Degrees }
import ./running { Case, JobFile, Sides, none_passes, run, run_tool }

test "a search that finds nothing says how close it came, and proposes no stack" with scenarios {
  expect run_tool("panel.json --max-plies 5") == none_passes([
    "Found no passing stack of up to 5 plies.",
    `The closest has 5 plies, and fails at 34% of its load: ply 1 (0°), by matrix shear in "landing".`,
  ])
}

test "if the closest stack buckles first, that's what is said of it" with scenarios {
  job = JobFile {
    angles: [0, 90],
    max_run: 3,
    panel: Sides { length_mm: 430.0, width_mm: 50.0 },
    load_cases: [Case { name: "push", nx: -50.0, ny: 20.0 }],
  }

  expect run(job, max_plies: 6) == none_passes([
    "Found no passing stack of up to 6 plies.",
    `The closest has 6 plies, and buckles at 76% of its load in "push".`,
  ])
}

test "if every stack twists too much, none is called the closest" with scenarios {
  job = JobFile {
    angles: [45, -45],
    max_run: 3,
    panel: Sides { length_mm: 100.0, width_mm: 50.0 },
    load_cases: [Case { name: "push", nx: -1.0 }],
  }

  expect run(job, max_plies: 7) == none_passes([
    "Found no passing stack of up to 7 plies.",
    "Every stack that was tried twists too much to judge its buckling.",
  ])
}

test "a panel that's only used hot has to survive cooling to room temperature" with scenarios {
  job = JobFile {
    cure_temperature_c: 300.0,
    angles: [45, -45],
    max_run: each(2, 3),
    load_cases: [Case { name: "oven", nx: 1.0, temperature_c: 300.0 }],
  }

  result = run(job, max_plies: 8)
  expect result.exit_code == 1 and result.stdout == ""
  expect result.stderr.contains(
    "Every stack that was tried breaks from cooling alone, such as [45/-45]s"
  )
  expect result.stderr.contains(`by matrix tension in "cooling to room temperature"`)
}

test "if cooling breaks every stack that's thicker than the closest, that's said" with scenarios {
  job = JobFile {
    cure_temperature_c: 400.0,
    angles: [0, 45, -45, 90],
    max_run: 3,
    load_cases: [Case { name: "gust", nx: 300.0, ny: 300.0 }],
  }

  closest =
    `The closest has 3 plies, and fails at 7% of its load: ply 1 (0°), by matrix tension in "gust".`
  expect run(job) == none_passes([
    "Found no passing stack of up to 200 plies.",
    closest,
    "Every thicker stack that was tried breaks from cooling alone.",
  ])
  expect run(job, max_plies: 3)
    == none_passes(["Found no passing stack of up to 3 plies.", closest])
}

// The stacks of 5, 7 and 9 plies all twist too much. Some of 11 don't.
test "a thicker stack that twists too much doesn't count as broken by cooling" with scenarios {
  job = JobFile {
    cure_temperature_c: 400.0,
    angles: [0, 45, -45],
    max_run: 1,
    panel: Sides { length_mm: 500.0, width_mm: 150.0 },
    load_cases: [Case { name: "gust", nx: -300.0 }],
  }

  closest = `The closest has 1 ply, and buckles at 0% of its load in "gust".`
  expect run(job, max_plies: 10).stderr.lines()[1..] == [closest]
  expect run(job, max_plies: 11).stderr.lines()[1..]
    == [closest, "Every thicker stack that was tried breaks from cooling alone."]
}

test "slanted angles with under four plies don't blame max_run, unless it's 1" with scenarios {
  (max_run, advice) = each(
    (3, "These angles need at least 4 plies."),
    (1, "None can be built from these angles with this max_run."),
  )
  job = JobFile { angles: [45, -45], max_run, load_cases: [Case { name: "shear", nxy: 50.0 }] }
  expect run(job, max_plies: 3) == none_passes(["Found no passing stack of up to 3 plies.", advice])
}

// With a moment, 48 plies would be annealed if there were any such stacks.
test "rules that allow no stack are blamed, and none is said to be missed" with scenarios {
  (cure_temperature_c, case, max_plies) =
    each((20.0, Case { name: "a" }, 8), (120.0, Case { name: "a", nxy: 300.0, mx: 1.0 }, 48))
  job = JobFile { cure_temperature_c, angles: [45, -45], max_run: 1, load_cases: [case] }
  expect run(job, max_plies) == none_passes([
    "Found no passing stack of up to {max_plies} plies.",
    "None can be built from these angles with this max_run.",
  ])
}

test "if no stack with the outer plies passes, the last line says why" with scenarios {
  (outer_plies, max_plies, reason): (List<Degrees>, Int, Str) = each(
    ([45, -45], 3, "The outer plies alone come to 4 plies."),
    ([45, -45], 6, "The closest has 6 plies, and fails at 64% of its load"),
    ([45, 45], 7, "A balanced stack with these outer plies needs at least 8 plies."),
    ([0, 0, 0], 6, "With this max_run, these outer plies need more than 6 plies."),
    ([30, -30], 200, "The outer plies include 30°, which isn't one of the permitted angles."),
    (
      [0, 0, 0, 0, 0],
      200,
      "None can be built from these angles and outer plies with this max_run.",
    ),
  )
  job = JobFile {
    angles: [0, 45, -45, 90],
    max_run: 4,
    outer_plies,
    load_cases: [Case { name: "pull", nx: 400.0, nxy: 20.0 }],
  }

  result = run(job, max_plies)
  expect result.exit_code == 1 and result.stdout == ""
  expect result.stderr.starts_with("Found no passing stack of up to {max_plies} plies.\n{reason}")
  expect result.stderr.lines().size == 2
}

test "an outer ply that isn't permitted is blamed before a run that's too long" with scenarios {
  job = JobFile {
    angles: [0, 45, -45, 90],
    max_run: 3,
    outer_plies: [0, 0, 0, 0, 30],
    load_cases: [Case { name: "pull", nx: 100.0 }],
  }

  expect run(job) == none_passes([
    "Found no passing stack of up to 200 plies.",
    "The outer plies include 30°, which isn't one of the permitted angles.",
  ])
}

test "max_run is blamed if the plies that balance the outer ones make too long a run"
    with scenarios {
  job = JobFile {
    angles: [0, 45, -45, 90],
    max_run: 2,
    outer_plies: [45, 45],
    load_cases: [Case { name: "pull", nx: 10.0 }],
  }

  expect run(job, max_plies: 8) == none_passes([
    "Found no passing stack of up to 8 plies.",
    "With this max_run, these outer plies need more than 8 plies.",
  ])
}
