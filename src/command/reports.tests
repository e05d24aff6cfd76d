// What the command reports of a passing stack, with no panel and no outer plies.
import server/scenarios
import ../angles
import ../jobs { Job, LoadCase }
import ../materials { Material }
import ../reading
import ../samples { DrawnJob, job_of, pull }
import ./running { Case, JobFile, expect_report, run }

type RoomTemperature = Int where 0 <= it <= 100

test "all that's printed for a generated job is true in the model" (
  drawn: DrawnJob,
  room: RoomTemperature,
) with scenarios {
  set_time_limit(120s)
  asked = drawn.job()
  file = JobFile { ..JobFile.asking_for(asked), room_temperature_c: F64(room) }
  cooled = LoadCase { name: "cooling to room temperature", load: pull(0.0, F64(room - 120)) }
  job = Job { ..asked, cases: asked.cases + [cooled] }

  result = run(file, max_plies: 10)
  if result.exit_code == 0 {
    expect result.stderr == ""
    reading.expect_true_report(job, result.stdout)
  } else {
    expect result.exit_code == 1 and result.stdout == ""
    reading.expect_true_failure(job, 10, result.stderr)
  }
}

test "a search that couldn't try every stack says so" with scenarios {
  job = JobFile {
    cure_temperature_c: 20.0,
    angles: [0, 15, -15, 30, -30, 45, -45, 60, -60, 75, -75, 90],
    max_run: 2,
    load_cases: [Case { name: "a", mx: 400.0, my: 100.0 }],
  }

  caveat = "Above 11 plies, not every stack was tried"
  report = run(job).stdout
  expect report.contains(caveat) and not report.contains("No lighter stack passes")
  expect run(job, max_plies: 12).stderr.contains(caveat)
}

// Slanted plies come in fours, and every stack of four is tried.
test "nothing is said to be missed at a thickness that has no stacks" with scenarios {
  job = JobFile {
    angles: samples.evenly_spaced(1).filter(angles.is_slanted).map(angle => angle),
    max_run: 2,
    load_cases: [Case { name: "a", nxy: 300.0, mx: 1.0 }],
  }

  expect run(job).stdout.lines()[1..3]
    == ["8 plies, 1.000 mm, 1.600 kg/m²", "No lighter stack passes."]
}

test "rounding noise doesn't show as cooling stress" with scenarios {
  job = JobFile { angles: [90], max_run: 4, load_cases: [Case { name: "a", ny: 180.0 }] }
  expect run(job).stdout.contains("uses up to 0% of")
}

test "rounding noise doesn't break a tie" with scenarios {
  job = JobFile {
    angles: [15, -15, 75, -75],
    max_run: 4,
    load_cases: [Case { name: "a", nx: 180.0, ny: 180.0 }],
  }

  expect run(job).stdout.count("<- first") == 8
}

test "with no load, there's no margin to print" with scenarios {
  job = JobFile {
    cure_temperature_c: 20.0,
    angles: [0],
    max_run: 1,
    load_cases: [Case { name: "a" }],
  }

  report = run(job).stdout
  expect report.contains("No ply carries any load.") and report.ends_with("0  no load\n")
}

test "one unloaded ply survives its cooling" with scenarios {
  job = JobFile { angles: [90], max_run: 3, load_cases: [Case { name: "parked" }] }
  expect_report(job, """
    Lightest passing stack found: [(90)]s
    1 ply, 0.125 mm, 0.200 kg/m²
    No lighter stack passes.

    No ply carries any load.
    Cooling alone uses up to 0% of a ply's strength.

    ply  angle   margin  likely failure  load case
      1     90  no load

    """)
}

test "names that differ only in case are accepted, as are temperatures equal to the cure"
    with scenarios {
  job = JobFile {
    cure_temperature_c: 120.0,
    room_temperature_c: 120.0,
    angles: [0, 45, -45, 90],
    max_run: 3,
    load_cases: [
      Case { name: "Gust", nx: 300.0, temperature_c: 120.0 },
      Case { name: "gust", ny: 100.0 },
    ],
  }

  expect_report(job, """
    Lightest passing stack found: [0/0/(90)]s
    5 plies, 0.625 mm, 1.000 kg/m²
    No lighter stack passes.

    First to fail: ply 1 (0°), by matrix tension in "gust", with a margin of +32.0%.
    Cooling alone uses up to 0% of a ply's strength.

    ply  angle  margin  likely failure  load case
      1      0  +32.0%  matrix tension  gust       <- first
      2      0  +32.0%  matrix tension  gust       <- first
      3     90  +40.7%  matrix tension  Gust
      4      0  +32.0%  matrix tension  gust       <- first
      5      0  +32.0%  matrix tension  gust       <- first

    """)
}

test "a name is printed with the spaces around it" with scenarios {
  job = JobFile { ..JobFile.example(), load_cases: [Case { name: " gust ", nx: 300.0 }] }
  expect run(job).stdout.contains(`in " gust ", with`)
}

test "a job may have its own ply and room, and angles that aren't whole" with scenarios {
  job = JobFile {
    ply: Material { ..samples.glass, thickness_mm: 0.25, density_kg_m3: 1900.0 },
    cure_temperature_c: 80.0,
    room_temperature_c: 25.0,
    angles: [22.5, -22.5, 90],
    max_run: 2,
    load_cases: [
      Case { name: "step", mx: 120.0, my: -20.0, mxy: 15.0 },
      Case { name: "frost", nx: 60.0, ny: 10.0, temperature_c: -15.0 },
    ],
  }

  expect_report(job, """
    Lightest passing stack found: [-22.5/-22.5/22.5/22.5/(90)]s
    9 plies, 2.250 mm, 4.275 kg/m²
    No lighter stack passes.

    First to fail: ply 9 (-22.5°), by matrix shear in "step", with a margin of +27.6%.
    Cooling alone uses up to 29% of a ply's strength.

    ply  angle   margin  likely failure      load case
      1  -22.5   +30.1%  matrix shear        step
      2  -22.5   +67.2%  matrix shear        step
      3   22.5  +402.0%  matrix compression  step
      4   22.5  +736.8%  matrix compression  step
      5     90  +184.5%  matrix tension      frost
      6   22.5  +142.6%  matrix tension      step
      7   22.5   +45.6%  matrix tension      step
      8  -22.5   +64.0%  matrix shear        step
      9  -22.5   +27.6%  matrix shear        step       <- first

    """)
}
