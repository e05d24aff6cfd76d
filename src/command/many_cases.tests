// What the command proposes for jobs with more load cases than are checked in one batch.
import server/scenarios
import ../samples { job_of, pull }
import ./running { Case, JobFile, Sides, expect_report, run }

test "cases with small forces still count, behind nine with larger ones" with scenarios {
  job = JobFile {
    angles: [0, 45, -45, 90],
    max_run: 3,
    panel: Sides { length_mm: 160.0, width_mm: 110.0 },
    load_cases: [
      Case { name: "pull0", nx: 60.0 },
      Case { name: "pull1", nx: 65.0 },
      Case { name: "pull2", nx: 70.0 },
      Case { name: "pull3", nx: 75.0 },
      Case { name: "pull4", nx: 80.0 },
      Case { name: "pull5", nx: 85.0 },
      Case { name: "pull6", nx: 90.0 },
      Case { name: "pull7", nx: 95.0 },
      Case { name: "pull8", nx: 100.0 },
      Case { name: "edge", ny: -14.0, nxy: 3.0 },
      Case { name: "handle", my: 42.0, mxy: 4.0 },
      Case { name: "parked", temperature_c: -40.0 },
    ],
  }

  expect_report(job, """
    Lightest passing stack found: [90/90/90/0/90]s
    10 plies, 1.250 mm, 2.000 kg/m²
    No lighter stack passes.

    Buckles in "edge", with a margin of +29.2%, before any ply fails.
    First to fail: ply 1 (90°), by matrix tension in "pull8", with a margin of +70.3%.
    Cooling alone uses up to 68% of a ply's strength.

    ply  angle   margin  likely failure  load case
      1     90   +70.3%  matrix tension  pull8      <- first
      2     90   +70.3%  matrix tension  pull8      <- first
      3     90   +70.3%  matrix tension  pull8      <- first
      4      0  +412.8%  fiber tension   pull8
      5     90   +70.3%  matrix tension  pull8      <- first
      6     90   +70.3%  matrix tension  pull8      <- first
      7      0  +412.8%  fiber tension   pull8
      8     90   +70.3%  matrix tension  pull8      <- first
      9     90   +70.3%  matrix tension  pull8      <- first
     10     90   +70.3%  matrix tension  pull8      <- first

    """)
}

// Annealing promises no best answer. This catches any change in its steps or its random choices.
test "an annealed stack is the same from one release to the next" with scenarios {
  set_time_limit(120s)
  job = JobFile {
    angles: [0, 45, -45, 90],
    max_run: 3,
    outer_plies: [45, 45, 0],
    panel: Sides { length_mm: 500.0, width_mm: 150.0 },
    load_cases: [
      Case { name: "c0", nx: -450.0, ny: -50.0, nxy: -100.0 },
      Case { name: "c1", nx: -191.0, ny: 3.0, nxy: -29.0 },
      Case { name: "c2", nx: 68.0, ny: 56.0, nxy: 42.0 },
      Case { name: "c3", nx: -274.0, ny: -42.0, nxy: -88.0 },
      Case { name: "c4", nx: -15.0, ny: 11.0, nxy: -17.0 },
      Case { name: "c5", nx: -357.0, ny: 64.0, nxy: 54.0 },
      Case { name: "c6", nx: -98.0, ny: -34.0, nxy: -76.0 },
      Case { name: "c7", nx: -440.0, ny: 19.0, nxy: -5.0 },
      Case { name: "c8", nx: -181.0, ny: 72.0, nxy: 66.0 },
      Case { name: "c9", nx: 78.0, ny: -26.0, nxy: -64.0 },
      Case { name: "c10", nx: -264.0, ny: 27.0, nxy: 7.0 },
      Case { name: "c11", nx: -5.0, ny: 80.0, nxy: 78.0 },
    ],
  }

  expect_report(job, """
    Lightest passing stack found: [45/45/0/-45/-45/-45/45/-45/-45/-45/90/90/45/45/45/(90)]s
    31 plies, 3.875 mm, 6.200 kg/m²
    Above 25 plies, not every stack was tried, so one may have been missed.

    Buckles in "c0", with a margin of +3.3%, before any ply fails.
    The panel's shorter side is under 40 times its thickness, so it may buckle sooner.
    First to fail: ply 3 (0°), by fiber compression in "c7", with a margin of +133.5%.
    Cooling alone uses up to 44% of a ply's strength.

    ply  angle   margin  likely failure     load case
      1     45  +149.9%  matrix shear       c7
      2     45  +149.9%  matrix shear       c7
      3      0  +133.5%  fiber compression  c7         <- first
      4    -45  +149.8%  matrix shear       c7
      5    -45  +149.8%  matrix shear       c7
      6    -45  +149.8%  matrix shear       c7
      7     45  +149.9%  matrix shear       c7
      8    -45  +149.8%  matrix shear       c7
      9    -45  +149.8%  matrix shear       c7
     10    -45  +149.8%  matrix shear       c7
     11     90  +459.6%  matrix tension     c9
     12     90  +459.6%  matrix tension     c9
     13     45  +149.9%  matrix shear       c7
     14     45  +149.9%  matrix shear       c7
     15     45  +149.9%  matrix shear       c7
     16     90  +459.6%  matrix tension     c9
     17     45  +149.9%  matrix shear       c7
     18     45  +149.9%  matrix shear       c7
     19     45  +149.9%  matrix shear       c7
     20     90  +459.6%  matrix tension     c9
     21     90  +459.6%  matrix tension     c9
     22    -45  +149.8%  matrix shear       c7
     23    -45  +149.8%  matrix shear       c7
     24    -45  +149.8%  matrix shear       c7
     25     45  +149.9%  matrix shear       c7
     26    -45  +149.8%  matrix shear       c7
     27    -45  +149.8%  matrix shear       c7
     28    -45  +149.8%  matrix shear       c7
     29      0  +133.5%  fiber compression  c7         <- first
     30     45  +149.9%  matrix shear       c7
     31     45  +149.9%  matrix shear       c7

    """)
}

// Each ply carries 187.5 N/mm, so the heavy case takes a run of eleven.
test "the one heavy case among many decides the stack, wherever it's listed" with scenarios {
  heavy = each(0, 3, 20, 39)
  loads = List.filled_by(40, i => pull(if i == heavy { 2000.0 } else { 100.0 }))
  lines = run(JobFile.asking_for(job_of([0, 90], 11, loads))).stdout.lines()
  expect lines[0] == "Lightest passing stack found: [0/0/0/0/0/(0)]s"
  expect lines[4].ends_with("in \"case {heavy}\", with a margin of +3.1%.")
}
