// What the command proposes when the plies on the faces are given.
import server/scenarios
import ./running { Case, JobFile, Sides, example_report, expect_report }

test "the example takes one more ply with 45/-45 on its faces" with scenarios {
  job = JobFile { ..JobFile.example(), max_run: 6, outer_plies: [45, -45] }

  expect_report(job, """
    Lightest passing stack found: [45/-45/0/0/0]s
    10 plies, 1.250 mm, 2.000 kg/m²
    No lighter stack passes.

    First to fail: ply 2 (-45°), by matrix tension in "cruise", with a margin of +15.9%.
    Cooling alone uses up to 52% of a ply's strength.

    ply  angle   margin  likely failure  load case
      1     45  +139.6%  matrix tension  cruise
      2    -45   +15.9%  matrix tension  cruise     <- first
      3      0  +114.1%  matrix shear    landing
      4      0   +98.1%  matrix shear    landing
      5      0   +82.5%  matrix shear    landing
      6      0   +67.7%  matrix tension  landing
      7      0   +54.3%  matrix tension  landing
      8      0   +42.2%  matrix tension  landing
      9    -45   +15.9%  matrix tension  cruise     <- first
     10     45   +25.0%  matrix shear    landing

    """)
}

test "an empty list of outer plies changes nothing" with scenarios {
  job = JobFile { ..JobFile.example(), outer_plies: [] }
  expect_report(job, example_report.utf8_lossy())
}

test "the outer plies may be the whole stack" with scenarios {
  job = JobFile {
    angles: [0, 45, -45, 90],
    max_run: 4,
    outer_plies: [-45, 45],
    load_cases: [Case { name: "taxi", nx: 20.0, nxy: 15.0 }],
  }

  expect_report(job, """
    Lightest passing stack found: [-45/45]s
    4 plies, 0.500 mm, 0.800 kg/m²
    No lighter stack passes.

    First to fail: ply 1 (-45°), by matrix shear in "taxi", with a margin of +152.1%.
    Cooling alone uses up to 43% of a ply's strength.

    ply  angle   margin  likely failure  load case
      1    -45  +152.1%  matrix shear    taxi       <- first
      2     45  +213.6%  matrix shear    taxi
      3     45  +213.6%  matrix shear    taxi
      4    -45  +152.1%  matrix shear    taxi       <- first

    """)
}

test "an outer ply at -90 is at 90, and there may be just a middle ply inside" with scenarios {
  job = JobFile {
    angles: [0, 45, -45, 90],
    max_run: 4,
    outer_plies: [-90, 0],
    load_cases: [Case { name: "pressure", nx: 170.0, ny: 30.0 }],
  }

  expect_report(job, """
    Lightest passing stack found: [90/0/(0)]s
    5 plies, 0.625 mm, 1.000 kg/m²
    No lighter stack passes.

    First to fail: ply 1 (90°), by matrix tension in "pressure", with a margin of +1.8%.
    Cooling alone uses up to 43% of a ply's strength.

    ply  angle   margin  likely failure  load case
      1     90    +1.8%  matrix tension  pressure   <- first
      2      0  +121.9%  matrix tension  pressure
      3      0  +121.9%  matrix tension  pressure
      4      0  +121.9%  matrix tension  pressure
      5     90    +1.8%  matrix tension  pressure   <- first

    """)
}

test "outer plies stiffen a panel" with scenarios {
  job = JobFile {
    angles: [0, 45, -45, 90],
    max_run: 4,
    outer_plies: [0, 45, -45],
    panel: Sides { length_mm: 200.0, width_mm: 80.0 },
    load_cases: [Case { name: "gust", nx: -70.0, nxy: 25.0 }],
  }

  expect_report(job, """
    Lightest passing stack found: [0/45/-45/-45/90/45]s
    12 plies, 1.500 mm, 2.400 kg/m²
    No lighter stack passes.

    Buckles in "gust", with a margin of +16.8%, before any ply fails.
    First to fail: ply 1 (0°), by fiber compression in "gust", with a margin of +704.3%.
    Cooling alone uses up to 43% of a ply's strength.

    ply  angle    margin  likely failure     load case
      1      0   +704.3%  fiber compression  gust       <- first
      2     45   +792.4%  matrix shear       gust
      3    -45   +785.6%  matrix shear       gust
      4    -45   +785.6%  matrix shear       gust
      5     90  +1639.3%  matrix shear       gust
      6     45   +792.4%  matrix shear       gust
      7     45   +792.4%  matrix shear       gust
      8     90  +1639.3%  matrix shear       gust
      9    -45   +785.6%  matrix shear       gust
     10    -45   +785.6%  matrix shear       gust
     11     45   +792.4%  matrix shear       gust
     12      0   +704.3%  fiber compression  gust       <- first

    """)
}
