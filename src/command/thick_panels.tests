// When the command warns that a panel is too thick for the buckling formulas.
import server/scenarios
import ./running { Case, JobFile, Sides, expect_report }

test "a panel that's 40 times as wide as it's thick gets no warning" with scenarios {
  job = JobFile {
    angles: [0, 90],
    max_run: 3,
    panel: Sides { length_mm: 200.0, width_mm: 30.0 },
    load_cases: [Case { name: "gust", nx: -50.0 }],
  }

  expect_report(job, """
    Lightest passing stack found: [0/90/0]s
    6 plies, 0.750 mm, 1.200 kg/m²
    No lighter stack passes.

    Buckles in "gust", with a margin of +17.2%, before any ply fails.
    First to fail: ply 1 (0°), by fiber compression in "gust", with a margin of +1130.3%.
    Cooling alone uses up to 43% of a ply's strength.

    ply  angle    margin  likely failure      load case
      1      0  +1130.3%  fiber compression   gust       <- first
      2     90  +3821.6%  matrix compression  gust
      3      0  +1130.3%  fiber compression   gust       <- first
      4      0  +1130.3%  fiber compression   gust       <- first
      5     90  +3821.6%  matrix compression  gust
      6      0  +1130.3%  fiber compression   gust       <- first

    """)
}

test "a panel that's a trace shorter than 40 times its thickness gets a warning" with scenarios {
  job = JobFile {
    angles: [0, 90],
    max_run: 3,
    panel: Sides { length_mm: 29.9, width_mm: 200.0 },
    load_cases: [Case { name: "gust", ny: -50.0 }],
  }

  expect_report(job, """
    Lightest passing stack found: [90/0/90]s
    6 plies, 0.750 mm, 1.200 kg/m²
    No lighter stack passes.

    Buckles in "gust", with a margin of +18.1%, before any ply fails.
    The panel's shorter side is under 40 times its thickness, so it may buckle sooner.
    First to fail: ply 1 (90°), by fiber compression in "gust", with a margin of +1130.3%.
    Cooling alone uses up to 43% of a ply's strength.

    ply  angle    margin  likely failure      load case
      1     90  +1130.3%  fiber compression   gust       <- first
      2      0  +3821.6%  matrix compression  gust
      3     90  +1130.3%  fiber compression   gust       <- first
      4     90  +1130.3%  fiber compression   gust       <- first
      5      0  +3821.6%  matrix compression  gust
      6     90  +1130.3%  fiber compression   gust       <- first

    """)
}

test "a thick panel that no case can buckle gets no warning" with scenarios {
  job = JobFile {
    angles: [0, 90],
    max_run: 1,
    panel: Sides { length_mm: 10.0, width_mm: 10.0 },
    load_cases: [Case { name: "gust", nx: 100.0, ny: 40.0 }],
  }

  expect_report(job, """
    Lightest passing stack found: [0/(90)]s
    3 plies, 0.375 mm, 0.600 kg/m²
    No lighter stack passes.

    No load case can buckle the panel.
    First to fail: ply 2 (90°), by matrix tension in "gust", with a margin of +1.7%.
    Cooling alone uses up to 43% of a ply's strength.

    ply  angle  margin  likely failure  load case
      1      0  +31.7%  matrix tension  gust
      2     90   +1.7%  matrix tension  gust       <- first
      3      0  +31.7%  matrix tension  gust

    """)
}

test "a panel that's given in meters, and isn't refused, gets a warning" with scenarios {
  job = JobFile {
    ..JobFile.example(),
    outer_plies: [45, -45],
    panel: Sides { length_mm: 1.5, width_mm: 1.2 },
  }

  expect_report(job, """
    Lightest passing stack found: [45/-45/0/0/0/(90)]s
    11 plies, 1.375 mm, 2.200 kg/m²
    No lighter stack passes.

    Buckles in "landing", with a margin of >9999%.
    The panel's shorter side is under 40 times its thickness, so it may buckle sooner.
    First to fail: ply 6 (90°), by matrix tension in "cruise", with a margin of +10.1%.
    Cooling alone uses up to 61% of a ply's strength.

    ply  angle   margin  likely failure     load case
      1     45  +149.8%  matrix tension     cruise
      2    -45   +15.1%  matrix tension     cruise
      3      0  +144.5%  matrix tension     cruise
      4      0  +135.6%  matrix shear       landing
      5      0  +125.3%  matrix shear       landing
      6     90   +10.1%  matrix tension     cruise     <- first
      7      0  +102.9%  matrix shear       landing
      8      0   +91.6%  matrix shear       landing
      9      0   +75.1%  fiber compression  landing
     10    -45   +15.1%  matrix tension     cruise
     11     45   +54.4%  matrix shear       landing

    """)
}
