// What the command proposes and reports for a panel that may buckle.
import server/scenarios
import ./running { Case, JobFile, Sides, expect_report }

test "a long panel buckles in many half-waves" with scenarios {
  job = JobFile {
    angles: [0, 90],
    max_run: 3,
    panel: Sides { length_mm: 430.0, width_mm: 50.0 },
    load_cases: [Case { name: "push", nx: -50.0, ny: 20.0 }],
  }

  expect_report(job, """
    Lightest passing stack found: [0/0/0/(90)]s
    7 plies, 0.875 mm, 1.400 kg/m²
    No lighter stack passes.

    Buckles in "push", with a margin of +20.9%, before any ply fails.
    First to fail: ply 1 (0°), by matrix tension in "push", with a margin of +465.5%.
    Cooling alone uses up to 42% of a ply's strength.

    ply  angle    margin  likely failure  load case
      1      0   +465.5%  matrix tension  push       <- first
      2      0   +465.5%  matrix tension  push       <- first
      3      0   +465.5%  matrix tension  push       <- first
      4     90  +1284.2%  fiber tension   push
      5      0   +465.5%  matrix tension  push       <- first
      6      0   +465.5%  matrix tension  push       <- first
      7      0   +465.5%  matrix tension  push       <- first

    """)
}

test "a panel under compression and shear gets an order that doesn't twist too much"
    with scenarios {
  job = JobFile {
    angles: [0, 45, -45, 90],
    max_run: 3,
    panel: Sides { length_mm: 200.0, width_mm: 60.0 },
    load_cases: [
      Case { name: "taxi", nx: -50.0, ny: -10.0 },
      Case { name: "gust", nx: -60.0, nxy: 55.0, mx: 5.0, temperature_c: -20.0 },
    ],
  }

  expect_report(job, """
    Lightest passing stack found: [45/-45/-45/90/45]s
    10 plies, 1.250 mm, 2.000 kg/m²
    No lighter stack passes.

    Buckles in "gust", with a margin of +34.7%, before any ply fails.
    First to fail: ply 9 (-45°), by matrix shear in "gust", with a margin of +200.3%.
    Cooling alone uses up to 58% of a ply's strength.

    ply  angle   margin  likely failure  load case
      1     45  +570.7%  matrix shear    taxi
      2    -45  +493.3%  matrix shear    gust
      3    -45  +422.0%  matrix shear    gust
      4     90  +747.1%  matrix shear    gust
      5     45  +370.5%  matrix shear    gust
      6     45  +325.1%  matrix shear    gust
      7     90  +691.8%  matrix shear    gust
      8    -45  +223.4%  matrix shear    gust
      9    -45  +200.3%  matrix shear    gust       <- first
     10     45  +206.4%  matrix shear    gust

    """)
}

test "a ply can fail before the panel buckles" with scenarios {
  job = JobFile {
    angles: [0, 90],
    max_run: 3,
    panel: Sides { length_mm: 60.0, width_mm: 80.0 },
    load_cases: [
      Case { name: "pressure", nx: 400.0, ny: 200.0 },
      Case { name: "suction", nx: -3.0, ny: -5.0 },
    ],
  }

  expect_report(job, """
    Lightest passing stack found: [0/0/90/0/0/90/(0)]s
    13 plies, 1.625 mm, 2.600 kg/m²
    No lighter stack passes.

    Buckles in "suction", with a margin of +2104.8%.
    The panel's shorter side is under 40 times its thickness, so it may buckle sooner.
    First to fail: ply 3 (90°), by matrix tension in "pressure", with a margin of +7.3%.
    Cooling alone uses up to 43% of a ply's strength.

    ply  angle  margin  likely failure  load case
      1      0  +16.4%  matrix tension  pressure
      2      0  +16.4%  matrix tension  pressure
      3     90   +7.3%  matrix tension  pressure   <- first
      4      0  +16.4%  matrix tension  pressure
      5      0  +16.4%  matrix tension  pressure
      6     90   +7.3%  matrix tension  pressure   <- first
      7      0  +16.4%  matrix tension  pressure
      8     90   +7.3%  matrix tension  pressure   <- first
      9      0  +16.4%  matrix tension  pressure
     10      0  +16.4%  matrix tension  pressure
     11     90   +7.3%  matrix tension  pressure   <- first
     12      0  +16.4%  matrix tension  pressure
     13      0  +16.4%  matrix tension  pressure

    """)
}

test "shear buckles a panel that's wider than it's long, even in tension" with scenarios {
  job = JobFile {
    angles: [0, 90],
    max_run: 3,
    panel: Sides { length_mm: 70.0, width_mm: 300.0 },
    load_cases: [Case { name: "shear", nx: 30.0, nxy: -25.0 }],
  }

  expect_report(job, """
    Lightest passing stack found: [0/0/90/(90)]s
    7 plies, 0.875 mm, 1.400 kg/m²
    No lighter stack passes.

    Buckles in "shear", with a margin of +29.8%, before any ply fails.
    First to fail: ply 3 (90°), by matrix shear in "shear", with a margin of +101.9%.
    Cooling alone uses up to 43% of a ply's strength.

    ply  angle   margin  likely failure  load case
      1      0  +118.4%  matrix shear    shear
      2      0  +118.4%  matrix shear    shear
      3     90  +101.9%  matrix shear    shear      <- first
      4     90  +101.9%  matrix shear    shear      <- first
      5     90  +101.9%  matrix shear    shear      <- first
      6      0  +118.4%  matrix shear    shear
      7      0  +118.4%  matrix shear    shear

    """)
}

test "a panel that no case can buckle may have a stack that twists" with scenarios {
  job = JobFile {
    angles: [45, -45],
    max_run: 3,
    panel: Sides { length_mm: 500.0, width_mm: 150.0 },
    load_cases: [Case { name: "pull", nx: 30.0, ny: 20.0, mxy: 1.0 }],
  }

  expect_report(job, """
    Lightest passing stack found: [45/-45]s
    4 plies, 0.500 mm, 0.800 kg/m²
    No lighter stack passes.

    No load case can buckle the panel.
    First to fail: ply 4 (45°), by matrix tension in "pull", with a margin of +85.3%.
    Cooling alone uses up to 43% of a ply's strength.

    ply  angle   margin  likely failure  load case
      1     45  +367.8%  matrix tension  pull
      2    -45  +223.9%  matrix tension  pull
      3    -45  +216.1%  matrix tension  pull
      4     45   +85.3%  matrix tension  pull       <- first

    """)
}

// A full solution of the best stack of 11 plies buckles at 92% of this load.
test "a long panel in compression and shear gets enough plies not to buckle" with scenarios {
  job = JobFile {
    angles: [0, 45, -45, 90],
    max_run: 3,
    outer_plies: [45, 0, -45, 90],
    panel: Sides { length_mm: 1500.0, width_mm: 150.0 },
    load_cases: [Case { name: "gust", nx: -18.0, nxy: 9.0 }],
  }

  expect_report(job, """
    Lightest passing stack found: [45/0/-45/90/-45/45]s
    12 plies, 1.500 mm, 2.400 kg/m²
    No lighter stack passes.

    Buckles in "gust", with a margin of +10.8%, before any ply fails.
    First to fail: ply 2 (0°), by fiber compression in "gust", with a margin of +3028.0%.
    Cooling alone uses up to 43% of a ply's strength.

    ply  angle    margin  likely failure     load case
      1     45  +3354.4%  matrix shear       gust
      2      0  +3028.0%  fiber compression  gust       <- first
      3    -45  +3216.7%  matrix shear       gust
      4     90  +5200.2%  matrix shear       gust
      5    -45  +3216.7%  matrix shear       gust
      6     45  +3354.4%  matrix shear       gust
      7     45  +3354.4%  matrix shear       gust
      8    -45  +3216.7%  matrix shear       gust
      9     90  +5200.2%  matrix shear       gust
     10    -45  +3216.7%  matrix shear       gust
     11      0  +3028.0%  fiber compression  gust       <- first
     12     45  +3354.4%  matrix shear       gust

    """)
}

// A full solution of the best stack of 12 plies buckles at 99% of this load.
test "a panel in compression alone gets enough plies not to buckle" with scenarios {
  job = JobFile {
    angles: [0, 45, -45, 90],
    max_run: 3,
    outer_plies: [45],
    panel: Sides { length_mm: 600.0, width_mm: 300.0 },
    load_cases: [Case { name: "gust", nx: -8.9 }],
  }

  expect_report(job, """
    Lightest passing stack found: [45/-45/-45/45/-45/45/(0)]s
    13 plies, 1.625 mm, 2.600 kg/m²
    No lighter stack passes.

    Buckles in "gust", with a margin of +21.2%, before any ply fails.
    First to fail: ply 7 (0°), by matrix tension in "gust", with a margin of +3701.2%.
    Cooling alone uses up to 43% of a ply's strength.

    ply  angle    margin  likely failure  load case
      1     45  +3793.3%  matrix shear    gust
      2    -45  +3793.3%  matrix shear    gust
      3    -45  +3793.3%  matrix shear    gust
      4     45  +3793.3%  matrix shear    gust
      5    -45  +3793.3%  matrix shear    gust
      6     45  +3793.3%  matrix shear    gust
      7      0  +3701.2%  matrix tension  gust       <- first
      8     45  +3793.3%  matrix shear    gust
      9    -45  +3793.3%  matrix shear    gust
     10     45  +3793.3%  matrix shear    gust
     11    -45  +3793.3%  matrix shear    gust
     12    -45  +3793.3%  matrix shear    gust
     13     45  +3793.3%  matrix shear    gust

    """)
}
