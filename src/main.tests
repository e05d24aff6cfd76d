// These tests run the real main on a simulated machine.
import server/scenarios { CommandResult, run_command, start_command }
import ./angles
import ./materials { Material }
import ./reading
import ./samples { DrawnJob, job_of, pull }

const panel_file: [u8] = embed "../examples/panel.json"
const panel_report: [u8] = embed "../examples/panel.txt"
const bay_file: [u8] = embed "../examples/bay.json"
const bay_report: [u8] = embed "../examples/bay.txt"

fn with_tool(scene: fn()) {
  scenarios.run(main, autostart: false, files: [("panel.json", panel_file.utf8_lossy())], scene)
}

// Returns a job for the example's ply, with these settings and load cases.
fn job_with(settings: Str, cases: Str) -> Text {
  (ply, _) = panel_file.utf8_lossy().cut_text(`"angles"`)
  ply + settings + `, "load_cases": [` + cases + "]}"
}

test "the example prints its stack, and each ply's margin" with scenarios {
  with_tool(() => {
    expect run_command("panel.json") == CommandResult { stdout: panel_report.utf8_lossy() }
  })
}

test "the example with a panel prints its buckling margin, which is true in the model"
    with scenarios {
  set_time_limit(120s)
  report = bay_report.utf8_lossy()
  reading.expect_true_report(jobs.parse(bay_file), report)
  with_tool(() => {
    expect run_command("-", input: bay_file.utf8_lossy()) == CommandResult { stdout: report }
  })
}

type RoomTemperature = Int where 0 <= it <= 100

fn ply_json(ply: Material) -> Text {
  """
    \{"thickness_mm": {ply.thickness_mm}, "density_kg_m3": {ply.density_kg_m3},
    "e1_gpa": {ply.e1_gpa}, "e2_gpa": {ply.e2_gpa}, "g12_gpa": {ply.g12_gpa}, "nu12": {ply.nu12},
    "alpha1_ppm_per_c": {ply.alpha1_ppm_per_c}, "alpha2_ppm_per_c": {ply.alpha2_ppm_per_c},
    "xt_mpa": {ply.xt_mpa}, "xc_mpa": {ply.xc_mpa},
    "yt_mpa": {ply.yt_mpa}, "yc_mpa": {ply.yc_mpa}, "s_mpa": {ply.s_mpa}}
    """
}

// Returns a file that asks for this job, with a cure at 120 °C.
fn job_file(job: jobs.Job, room: RoomTemperature) -> Text {
  cases = job.cases.map(case => {
    (n, m) = (case.load.forces, case.load.moments)
    """
      \{"name": "{case.name}", "temperature_c": {120.0 + case.load.degrees_above_cure},
      "nx": {n.x}, "ny": {n.y}, "nxy": {n.xy}, "mx": {m.x}, "my": {m.y}, "mxy": {m.xy}}
      """
  })

  permitted = job.rules.angles.map(angle => angles.text(angle))
  """
    \{"ply": {ply_json(job.material)}, "angles": [{permitted.join(", ")}],
    "max_run": {job.rules.max_run}, "cure_temperature_c": 120, "room_temperature_c": {room},
    "load_cases": [{cases.join(", ")}]}
    """
}

fn with_cooling(job: jobs.Job, room: RoomTemperature) -> jobs.Job {
  cooled = jobs.LoadCase { name: "cooling to room temperature", load: pull(0.0, F64(room - 120)) }
  jobs.Job { ..job, cases: job.cases + [cooled] }
}

test "all that's printed for a generated job is true in the model" (
  drawn: DrawnJob,
  room: RoomTemperature,
) with scenarios {
  set_time_limit(120s)
  job = with_cooling(drawn.job(), room)
  with_tool(() => {
    result = run_command("- --max-plies 10", input: job_file(drawn.job(), room))
    if result.exit_code == 0 {
      expect result.stderr == ""
      reading.expect_true_report(job, result.stdout)
    } else {
      expect result.exit_code == 1 and result.stdout == ""
      reading.expect_true_failure(job, 10, result.stderr)
    }
  })
}

// Each ply carries 187.5 N/mm, so the heavy case takes a run of eleven.
test "the one heavy case among many decides the stack, wherever it's listed" with scenarios {
  heavy = each(0, 3, 20, 39)
  loads = List.filled_by(40, i => pull(if i == heavy { 2000.0 } else { 100.0 }))
  with_tool(() => {
    lines = run_command("-", input: job_file(job_of([0, 90], 11, loads), 20)).stdout.lines()
    expect lines[0] == "Lightest passing stack found: [0/0/0/0/0/(0)]s"
    expect lines[4].ends_with("in \"case {heavy}\", with a margin of +3.1%.")
  })
}

// Returns a job with a load case of each of these names, which are written as in JSON.
fn job_named(names: [Str]) -> Text {
  cases = names.map(name => `{"nx": 300, "name": "` + name + `"}`)
  job_with(`"angles": [0, 45, -45, 90], "max_run": 3, "cure_temperature_c": 120`, cases.join(", "))
}

test "names that differ only in case are accepted, as are temperatures equal to the cure"
    with scenarios {
  job = job_with(
    `"angles": [0, 45, -45, 90], "max_run": 3, "cure_temperature_c": 120, "room_temperature_c": 120`,
    `{"name": "Gust", "nx": 300, "temperature_c": 120}, {"name": "gust", "ny": 100}`,
  )
  report = """
    Lightest passing stack found: [0/0/(90)]s
    5 plies, 0.625 mm, 1.000 kg/m²
    No lighter stack passes.

    First to fail: ply 1 (0°), by matrix tension in "gust", with a margin of +32.0%.
    Cooling alone uses up to 0% of a ply's strength.

    ply  angle  margin  likely failure  load case
      1      0  +32.0%  matrix tension  gust       <- first
      2      0  +32.0%  matrix tension  gust       <- first
      3     90  +40.7%  matrix tension  Gust
      4      0  +32.0%  matrix tension  gust       <- first
      5      0  +32.0%  matrix tension  gust       <- first

    """
  with_tool(() => {
    expect run_command("-", input: job) == CommandResult { stdout: report }
  })
}

test "a name is printed with the spaces around it" with scenarios {
  with_tool(() => {
    expect run_command("-", input: job_named([" gust "])).stdout.contains(`in " gust ", with`)
  })
}

test "nothing is said to be missed at a thickness that has no stacks" with scenarios {
  case = `{"name": "a", "nxy": 300, "mx": 1}`
  with_tool(() => {
    // Slanted plies come in fours, and every stack of four is tried.
    slanted = List.filled_by(89, i => "{i + 1}, {-i - 1}").join(", ")
    job = job_with(`"angles": [` + slanted + `], "max_run": 2, "cure_temperature_c": 120`, case)
    expect run_command("-", input: job).stdout.lines()[1..3]
      == ["8 plies, 1.000 mm, 1.600 kg/m²", "No lighter stack passes."]
  })
}

test "a search that couldn't try every stack says so" with scenarios {
  job = job_with(
    `"angles": [0, 15, -15, 30, -30, 45, -45, 60, -60, 75, -75, 90], "max_run": 2, "cure_temperature_c": 20`,
    `{"name": "a", "mx": 400, "my": 100}`,
  )
  caveat = "Above 11 plies, not every stack was tried"
  with_tool(() => {
    report = run_command("-", input: job).stdout
    expect report.contains(caveat) and not report.contains("No lighter stack passes")
    expect run_command("- --max-plies 12", input: job).stderr.contains(caveat)
  })
}

test "rounding noise doesn't show as cooling stress, or break a tie" with scenarios {
  settings = `, "max_run": 4, "cure_temperature_c": 120`
  with_tool(() => {
    one_angle = job_with(`"angles": [90]` + settings, `{"name": "a", "ny": 180}`)
    expect run_command("-", input: one_angle).stdout.contains("uses up to 0% of")

    even_pull =
      job_with(`"angles": [15, -15, 75, -75]` + settings, `{"name": "a", "nx": 180, "ny": 180}`)
    expect run_command("-", input: even_pull).stdout.count("<- first") == 8
  })
}

test "with no load, there's no margin to print" with scenarios {
  job = job_with(`"angles": [0], "max_run": 1, "cure_temperature_c": 20`, `{"name": "a"}`)
  with_tool(() => {
    report = run_command("-", input: job).stdout
    expect report.contains("No ply carries any load.") and report.ends_with("0  no load\n")
  })
}

// Returns a job for the example's ply and cure, with this panel.
fn panel_job(permitted: Str, length_mm: F64, width_mm: F64, cases: Str) -> Text {
  settings = """
    "angles": [{permitted}], "max_run": 3, "cure_temperature_c": 120,
    "panel": \{"length_mm": {length_mm}, "width_mm": {width_mm}}
    """
  job_with(settings, cases)
}

test "a panel that's 40 times as wide as it's thick gets no warning" with scenarios {
  job = panel_job("0, 90", 200.0, 30.0, `{"name": "gust", "nx": -50}`)
  report = """
    Lightest passing stack found: [0/90/0]s
    6 plies, 0.750 mm, 1.200 kg/m²
    No lighter stack passes.

    Buckles in "gust", with a margin of +17.2%, before any ply fails.
    First to fail: ply 1 (0°), by fiber compression in "gust", with a margin of +1130.3%.
    Cooling alone uses up to 43% of a ply's strength.

    ply  angle    margin  likely failure      load case
      1      0  +1130.3%  fiber compression   gust       <- first
      2     90  +3821.6%  matrix compression  gust
      3      0  +1130.3%  fiber compression   gust       <- first
      4      0  +1130.3%  fiber compression   gust       <- first
      5     90  +3821.6%  matrix compression  gust
      6      0  +1130.3%  fiber compression   gust       <- first

    """
  with_tool(() => {
    expect run_command("-", input: job) == CommandResult { stdout: report }
  })
}

test "a panel that's a trace shorter than 40 times its thickness gets a warning" with scenarios {
  job = panel_job("0, 90", 29.9, 200.0, `{"name": "gust", "ny": -50}`)
  report = """
    Lightest passing stack found: [90/0/90]s
    6 plies, 0.750 mm, 1.200 kg/m²
    No lighter stack passes.

    Buckles in "gust", with a margin of +18.1%, before any ply fails.
    The panel's shorter side is under 40 times its thickness, so it may buckle sooner.
    First to fail: ply 1 (90°), by fiber compression in "gust", with a margin of +1130.3%.
    Cooling alone uses up to 43% of a ply's strength.

    ply  angle    margin  likely failure      load case
      1     90  +1130.3%  fiber compression   gust       <- first
      2      0  +3821.6%  matrix compression  gust
      3     90  +1130.3%  fiber compression   gust       <- first
      4     90  +1130.3%  fiber compression   gust       <- first
      5      0  +3821.6%  matrix compression  gust
      6     90  +1130.3%  fiber compression   gust       <- first

    """
  with_tool(() => {
    expect run_command("-", input: job) == CommandResult { stdout: report }
  })
}

test "a thick panel that no case can buckle gets no warning" with scenarios {
  job = job_with(
    `"angles": [0, 90], "max_run": 1, "cure_temperature_c": 120, `
      + `"panel": {"length_mm": 10, "width_mm": 10}`,
    `{"name": "gust", "nx": 100, "ny": 40}`,
  )
  report = """
    Lightest passing stack found: [0/(90)]s
    3 plies, 0.375 mm, 0.600 kg/m²
    No lighter stack passes.

    No load case can buckle the panel.
    First to fail: ply 2 (90°), by matrix tension in "gust", with a margin of +1.7%.
    Cooling alone uses up to 43% of a ply's strength.

    ply  angle  margin  likely failure  load case
      1      0  +31.7%  matrix tension  gust
      2     90   +1.7%  matrix tension  gust       <- first
      3      0  +31.7%  matrix tension  gust

    """
  with_tool(() => {
    expect run_command("-", input: job) == CommandResult { stdout: report }
  })
}

test "a panel that's given in meters, and isn't refused, gets a warning" with scenarios {
  job = example_with_outer("45, -45", 3)
    .replace(`"max_run"`, `"panel": {"length_mm": 1.5, "width_mm": 1.2}, "max_run"`)
  report = """
    Lightest passing stack found: [45/-45/0/0/0/(90)]s
    11 plies, 1.375 mm, 2.200 kg/m²
    No lighter stack passes.

    Buckles in "landing", with a margin of >9999%.
    The panel's shorter side is under 40 times its thickness, so it may buckle sooner.
    First to fail: ply 6 (90°), by matrix tension in "cruise", with a margin of +10.1%.
    Cooling alone uses up to 61% of a ply's strength.

    ply  angle   margin  likely failure     load case
      1     45  +149.8%  matrix tension     cruise
      2    -45   +15.1%  matrix tension     cruise
      3      0  +144.5%  matrix tension     cruise
      4      0  +135.6%  matrix shear       landing
      5      0  +125.3%  matrix shear       landing
      6     90   +10.1%  matrix tension     cruise     <- first
      7      0  +102.9%  matrix shear       landing
      8      0   +91.6%  matrix shear       landing
      9      0   +75.1%  fiber compression  landing
     10    -45   +15.1%  matrix tension     cruise
     11     45   +54.4%  matrix shear       landing

    """
  with_tool(() => {
    expect run_command("-", input: job) == CommandResult { stdout: report }
  })
}

// Returns a job for the example's ply, angles and cure, with these outer plies.
fn faced_job(outer: Str, cases: Str, others: Str = `"max_run": 4`) -> Text {
  settings = `"angles": [0, 45, -45, 90], "cure_temperature_c": 120, "outer_plies": `
  job_with("{settings}[{outer}], {others}", cases)
}

fn example_with_outer(outer: Str, max_run: Int) -> Text {
  settings = "\"max_run\": {max_run}, \"outer_plies\": [{outer}]"
  panel_file.utf8_lossy().replace(`"max_run": 3`, settings)
}

test "the example takes one more ply with 45/-45 on its faces" with scenarios {
  job = example_with_outer("45, -45", 6)
  report = """
    Lightest passing stack found: [45/-45/0/0/0]s
    10 plies, 1.250 mm, 2.000 kg/m²
    No lighter stack passes.

    First to fail: ply 2 (-45°), by matrix tension in "cruise", with a margin of +15.9%.
    Cooling alone uses up to 52% of a ply's strength.

    ply  angle   margin  likely failure  load case
      1     45  +139.6%  matrix tension  cruise
      2    -45   +15.9%  matrix tension  cruise     <- first
      3      0  +114.1%  matrix shear    landing
      4      0   +98.1%  matrix shear    landing
      5      0   +82.5%  matrix shear    landing
      6      0   +67.7%  matrix tension  landing
      7      0   +54.3%  matrix tension  landing
      8      0   +42.2%  matrix tension  landing
      9    -45   +15.9%  matrix tension  cruise     <- first
     10     45   +25.0%  matrix shear    landing

    """
  with_tool(() => {
    expect run_command("-", input: job) == CommandResult { stdout: report }
  })
}

test "an empty list of outer plies changes nothing" with scenarios {
  (job, report) = (example_with_outer("", 3), panel_report.utf8_lossy())
  with_tool(() => {
    expect run_command("-", input: job) == CommandResult { stdout: report }
  })
}

test "the outer plies may be the whole stack" with scenarios {
  job = faced_job("-45, 45", `{"name": "taxi", "nx": 20, "nxy": 15}`)
  report = """
    Lightest passing stack found: [-45/45]s
    4 plies, 0.500 mm, 0.800 kg/m²
    No lighter stack passes.

    First to fail: ply 1 (-45°), by matrix shear in "taxi", with a margin of +152.1%.
    Cooling alone uses up to 43% of a ply's strength.

    ply  angle   margin  likely failure  load case
      1    -45  +152.1%  matrix shear    taxi       <- first
      2     45  +213.6%  matrix shear    taxi
      3     45  +213.6%  matrix shear    taxi
      4    -45  +152.1%  matrix shear    taxi       <- first

    """
  with_tool(() => {
    expect run_command("-", input: job) == CommandResult { stdout: report }
  })
}

test "an outer ply at -90 is at 90, and there may be just a middle ply inside" with scenarios {
  job = faced_job("-90, 0", `{"name": "pressure", "nx": 170, "ny": 30}`)
  report = """
    Lightest passing stack found: [90/0/(0)]s
    5 plies, 0.625 mm, 1.000 kg/m²
    No lighter stack passes.

    First to fail: ply 1 (90°), by matrix tension in "pressure", with a margin of +1.8%.
    Cooling alone uses up to 43% of a ply's strength.

    ply  angle   margin  likely failure  load case
      1     90    +1.8%  matrix tension  pressure   <- first
      2      0  +121.9%  matrix tension  pressure
      3      0  +121.9%  matrix tension  pressure
      4      0  +121.9%  matrix tension  pressure
      5     90    +1.8%  matrix tension  pressure   <- first

    """
  with_tool(() => {
    expect run_command("-", input: job) == CommandResult { stdout: report }
  })
}

test "outer plies stiffen a panel" with scenarios {
  job = faced_job(
    "0, 45, -45",
    `{"name": "gust", "nx": -70, "nxy": 25}`,
    `"max_run": 4, "panel": {"length_mm": 200, "width_mm": 80}`,
  )
  report = """
    Lightest passing stack found: [0/45/-45/-45/90/45]s
    12 plies, 1.500 mm, 2.400 kg/m²
    No lighter stack passes.

    Buckles in "gust", with a margin of +16.8%, before any ply fails.
    First to fail: ply 1 (0°), by fiber compression in "gust", with a margin of +704.3%.
    Cooling alone uses up to 43% of a ply's strength.

    ply  angle    margin  likely failure     load case
      1      0   +704.3%  fiber compression  gust       <- first
      2     45   +792.4%  matrix shear       gust
      3    -45   +785.6%  matrix shear       gust
      4    -45   +785.6%  matrix shear       gust
      5     90  +1639.3%  matrix shear       gust
      6     45   +792.4%  matrix shear       gust
      7     45   +792.4%  matrix shear       gust
      8     90  +1639.3%  matrix shear       gust
      9    -45   +785.6%  matrix shear       gust
     10    -45   +785.6%  matrix shear       gust
     11     45   +792.4%  matrix shear       gust
     12      0   +704.3%  fiber compression  gust       <- first

    """
  with_tool(() => {
    expect run_command("-", input: job) == CommandResult { stdout: report }
  })
}

test "a reader that goes away ends the tool with 141" with scenarios {
  with_tool(() => {
    process = start_command("panel.json")
    process.close_output()
    expect process.wait_for_exit(1m) == 141
  })
}
