// These tests run the real main on a simulated machine.
import server/scenarios { CommandResult, run_command, start_command }
import ./angles
import ./materials { Material }
import ./reading
import ./samples { DrawnJob, job_of, pull }

const panel_file: [u8] = embed "../examples/panel.json"
const panel_report: [u8] = embed "../examples/panel.txt"
const bay_file: [u8] = embed "../examples/bay.json"
const bay_report: [u8] = embed "../examples/bay.txt"

fn with_tool(scene: fn()) {
  scenarios.run(main, autostart: false, files: [("panel.json", panel_file.utf8_lossy())], scene)
}

// Returns a job for the example's ply, with these settings and load cases.
fn job_with(settings: Str, cases: Str) -> Text {
  (ply, _) = panel_file.utf8_lossy().cut_text(`"angles"`)
  ply + settings + `, "load_cases": [` + cases + "]}"
}

test "the example prints its stack, and each ply's margin" with scenarios {
  with_tool(() => {
    expect run_command("panel.json") == CommandResult { stdout: panel_report.utf8_lossy() }
  })
}

test "the example with a panel prints its buckling margin, which is true in the model"
    with scenarios {
  set_time_limit(120s)
  report = bay_report.utf8_lossy()
  reading.expect_true_report(jobs.parse(bay_file), report)
  with_tool(() => {
    expect run_command("-", input: bay_file.utf8_lossy()) == CommandResult { stdout: report }
  })
}

type RoomTemperature = Int where 0 <= it <= 100

fn ply_json(ply: Material) -> Text {
  """
    \{"thickness_mm": {ply.thickness_mm}, "density_kg_m3": {ply.density_kg_m3},
    "e1_gpa": {ply.e1_gpa}, "e2_gpa": {ply.e2_gpa}, "g12_gpa": {ply.g12_gpa}, "nu12": {ply.nu12},
    "alpha1_ppm_per_c": {ply.alpha1_ppm_per_c}, "alpha2_ppm_per_c": {ply.alpha2_ppm_per_c},
    "xt_mpa": {ply.xt_mpa}, "xc_mpa": {ply.xc_mpa},
    "yt_mpa": {ply.yt_mpa}, "yc_mpa": {ply.yc_mpa}, "s_mpa": {ply.s_mpa}}
    """
}

// Returns a file that asks for this job, with a cure at 120 °C.
fn job_file(job: jobs.Job, room: RoomTemperature) -> Text {
  cases = job.cases.map(case => {
    (n, m) = (case.load.forces, case.load.moments)
    """
      \{"name": "{case.name}", "temperature_c": {120.0 + case.load.degrees_above_cure},
      "nx": {n.x}, "ny": {n.y}, "nxy": {n.xy}, "mx": {m.x}, "my": {m.y}, "mxy": {m.xy}}
      """
  })

  permitted = job.rules.angles.map(angle => angles.text(angle))
  """
    \{"ply": {ply_json(job.material)}, "angles": [{permitted.join(", ")}],
    "max_run": {job.rules.max_run}, "cure_temperature_c": 120, "room_temperature_c": {room},
    "load_cases": [{cases.join(", ")}]}
    """
}

fn with_cooling(job: jobs.Job, room: RoomTemperature) -> jobs.Job {
  cooled = jobs.LoadCase { name: "cooling to room temperature", load: pull(0.0, F64(room - 120)) }
  jobs.Job { ..job, cases: job.cases + [cooled] }
}

test "all that's printed for a generated job is true in the model" (
  drawn: DrawnJob,
  room: RoomTemperature,
) with scenarios {
  set_time_limit(120s)
  job = with_cooling(drawn.job(), room)
  with_tool(() => {
    result = run_command("- --max-plies 10", input: job_file(drawn.job(), room))
    if result.exit_code == 0 {
      expect result.stderr == ""
      reading.expect_true_report(job, result.stdout)
    } else {
      expect result.exit_code == 1 and result.stdout == ""
      reading.expect_true_failure(job, 10, result.stderr)
    }
  })
}

// Each ply carries 187.5 N/mm, so the heavy case takes a run of eleven.
test "the one heavy case among many decides the stack, wherever it's listed" with scenarios {
  heavy = each(0, 3, 20, 39)
  loads = List.filled_by(40, i => pull(if i == heavy { 2000.0 } else { 100.0 }))
  with_tool(() => {
    lines = run_command("-", input: job_file(job_of([0, 90], 11, loads), 20)).stdout.lines()
    expect lines[0] == "Lightest passing stack found: [0/0/0/0/0/(0)]s"
    expect lines[4].ends_with("in \"case {heavy}\", with a margin of +3.1%.")
  })
}

// Returns a job with a load case of each of these names, which are written as in JSON.
fn job_named(names: [Str]) -> Text {
  cases = names.map(name => `{"nx": 300, "name": "` + name + `"}`)
  job_with(`"angles": [0, 45, -45, 90], "max_run": 3, "cure_temperature_c": 120`, cases.join(", "))
}

test "names that differ only in case are accepted, as are temperatures equal to the cure"
    with scenarios {
  job = job_with(
    `"angles": [0, 45, -45, 90], "max_run": 3, "cure_temperature_c": 120, "room_temperature_c": 120`,
    `{"name": "Gust", "nx": 300, "temperature_c": 120}, {"name": "gust", "ny": 100}`,
  )
  report = """
    Lightest passing stack found: [0/0/(90)]s
    5 plies, 0.625 mm, 1.000 kg/m²
    No lighter stack passes.

    First to fail: ply 1 (0°), by matrix tension in "gust", with a margin of +32.0%.
    Cooling alone uses up to 0% of a ply's strength.

    ply  angle  margin  likely failure  load case
      1      0  +32.0%  matrix tension  gust       <- first
      2      0  +32.0%  matrix tension  gust       <- first
      3     90  +40.7%  matrix tension  Gust
      4      0  +32.0%  matrix tension  gust       <- first
      5      0  +32.0%  matrix tension  gust       <- first

    """
  with_tool(() => {
    expect run_command("-", input: job) == CommandResult { stdout: report }
  })
}

test "a name is printed with the spaces around it" with scenarios {
  with_tool(() => {
    expect run_command("-", input: job_named([" gust "])).stdout.contains(`in " gust ", with`)
  })
}

test "nothing is said to be missed at a thickness that has no stacks" with scenarios {
  case = `{"name": "a", "nxy": 300, "mx": 1}`
  with_tool(() => {
    // Slanted plies come in fours, and every stack of four is tried.
    slanted = List.filled_by(89, i => "{i + 1}, {-i - 1}").join(", ")
    job = job_with(`"angles": [` + slanted + `], "max_run": 2, "cure_temperature_c": 120`, case)
    expect run_command("-", input: job).stdout.lines()[1..3]
      == ["8 plies, 1.000 mm, 1.600 kg/m²", "No lighter stack passes."]
  })
}

test "a search that couldn't try every stack says so" with scenarios {
  job = job_with(
    `"angles": [0, 15, -15, 30, -30, 45, -45, 60, -60, 75, -75, 90], "max_run": 2, "cure_temperature_c": 20`,
    `{"name": "a", "mx": 400, "my": 100}`,
  )
  caveat = "Above 11 plies, not every stack was tried"
  with_tool(() => {
    report = run_command("-", input: job).stdout
    expect report.contains(caveat) and not report.contains("No lighter stack passes")
    expect run_command("- --max-plies 12", input: job).stderr.contains(caveat)
  })
}

test "rounding noise doesn't show as cooling stress, or break a tie" with scenarios {
  settings = `, "max_run": 4, "cure_temperature_c": 120`
  with_tool(() => {
    one_angle = job_with(`"angles": [90]` + settings, `{"name": "a", "ny": 180}`)
    expect run_command("-", input: one_angle).stdout.contains("uses up to 0% of")

    even_pull =
      job_with(`"angles": [15, -15, 75, -75]` + settings, `{"name": "a", "nx": 180, "ny": 180}`)
    expect run_command("-", input: even_pull).stdout.count("<- first") == 8
  })
}

test "with no load, there's no margin to print" with scenarios {
  job = job_with(`"angles": [0], "max_run": 1, "cure_temperature_c": 20`, `{"name": "a"}`)
  with_tool(() => {
    report = run_command("-", input: job).stdout
    expect report.contains("No ply carries any load.") and report.ends_with("0  no load\n")
  })
}

test "a reader that goes away ends the tool with 141" with scenarios {
  with_tool(() => {
    process = start_command("panel.json")
    process.close_output()
    expect process.wait_for_exit(1m) == 141
  })
}
