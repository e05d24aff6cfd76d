// Writes job files, and runs the real main on them on a simulated machine. The other files in this
// folder test the command that way, each on one subject.
import json { Json }
import server/scenarios { CommandResult, run_command }
import ../angles { Degrees }
import ../jobs { Job }
import ../main
import ../materials { Material }
import ../samples

pub const example_file: [u8] = embed "../../examples/panel.json"
pub const example_report: [u8] = embed "../../examples/panel.txt"

// A job as a designer writes it, mistakes and all. A member that's none is left out of the file.
// Unless a test says otherwise, the ply and the cure are the example's.
pub data JobFile {
  ply: Material = samples.carbon,
  cure_temperature_c: F64 = 120.0,
  room_temperature_c: F64? = none,
  angles: List<Degrees>,
  max_run: Int,
  outer_plies: List<Degrees>? = none,
  panel: Sides? = none,
  load_cases: List<Case>,
}

pub JobFile is Json

pub data Sides { length_mm: F64, width_mm: F64 }

pub data Case {
  name: Text,
  nx: F64? = none,
  ny: F64? = none,
  nxy: F64? = none,
  mx: F64? = none,
  my: F64? = none,
  mxy: F64? = none,
  temperature_c: F64? = none,
}

pub fn JobFile.example() -> JobFile { json.decode_strict<JobFile>(example_file) }

// Returns a file that asks for this job's ply, angles, run limit and cases, with a cure at 120 °C.
pub fn JobFile.asking_for(job: Job) -> JobFile {
  load_cases = job.cases.map(case => {
    (n, m) = (case.load.forces, case.load.moments)
    temperature_c = 120.0 + case.load.degrees_above_cure
    Case {
      name: case.name,
      nx: n.x,
      ny: n.y,
      nxy: n.xy,
      mx: m.x,
      my: m.y,
      mxy: m.xy,
      temperature_c,
    }
  })

  angles: List<Degrees> = job.rules.angles.map(angle => angle)
  JobFile { ply: job.material, angles, max_run: job.rules.max_run, load_cases }
}

pub fn JobFile.text(self) -> Text { json.encode(self) }

// The machine has the example, as panel.json.
pub fn with_tool(scene: fn()) {
  scenarios.run(main.main, autostart: false, files: [("panel.json", example_file)], scene)
}

pub fn run_tool(arguments: Str, input: [u8] = []) -> CommandResult {
  var result: CommandResult? = none
  with_tool(() => result = run_command(arguments, input))
  result else panic("the scene has run")
}

pub fn run(job: JobFile, max_plies: Int? = none) -> CommandResult {
  run_tool(if max_plies is some(limit) { "- --max-plies {limit}" } else { "-" }, job.text())
}

// The command prints just this report, and exits with 0.
pub fn expect_report(job: JobFile, report: Str) {
  expect run(job) == CommandResult { stdout: report }
}

// A search that finds no passing stack exits with 1.
pub fn none_passes(lines: [Str]) -> CommandResult {
  CommandResult { exit_code: 1, stderr: "{lines.join("\n")}\n" }
}

// Bad input is refused with 2, before any search.
pub fn refusal(message: Str) -> CommandResult {
  CommandResult { exit_code: 2, stderr: "layup: {message}\n" }
}
