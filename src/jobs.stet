// What the designer asks for, and the JSON file in which she writes it.
import json { Json }
import unicode
import ./accuracy
import ./angles { Angle, Degrees, opposite }
import ./buckling { Panel }
import ./laminates { Load }
import ./materials { Material, Signed }
import ./matrices { Vector }
import ./stacks { MaxRun, Rules }

pub data LoadCase { name: Text, load: Load }
pub type LoadCases = List<LoadCase> where not it.is_empty()
pub data Job { material: Material, rules: Rules, cases: LoadCases, panel: Panel? }

// Returns whether the order of the plies can affect their stresses.
pub fn Job.has_bending(self) -> Bool { @cases.any(case => case.load.moments != Vector {}) }

pub fn Job.can_buckle(self) -> Bool {
  @panel is not none and @cases.any(case => buckling.can_buckle(case.load.forces))
}

// Returns whether one order of some plies may pass where another, whose runs are short too,
// doesn't.
pub fn Job.order_matters(self) -> Bool {
  @has_bending() or @can_buckle() or not @rules.outer.is_empty()
}

// No name has a character that the report would replace. The spaces around a name can't be seen in
// the table, and without them it isn't empty, and belongs to just one case.
pub spec fn names_tell_cases_apart(job: Job) -> Bool {
  every index, case in job.cases {
    (every c in case.name.chars.remaining() { not c.is_unsafe_to_print() })
      and unicode.trim(case.name) != ""
      and every other in 0..index {
        unicode.trim(job.cases[other].name) != unicode.trim(case.name)
      }
  }
}

type Celsius = F64 where -273.15 <= it <= 1e12, "must be from -273.15 to 1e12"
type GivenAngle = Degrees where -90 <= it <= 90, "must be from -90 to 90"
type GivenAngles = List<GivenAngle> where not it.is_empty(), "must list at least one angle"
type GivenCases = List<GivenCase> where not it.is_empty(), "must list at least one load case"

data GivenJob is Json {
  ply: Material,
  angles: GivenAngles,
  max_run: MaxRun,
  outer_plies: List<GivenAngle> = [],
  cure_temperature_c: Celsius,
  room_temperature_c: Celsius = 20.0,
  panel: Panel?,
  load_cases: GivenCases,
}

data GivenCase {
  name: Text,
  nx: Signed = 0.0,
  ny: Signed = 0.0,
  nxy: Signed = 0.0,
  mx: Signed = 0.0,
  my: Signed = 0.0,
  mxy: Signed = 0.0,
  temperature_c: Celsius?,
}

const cooling_name = "cooling to room temperature"

pub data InvalidJob { message: Text }

pub fn parse(source: [u8]) -> Job {
  claim if succeeds { names_tell_cases_apart(result) }

  // This is strict, since a misspelled load would otherwise be taken as zero.
  given = json.decode_strict<GivenJob>(source, accepts_non_finite: false) catch e {
    fail InvalidJob { message: "{e}" }
  }

  if not given.outer_plies.is_empty() { check_outer_plies_are_numbers(source) }
  job_from(given)
}

// The decoder also takes an angle that's in quotes.
fn check_outer_plies_are_numbers(source: [u8]) {
  _ = json.parse(source).at("outer_plies").list(f: entry => entry.float()) catch e {
    fail InvalidJob { message: "{e}" }
  }
}

fn job_from(given: GivenJob) -> Job {
  claim if succeeds {
    identical(result.material, given.ply) and result.rules.max_run == given.max_run
  }

  claim if succeeds { identical(result.panel, given.panel) }
  claim if succeeds { permits_just(result.rules.angles, given.angles) }
  claim if succeeds { lists_just(result.rules.outer, given.outer_plies) }
  claim if succeeds { names_tell_cases_apart(result) }

  // No case is lost or changed, and the only one that's added is cooling to room temperature.
  claim if succeeds {
    result.cases.size == given.load_cases.size + 1
      and (every i, case in given.load_cases { is_as_given(result.cases[i], case, given) })
      and is_cooling(result.cases[given.load_cases.size].load, given)
  }

  check_temperatures(given)
  check_names(given.load_cases)
  rules = Rules {
    angles: permitted_angles(given.angles),
    max_run: given.max_run,
    outer: given.outer_plies.map(angle_from),
  }

  cooled = GivenCase { name: cooling_name, temperature_c: none }
  cases = (given.load_cases + [cooled]).map(case => load_case(given, case))
  if not cases.all(case => accuracy.can_judge(given.ply, case.load)) {
    fail InvalidJob {
      message: "the loads or the cooling stress are too far above the ply's least strength to solve accurately",
    }
  }

  Job { material: given.ply, rules, cases, panel: given.panel }
}

spec fn permits_just(permitted: [Angle], given: [GivenAngle]) -> Bool {
  every angle: Angle {
    permitted.has(angle)
      == any degrees in given { degrees == angle or (degrees == -90 and angle == 90) }
  }
}

spec fn lists_just(plies: [Angle], given: [GivenAngle]) -> Bool {
  plies.size == given.size
    and every i, degrees in given { degrees == plies[i] or (degrees == -90 and plies[i] == 90) }
}

spec fn is_as_given(case: LoadCase, given: GivenCase, job: GivenJob) -> Bool {
  Load { forces, moments, degrees_above_cure } = case.load
  case.name == given.name
    and (forces.x, forces.y, forces.xy) == (given.nx, given.ny, given.nxy)
    and (moments.x, moments.y, moments.xy) == (given.mx, given.my, given.mxy)
    and degrees_above_cure
      == (given.temperature_c else job.room_temperature_c) - job.cure_temperature_c
}

spec fn is_cooling(load: Load, job: GivenJob) -> Bool {
  load.forces == Vector {}
    and load.moments == Vector {}
    and load.degrees_above_cure == job.room_temperature_c - job.cure_temperature_c
}

fn check_temperatures(job: GivenJob) {
  claim succeeds
    == (job.room_temperature_c <= job.cure_temperature_c and every case in job.load_cases {
      if case.temperature_c is some(celsius) { celsius <= job.cure_temperature_c }
    })

  problem = "is above the cure temperature"
  if job.room_temperature_c > job.cure_temperature_c {
    fail invalid_member("room_temperature_c", problem)
  }

  for index, case in job.load_cases {
    if case.temperature_c is some(celsius) and celsius > job.cure_temperature_c {
      fail invalid_member("load_cases[{index}].temperature_c", problem)
    }
  }
}

fn check_names(cases: [GivenCase]) {
  claim succeeds == every index, case in cases { is_fit_name(case.name, cases[..index]) }

  var earlier = Set<Text>()
  for index, case in cases {
    invariant every name: Text {
      earlier.has(name) == any other in cases[..index] { unicode.trim(other.name) == name }
    }

    if name_problem(case.name, earlier) is some(problem) {
      fail invalid_member("load_cases[{index}].name", problem)
    }

    earlier.add(unicode.trim(case.name))
  }
}

spec fn is_fit_name(name: Str, earlier: [GivenCase]) -> Bool {
  not name.chars.remaining().any(c => c.is_unsafe_to_print())
    and unicode.trim(name) != ""
    and unicode.trim(name) != cooling_name
    and every case in earlier { unicode.trim(case.name) != unicode.trim(name) }
}

// The earlier names are already trimmed.
fn name_problem(name: Str, earlier: Set<Text>) -> Text? {
  // This comes before trimming, which would hide a tab or a line break at either end. It includes
  // direction marks, since the report prints those alike too.
  if name.chars.any(c => c.is_unsafe_to_print()) { return "has a control character" }

  trimmed = unicode.trim(name)
  if trimmed == "" { return "is empty" }
  if trimmed == cooling_name {
    return "is \"{cooling_name}\", which the report already uses"
  }

  if earlier.has(trimmed) { return "is the same as an earlier case's" }
  none
}

// This has the same form as the JSON decoder's messages.
fn invalid_member(member: Str, problem: Str) -> InvalidJob {
  InvalidJob { message: "\"{member}\": {problem}" }
}

fn angle_from(degrees: GivenAngle) -> Angle {
  if degrees == -90 { 90 } else { degrees }
}

fn permitted_angles(given: [GivenAngle]) -> List<Angle> {
  claim if succeeds { permits_just(result, given) }

  var permitted = List<Angle>()
  for degrees in given { permitted.push_unique(angle_from(degrees)) }

  if permitted.first_where(angle => not permitted.has(opposite(angle))) is some(lone) {
    missing = angles.text(opposite(lone))
    fail invalid_member("angles", "{angles.text(lone)} needs {missing} to balance it")
  }

  permitted
}

fn load_case(job: GivenJob, case: GivenCase) -> LoadCase {
  // A temperature that no Load can hold is refused before it gets here.
  proved require (case.temperature_c else job.room_temperature_c) <= job.cure_temperature_c
  claim never panics

  load = Load {
    forces: Vector { x: case.nx, y: case.ny, xy: case.nxy },
    moments: Vector { x: case.mx, y: case.my, xy: case.mxy },
    degrees_above_cure: (case.temperature_c else job.room_temperature_c) - job.cure_temperature_c,
  }

  LoadCase { name: case.name, load }
}
