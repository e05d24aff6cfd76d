// Reads what the tool printed as the designer would, and holds each statement to the model.
import ./angles { Angle, Degrees }
import ./jobs { Job }
import ./model { Face }
import ./stacks { Rules }

// The model rounds differently from the real code.
const slack = 1e-8

pub const thick_warning =
  "The panel's shorter side is under 40 times its thickness, so it may buckle sooner."

// Returns what stands in place of each * in the pattern.
fn blanks(line: Str, pattern: Str) -> List<Text> {
  parts = pattern.split('*').list()
  var found = List<Text>(), rest = line.strip_prefix(parts[0]) else panic("{line} isn't {pattern}")
  for part in parts[1..] {
    (blank, some(after)) = rest.cut_text(part) else panic("{line} isn't {pattern}")
    found.push(blank)
    rest = after
  }

  expect rest == ""
  found
}

fn number(text: Str) -> F64 { text.to_float() else panic("{text} isn't a number") }

fn whole(text: Str) -> Int { text.to_int() else panic("{text} isn't a whole number") }

fn angle(text: Str) -> Angle { Degrees.read(text) else panic("{text} isn't an angle") }

fn plies_of(notation: Str) -> List<Angle> {
  parts = notation.split('/').list()
  half = parts.filter(part => not part.starts_with("(")).map(part => angle(part))
  middle = parts[half.size..].map(part => angle(blanks(part, "(*)")[0]))
  half + middle + half.reversed()
}

fn case_named(job: Job, name: Str) -> Int {
  job.cases.find_where(case => case.name == name) else panic("there's no case called {name}")
}

// Checks the whole report of a passing stack.
pub fn expect_true_report(job: Job, report: Str) {
  var lines = report.lines()
  plies = plies_of(blanks(lines[0], "Lightest passing stack found: [*]s")[0])
  faces = model.faces(job, plies)
  expect model.is_allowed(job, plies)
  expect model.least_factor(faces) >= 1.0 - slack

  expect_size(job, plies.size, lines[1])
  if lines[2] == "No lighter stack passes." {
    expect_none_passes(job, plies.size - 1)
  } else {
    expect_caveat(job, lines[2], plies.size - 1)
  }

  if job.panel is not none { expect_buckling(job, plies, faces, lines.remove(4)) }
  if model.can_buckle(job) and model.is_thick(job, plies) {
    expect lines.remove(4) == thick_warning
  }

  expect_first_failure(job, plies, faces, lines[4])
  cooling = number(blanks(lines[5], "Cooling alone uses up to *% of a ply's strength.")[0]) / 100.0
  expect -slack <= cooling - model.cooling_share(job.material, faces) <= 0.01

  rows = lines[8..]
  expect rows.size == plies.size
  for index, row in rows { expect_row(job, plies, faces, index, row) }
}

fn expect_size(job: Job, ply_count: Int, line: Str) {
  found = blanks(line, "* *, * mm, * kg/m²")
  meters = F64(ply_count) * job.material.thickness_mm / 1e3
  expect whole(found[0]) == ply_count
  expect (number(found[2]) - meters * 1e3).abs() <= 0.0005 + slack
  expect (number(found[3]) - meters * job.material.density_kg_m3).abs() <= 0.0005 + slack
}

// This stops at the first thickness that has too many stacks for the model.
fn expect_none_passes(job: Job, most_plies: Int) {
  for size in 1..=most_plies {
    chosen = max((size + 1) / 2 - job.rules.outer.size, 0)
    if job.rules.angles.size.pow(chosen) > 10_000 { return }
    expect (model.best_factor(job, size) else 0.0) < 1.0
  }
}

fn expect_caveat(job: Job, line: Str, searched: Int) {
  found = blanks(line, "Above * *, not every stack was tried, so one may have been missed.")
  expect whole(found[0]) < searched
  expect_none_passes(job, whole(found[0]))
}

fn expect_buckling(job: Job, plies: [Angle], faces: [Face], line: Str) {
  if not model.can_buckle(job) {
    expect line == "No load case can buckle the panel."
    return
  }

  factors = model.buckling_factors(job, plies)
  least = factors.min() else panic("a job has cases")
  expect least >= 1.0 - slack and not model.twists_too_much(job, plies)

  ending = if least < model.least_factor(faces) { ", before any ply fails." } else { "." }
  found = blanks(line, `Buckles in "*", with a margin of *%` + ending)
  expect factors.find_where(factor => model.agree(factor, least)) == case_named(job, found[0])
  expect_margin("{found[1]}%", least)
}

fn expect_first_failure(job: Job, plies: [Angle], faces: [Face], line: Str) {
  least = model.least_factor(faces)
  if not least.is_finite() {
    expect line == "No ply carries any load."
    return
  }

  found = blanks(line, "First to fail: *, with a margin of *%.")
  expect_weakest(job, plies, faces, found[0])
  expect_margin("{found[1]}%", least)
}

fn expect_weakest(job: Job, plies: [Angle], faces: [Face], words: Str) {
  found = blanks(words, `ply * (*°), by * in "*"`)
  index = whole(found[0]) - 1
  own = faces.filter(face => face.ply == index)
  expect angle(found[1]) == plies[index]
  expect model.agree(model.least_factor(own), model.least_factor(faces))
  expect model.fails_first(job.material, own, case_named(job, found[3]), found[2])
}

// A margin is never more than the ply has, and is at most a tenth of a percent less.
fn expect_margin(text: Str, modeled: F64) {
  printed = 1.0 + number(if text == ">9999%" { "9999" } else { blanks(text, "+*%")[0] }) / 100.0
  expect printed <= modeled * (1.0 + slack)
  expect text == ">9999%" or printed + 0.001 >= modeled * (1.0 - slack)
}

fn expect_row(job: Job, plies: [Angle], faces: [Face], index: Int, row: Str) {
  cells = row.split_text("  ").map(cell => Text(cell.trim())).filter(cell => cell != "")
  expect whole(cells[0]) == index + 1 and angle(cells[1]) == plies[index]

  own = faces.filter(face => face.ply == index)
  factor = model.least_factor(own)
  if not factor.is_finite() {
    expect cells[2..] == ["no load"]
    return
  }

  expect_margin(cells[2], factor)
  expect model.fails_first(job.material, own, case_named(job, cells[4]), cells[3])
  is_first = factor <= model.least_factor(faces) * (1.0 + 1e-9)
  expect cells[5..].join("") == if is_first { "<- first" } else { "" }
}

// Checks what's said when every stack of up to `max_plies` was tried, and none passed.
pub fn expect_true_failure(job: Job, max_plies: Int, message: Str) {
  var lines = message.lines()
  blames_cooling = lines.last() == "Every thicker stack that was tried breaks from cooling alone."
  if blames_cooling { _ = lines.pop() }

  [heading, detail] = lines else panic("{message} has the wrong number of lines")
  expect not blames_cooling or detail.starts_with("The closest")
  expect heading == "Found no passing stack of up to {max_plies.with_noun("ply", "plies")}."

  factors = List.filled_by(max_plies, i => model.best_factor(job, i + 1))
  best = factors.filter_map(factor => factor).max() else {
    if (fewest_plies(job) else Int.max_value()) > max_plies {
      if job.rules.outer.is_empty() { return expect_helpful_advice(job, detail) }
      return expect_advice_on_outer_plies(job, max_plies, detail)
    }

    expect detail == "Every stack that was tried twists too much to judge its buckling."
    return
  }

  if best == 0.0 {
    found =
      blanks(detail, `Every stack that was tried breaks from cooling alone, such as [*]s: *".`)
    plies = plies_of(found[0])
    expect model.is_allowed(job, plies)
    expect_weakest(job, plies, model.faces(job, plies), found[1] + `"`)
  } else {
    found = blanks(detail, `The closest has * *, and * at *% of its load*".`)
    expect model.agree(factors[whole(found[0]) - 1] else 0.0, best)
    expect best < 1.0 and -slack <= best - number(found[3]) / 100.0 <= 0.01 + slack
    expect_cause(job, whole(found[0]), found[2], found[4] + `"`)
    expect blames_cooling == cooling_breaks_all(job, whole(found[0]) + 1, max_plies)
  }
}

// There are stacks of these sizes that don't twist too much, and each breaks with no load.
fn cooling_breaks_all(job: Job, least_plies: Int, most_plies: Int) -> Bool {
  var has_any = false
  for size in least_plies..=most_plies {
    for plies in model.allowed_stacks(job, size) {
      if model.twists_too_much(job, plies) { continue }
      faces = model.faces(job, plies)
      if faces.all(face => model.is_intact(job.material, face.cooling)) { return false }
      has_any = true
    }
  }

  has_any
}

// The closest stack is said to buckle only if it does so before any ply fails.
fn expect_cause(job: Job, ply_count: Int, verb: Str, rest: Str) {
  plies = model.best_of(job, model.allowed_stacks(job, ply_count)) else panic("one is closest")
  factors = model.buckling_factors(job, plies)
  least = factors.min() else panic("a job has cases")
  if least < model.least_factor(model.faces(job, plies)) {
    expect verb == "buckles"
    expect model.agree(factors[case_named(job, blanks(rest, ` in "*"`)[0])], least)
  } else {
    expect verb == "fails" and rest.starts_with(": ply ")
  }
}

// When no stack can be built, the setting that's blamed has to be one that's in the way.
fn expect_helpful_advice(job: Job, advice: Str) {
  with_any_run = fewest_plies(Job { ..job, rules: Rules { ..job.rules, max_run: 8 } })
  if fewest_plies(job) is some(needed) {
    expect advice == "These angles need at least {needed} plies." and with_any_run == needed
  } else {
    expect advice == "None can be built from these angles with this max_run."
    expect with_any_run is not none
  }
}

fn expect_advice_on_outer_plies(job: Job, max_plies: Int, advice: Str) {
  alone = 2 * job.rules.outer.size
  if max_plies < alone {
    expect advice == "The outer plies alone come to {alone} plies."
    return
  }

  with_any_run = fewest_plies(Job { ..job, rules: Rules { ..job.rules, max_run: 99 } }) else {
    found = blanks(advice, "The outer plies include *°, which isn't one of the permitted angles.")
    expect job.rules.outer.has(angle(found[0])) and not job.rules.angles.has(angle(found[0]))
    return
  }

  expect advice
    == if fewest_plies(job) is none {
      "None can be built from these angles and outer plies with this max_run."
    } else if with_any_run > max_plies {
      "A balanced stack with these outer plies needs at least {with_any_run} plies."
    } else {
      "With this max_run, these outer plies need more than {max_plies} plies."
    }
}

// Returns the size of the thinnest stack that the rules allow, if it has at most ten plies
// between its outer ones.
fn fewest_plies(job: Job) -> Int? {
  for size in 1..=2 * job.rules.outer.size + 10 {
    if not model.allowed_stacks(job, size).is_empty() { return size }
  }

  none
}
