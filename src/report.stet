// Puts a search's outcome into words. Every figure of strength is rounded toward the safe side.
import printf
import unicode
import ./angles
import ./buckling { min_slenderness }
import ./designs { Design, Buckling, Verdict, cooling_share, fails_first, is_true_to, judge }
import ./jobs { Job, names_tell_cases_apart }
import ./laminates { Laminate }
import ./near_misses { Closest }
import ./obstacles
import ./passing { passes, pushes_or_shears, stays_flat }
import ./search { Outcome }
import ./stacks { Rules, Stack }

// Plies whose load factors differ by less than this share fail together.
const rounding_noise = 1e-9

// If no stack passes, it says what was in the way, so that the designer knows what to change.
pub fn describe(job: Job, outcome: Outcome) -> Text {
  proved require names_tell_cases_apart(job)
  proved require if outcome.finding is :passing(design) {
    passes(job, design.stack) and is_true_to(design, job)
  }

  proved require every other: Stack {
    other.plies.size > outcome.ruled_out or not passes(job, other)
  }

  reason = match outcome.finding {
    :passing(design) => return describe_design(job, design, outcome.ruled_out)
    :closest(closest) => describe_closest(job, closest)
    :none_built => why_none_can_be_built(job.rules, outcome.max_plies)
  }

  var heading = "Found no passing stack of up to {count_plies(outcome.max_plies)}."
  if outcome.ruled_out < outcome.max_plies { heading.add("\n{caveat(job, outcome.ruled_out)}") }
  "{heading}\n{reason}"
}

fn describe_design(job: Job, design: Design, ruled_out: Int) -> Text {
  proved require names_tell_cases_apart(job)
  proved require passes(job, design.stack) and is_true_to(design, job)
  proved require every other: Stack { other.plies.size > ruled_out or not passes(job, other) }

  stack = design.stack
  thickness_mm = F64(stack.plies.size) * job.material.thickness_mm
  kg_per_m2 = thickness_mm / 1000.0 * job.material.density_kg_m3
  cooling_percent = (cooling_share(job, stack) * 100.0).round_to(6).ceil()

  var lines: List<Text> = [
    "Lightest passing stack found: {stack.notation()}",
    "{count_plies(stack.plies.size)}, {thickness_mm.to_fixed(3)} mm, {kg_per_m2.to_fixed(3)} kg/m²",
    if ruled_out == stack.plies.size - 1 { assurance(job, stack) } else { caveat(job, ruled_out) },
    "",
  ]

  if job.panel is not none { lines.push(buckling_line(job, design)) }
  if design.stability is :buckles(_) and job.panel is some(panel) and panel.is_thick(thickness_mm) {
    lines.push(
      "The panel's shorter side is under {min_slenderness} times its thickness, so it may buckle sooner."
    )
  }

  lines.append([
    first_failure_line(job, design),
    "Cooling alone uses up to {cooling_percent}% of a ply's strength.",
    "",
    ply_table(job, design),
  ])

  lines.join("\n")
}

fn describe_closest(job: Job, closest: Closest) -> Text {
  var message = why_closest_fails(job, closest.candidate.stack)
  if closest.cooling_breaks_thicker() {
    message.add("\nEvery thicker stack that was tried breaks from cooling alone.")
  }

  message
}

fn why_closest_fails(job: Job, stack: Stack) -> Text {
  // A stack that twists too much ranks below every one that doesn't.
  stability = designs.judge_stability(job, Laminate(job.material, stack), stack)
  if stability is :twists {
    return "Every stack that was tried twists too much to judge its buckling."
  }

  verdicts = judge(job, stack)
  index = weakest_ply(verdicts)
  cracking = verdicts[index].limit.load_factor
  opening = "The closest has {count_plies(stack.plies.size)}"
  if stability is :buckles(buckle) and buckle.load_factor < cracking {
    return "{opening}, and buckles at {share_of_load(buckle.load_factor)} in {quoted_case(job, buckle.case)}."
  }

  failure = describe_failure(job, stack, index, verdicts[index])
  if cracking == 0.0 {
    "Every stack that was tried breaks from cooling alone, such as {stack.notation()}: {failure}."
  } else {
    "{opening}, and fails at {share_of_load(cracking)}: {failure}."
  }
}

fn share_of_load(load_factor: F64) -> Text { "{(load_factor * 100.0).floor()}% of its load" }

fn why_none_can_be_built(rules: Rules, max_plies: Int) -> Text {
  has_outer = not rules.outer.is_empty()
  blamed = obstacles.up_to(rules, max_plies).first_where(obstacle => obstacle.forbids(max_plies))
  match blamed {
    :outer_plies_alone(needed) => "The outer plies alone come to {count_plies(needed)}."
    :stray_angle(stray) => {
      "The outer plies include {angles.text(stray)}°, which isn't one of the permitted angles."
    }
    :long_run if has_outer =>
      "None can be built from these angles and outer plies with this max_run."
    :long_run => "None can be built from these angles with this max_run."
    :balancing(needed) =>
      "A balanced stack with these outer plies needs at least {count_plies(needed)}."
    :slanted_in_fours if not has_outer => "These angles need at least 4 plies."

    // There was room for the thinnest balanced stack, so its runs were too long. That only happens
    // around outer plies.
    :slanted_in_fours | :middle_pair | :one_angle(_) | none => {
      "With this max_run, these outer plies need more than {count_plies(max_plies)}."
    }
  }
}

// The caller has to prove that this is so.
fn assurance(job: Job, stack: Stack) -> Text {
  proved require every other: Stack {
    other.plies.size >= stack.plies.size or not passes(job, other)
  }

  "No lighter stack passes."
}

fn caveat(job: Job, ruled_out: Int) -> Text {
  proved require every other: Stack { other.plies.size > ruled_out or not passes(job, other) }

  "Above {count_plies(ruled_out)}, not every stack was tried, so one may have been missed."
}

fn count_plies(count: Int) -> Text { count.with_noun("ply", "plies") }

// A tie goes to the ply nearest the top.
fn weakest_ply(verdicts: [Verdict]) -> Size {
  verdicts.find_min_by(verdict => verdict.limit.load_factor) else panic("a stack has plies")
}

fn buckling_line(job: Job, design: Design) -> Text {
  proved require job.panel is not none and passes(job, design.stack) and is_true_to(design, job)

  :buckles(buckle) = design.stability else return all_clear(job)
  is_first = design.verdicts.all(verdict => buckle.load_factor < verdict.limit.load_factor)
  warning = if is_first { ", before any ply fails" } else { "" }
  "{describe_buckling(job, design.stack, buckle)}{warning}."
}

// The caller has to prove that this is so.
fn all_clear(job: Job) -> Text {
  proved require every case in job.cases { not pushes_or_shears(case.load) }

  "No load case can buckle the panel."
}

fn describe_buckling(job: Job, stack: Stack, buckle: Buckling) -> Text {
  proved require buckle.load_factor >= 1.0 and stays_flat(job, stack, buckle.load_factor)

  "Buckles in {quoted_case(job, buckle.case)}, with a margin of {margin(buckle.load_factor)}"
}

fn first_failure_line(job: Job, design: Design) -> Text {
  proved require is_true_to(design, job)

  index = weakest_ply(design.verdicts)
  verdict = design.verdicts[index]
  if not verdict.limit.load_factor.is_finite() { return "No ply carries any load." }

  failure = describe_failure(job, design.stack, index, verdict)
  "First to fail: {failure}, with a margin of {margin(verdict.limit.load_factor)}."
}

fn describe_failure(job: Job, stack: Stack, index: Size, verdict: Verdict) -> Text {
  proved require fails_first(verdict, job, stack, index)

  case = quoted_case(job, verdict.case)
  "ply {index + 1} ({angles.text(stack.plies[index])}°), by {verdict.limit.mode.label} in {case}"
}

fn quoted_case(job: Job, case: Size) -> Text {
  "\"{printf.replace_control_chars(job.cases[case].name)}\""
}

fn ply_table(job: Job, design: Design) -> Text {
  proved require is_true_to(design, job)

  least = design.verdicts[weakest_ply(design.verdicts)].limit.load_factor
  var rows: List<List<Text>> = [["ply", "angle", "margin", "likely failure", "load case"]]
  for index, verdict in design.verdicts {
    limit = verdict.limit
    var row: List<Text> = ["{index + 1}", angles.text(design.stack.plies[index])]
    if limit.load_factor.is_finite() {
      row.append([margin(limit.load_factor), limit.mode.label, job.cases[verdict.case].name])
      if limit.load_factor <= least * (1.0 + rounding_noise) { row.push("<- first") }
    } else {
      row.push("no load")
    }

    rows.push(row)
  }

  unicode.format_table(rows, [:right, :right, :right])
}

// Returns how much the load can grow before the ply fails, or the panel buckles.
fn margin(load_factor: F64) -> Text {
  proved require load_factor >= 1.0

  tenths = margin_tenths(min(load_factor, 101.0))
  if tenths > 99_990 { ">9999%" } else { "+{tenths / 10}.{tenths % 10}%" }
}

// It's a whole number of tenths of a percent, so that printing it can't round it again.
fn margin_tenths(load_factor: F64) -> Int {
  proved require 1.0 <= load_factor <= 101.0

  // It's rounded down by at most a tenth, and never up, apart from a float's last digits.
  claim result >= 0 and -1e-9 <= (load_factor - 1.0) * 1000.0 - F64(result) <= 1.0 + 1e-9

  ((load_factor - 1.0) * 1000.0).floor().to_int() else panic("that's at most 100,000")
}

expect margin(1.0) == "+0.0%" and margin(1.12399) == "+12.3%" and margin(2.5) == "+150.0%"
expect margin(100.9899) == "+9998.9%" and margin(100.992) == ">9999%" and margin(1e200) == ">9999%"
