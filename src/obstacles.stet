// Why the rules allow no stack of some thickness. The search skips those thicknesses, and if it
// builds no stack at all, the report blames one of the same obstacles.
part proofs/forbidding

import ./angles { Angle, is_slanted, opposite }
import ./outer_plies
import ./stacks { MaxRun, Rules, Stack, obeys }

pub type Obstacle =
  | outer_plies_alone(Int)  // They come to this many plies.
  | stray_angle(Angle)      // An outer ply has this angle, which isn't permitted.
  | long_run                // Every stack would have too long a run, at any thickness.
  | balancing(Int)          // The outer plies and those that balance them come to this many.
  | slanted_in_fours        // Every angle is slanted, so each ply has an opposite in both halves.
  | middle_pair             // The two middle plies of an even stack are a run, and none is allowed.
  | one_angle(MaxRun)       // There's just one angle, so the whole stack is a run.

pub fn Obstacle.forbids(self, ply_count: Int) -> Bool {
  match self {
    :outer_plies_alone(needed) | :balancing(needed) => ply_count < needed
    :stray_angle(_) | :long_run => true
    :slanted_in_fours => ply_count % 4 != 0
    :middle_pair => ply_count % 2 == 0
    :one_angle(max_run) => ply_count > max_run
  }
}

// None of these forbids a stack that obeys the rules.
pub spec fn are_real(listed: [Obstacle], rules: Rules) -> Bool {
  every stack: Stack {
    if obeys(stack.plies, rules) {
      every obstacle in listed { not obstacle.forbids(stack.plies.size) }
    }
  }
}

// Returns the obstacles to stacks of up to `max_plies`, in the order in which they're blamed. If
// one of the first three forbids all of those stacks, it's listed alone. A thickness that none
// forbids may still have no stack, if its runs can't be broken up.
pub fn up_to(rules: Rules, max_plies: Int) -> List<Obstacle> {
  claim are_real(result, rules)

  prove every stack: Stack {
    if obeys(stack.plies, rules) {
      (rules.max_run != 1 or stack.plies.size % 2 != 0)
        and (not rules.angles.all(is_slanted) or stack.plies.size % 4 == 0)
    }
  } by {
    middle_pair_is_a_run(stack)
    slanted_plies_come_in_fours(stack, rules.angles)
  }

  alone = 2 * rules.outer.size
  if max_plies < alone { return [:outer_plies_alone(alone)] }
  if rules.outer.first_where(ply => not rules.angles.has(ply)) is some(stray) {
    return [:stray_angle(stray)]
  }

  if always_has_long_run(rules) { return [:long_run] }

  var found = List<Obstacle>()
  if not rules.outer.is_empty() { found.push(:balancing(fewest_balanced(rules.outer))) }
  if rules.angles.all(is_slanted) { found.push(:slanted_in_fours) }
  if rules.max_run == 1 { found.push(:middle_pair) }
  if rules.angles.size == 1 { found.push(:one_angle(rules.max_run)) }
  found
}

// In any other case, enough plies can balance the outer ones and break up every run.
fn always_has_long_run(rules: Rules) -> Bool {
  claim every stack: Stack {
    if obeys(stack.plies, rules) { not result }
  } by {
    middle_pair_is_a_run(stack)
    slanted_plies_come_in_fours(stack, rules.angles)
  }

  is_in_outer_plies = not stacks.runs_fit(rules.outer, rules.max_run)
  joins_the_faces = rules.angles.size == 1 and 2 * rules.outer.size > rules.max_run
  is_in_every_middle = rules.angles.all(is_slanted) and rules.max_run == 1
  is_in_outer_plies or joins_the_faces or is_in_every_middle
}

fn fewest_balanced(outer: [Angle]) -> Int {
  claim every stack: Stack {
    if stacks.has_outer_plies(stack.plies, outer) { result <= stack.plies.size }
  } by {
    core_has_what_is_owed(stack, outer, outer_plies.owed(outer))
  }

  2 * (outer.size + outer_plies.owed(outer).size)
}
