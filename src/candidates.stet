// The stacks that a search has tried, ranked by their weakest ply.
import ./angles { Angle, is_slanted }
import ./designs { passes }
import ./jobs { Job }
import ./stacks { Stack, mirrored }

// A NaN can't be ranked, and would displace a stack that passes.
pub data Candidate { stack: Stack, load_factor: F64 } where not load_factor.is_nan()

pub spec fn is_strong_enough(best: Candidate?) -> Bool {
  best is some(found) and found.load_factor >= 1.0
}

// Returns none if these plies would break one of the job's rules.
pub fn Candidate.of(job: Job, half: [Angle], middle: Angle?) -> Candidate? {
  claim every wanted: Stack {
    if wanted.plies == mirrored(half, middle) and passes(job, wanted) { is_strong_enough(result) }
  }

  stack = try Stack.mirror(half, middle, job.rules)
  load_factor = designs.least_load_factor(job, stack)
  Candidate { stack, load_factor }
}

// A tie goes to the one that was found first.
pub fn keep_stronger(edit best: Candidate?, take other: Candidate?) {
  claim is_strong_enough(best) == (is_strong_enough(old best) or is_strong_enough(old other))

  some(challenger) = take other else return
  if best is some(holder) and holder.load_factor >= challenger.load_factor { return }
  best = challenger
}

// Returns what a stack of this many plies may have in its middle. A slanted ply there would have no
// partner to balance it.
pub fn possible_middles(permitted: [Angle], ply_count: Int) -> List<Angle?> {
  claim every stack: Stack {
    if stack.plies.size == ply_count and stack.plies.all(ply => permitted.has(ply)) {
      result.has(stack.middle())
    }
  } by {
    stacks.middle_is_not_slanted(stack)
  }

  if ply_count % 2 == 0 { return [none] }
  permitted.filter(angle => not is_slanted(angle)).map(angle => some(angle))
}
