// The stacks that a search has tried, ranked by the load that first cracks or buckles them.
import ./angles { Angle, is_slanted }
import ./designs { least_load_factor, passes }
import ./jobs { Job }
import ./laminates { Laminate }
import ./stacks { Stack, mirrored }

// If the panel can buckle, load factors that differ by at most this share are tied.
const tie_width = 1e-9

// A NaN can't be ranked, and would displace a stack that passes.
pub data Candidate {
  stack: Stack,
  load_factor: F64,               // The lesser of its weakest ply's factor and its buckling factor.
  other_factor: F64? = none,      // The greater of those, if it has both.
  twists_too_much: Bool = false,  // Then it counts as carrying nothing, and ranks last.
} where not load_factor.is_nan(), not twists_too_much or load_factor == 0.0

pub spec fn is_strong_enough(best: Candidate?) -> Bool {
  best is some(found) and found.load_factor >= 1.0
}

// Returns none if these plies would break one of the job's rules.
pub fn Candidate.of(job: Job, half: [Angle], middle: Angle?) -> Candidate? {
  claim every wanted: Stack {
    if wanted.plies == mirrored(half, middle) and passes(job, wanted) { is_strong_enough(result) }
  }

  stack = try Stack.mirror(half, middle, job.rules)
  laminate = Laminate(job.material, stack)
  match designs.judge_stability(job, laminate, stack) {
    :exempt => Candidate { load_factor: least_load_factor(job, laminate, stack), stack }
    :twists => Candidate { stack, load_factor: 0.0, twists_too_much: true }
    :buckles(onset) => {
      cracking = least_load_factor(job, laminate, stack)
      Candidate {
        stack,
        load_factor: min(cracking, onset.load_factor),
        other_factor: max(cracking, onset.load_factor),
      }
    }
  }
}

pub fn Candidate.outranks(self, rival: Candidate) -> Bool {
  if @twists_too_much != rival.twists_too_much { return rival.twists_too_much }
  if @other_factor is some(own)
      and rival.other_factor is some(rivals)
      and are_tied(@load_factor, rival.load_factor) {
    return own > rivals
  }

  @load_factor > rival.load_factor
}

// A stack that just fails mustn't displace one that just passes.
fn are_tied(a: F64, b: F64) -> Bool {
  (a >= 1.0) == (b >= 1.0) and max(a, b) <= min(a, b) * (1.0 + tie_width)
}

// A tie goes to the one that was found first.
pub fn keep_stronger(edit best: Candidate?, take other: Candidate?) {
  claim is_strong_enough(best) == (is_strong_enough(old best) or is_strong_enough(old other))

  some(challenger) = take other else return
  if best is some(holder) and not challenger.outranks(holder) { return }
  best = challenger
}

// Returns what a stack of this many plies may have in its middle. A slanted ply there would have no
// partner to balance it.
pub fn possible_middles(permitted: [Angle], ply_count: Int) -> List<Angle?> {
  claim every stack: Stack {
    if stack.plies.size == ply_count and stack.plies.all(ply => permitted.has(ply)) {
      result.has(stack.middle())
    }
  } by {
    stacks.middle_is_not_slanted(stack)
  }

  if ply_count % 2 == 0 { return [none] }
  permitted.filter(angle => not is_slanted(angle)).map(angle => some(angle))
}
