// The stacks that a search has tried, ranked by the load that first cracks or buckles them.
import ./angles { Angle, is_slanted }
import ./buckling { max_twist }
import ./case_order { CaseOrder }
import ./designs
import ./jobs { Job }
import ./laminates { Laminate }
import ./passing { passes }
import ./screening { WorstCase, worst_for_panel, worst_for_plies }
import ./stacks { Stack, mirrored }

// If the panel can buckle, load factors that differ by at most this share are tied.
const tie_width = 1e-9

// Every stack is checked in at least this many load cases, which is enough to steer annealing.
const batch_size = 8

// A NaN can't be ranked, and would displace a stack that passes.
pub data Candidate {
  stack: Stack,
  load_factor: F64,               // The lesser of its weakest ply's factor and its buckling factor.
  other_factor: F64? = none,      // The greater of those, if it has both.
  twists_too_much: Bool = false,  // Then it counts as carrying nothing, and ranks last.
} where not load_factor.is_nan(), not twists_too_much or load_factor == 0.0

pub spec fn is_strong_enough(best: Candidate?) -> Bool {
  best is some(found) and found.load_factor >= 1.0
}

// Returns none if these plies would break one of the job's rules.
//
// It checks the load cases a batch at a time, and stops once the stack can't outrank `rival`. So
// the factors of a stack that loses may be too high, but those of one that wins are exact.
pub fn Candidate.of(
  job: Job,
  half: [Angle],
  middle: Angle?,
  rival: read Candidate?,
  edit order: CaseOrder,
) -> Candidate? {
  claim every wanted: Stack {
    if wanted.plies == mirrored(half, middle) and passes(job, wanted) { is_strong_enough(result) }
  }

  stack = try Stack.mirror(half, middle, job.rules)
  laminate = Laminate(job.material, stack)
  plate = designs.plate_to_judge(job, laminate)
  if plate is some(bent) and not (bent.twist <= max_twist) {
    return Candidate { stack, load_factor: 0.0, twists_too_much: true }
  }

  spec judged = stack
  var candidate = Candidate { stack, load_factor: F64.infinity() }
  var crack = WorstCase { load_factor: F64.infinity(), case: order.cases[0] }, buckle = crack
  for batch in order.cases.chunks(batch_size) {
    invariant if passes(job, judged) {
      crack.load_factor >= 1.0 and buckle.load_factor >= 1.0 and candidate.load_factor >= 1.0
    }

    crack = crack.or_worse(worst_for_plies(job, laminate, candidate.stack, batch))
    if plate is some(bent) {
      buckle = buckle.or_worse(worst_for_panel(job, bent, batch))
      candidate.other_factor = max(crack.load_factor, buckle.load_factor)
    }

    candidate.load_factor = min(crack.load_factor, buckle.load_factor)
    if rival is some(holder) and not candidate.outranks(holder) { break }
  }

  order.put_first(buckle.case)
  order.put_first(crack.case)
  candidate
}

pub fn Candidate.outranks(self, rival: Candidate) -> Bool {
  if @twists_too_much != rival.twists_too_much { return rival.twists_too_much }
  if @other_factor is some(own)
      and rival.other_factor is some(rivals)
      and are_tied(@load_factor, rival.load_factor) {
    return own > rivals
  }

  @load_factor > rival.load_factor
}

// A stack that just fails mustn't displace one that just passes.
fn are_tied(a: F64, b: F64) -> Bool {
  (a >= 1.0) == (b >= 1.0) and max(a, b) <= min(a, b) * (1.0 + tie_width)
}

// A tie goes to the one that was found first.
pub fn keep_stronger(edit best: Candidate?, take other: Candidate?) {
  claim is_strong_enough(best) == (is_strong_enough(old best) or is_strong_enough(old other))

  some(challenger) = take other else return
  if best is some(holder) and not challenger.outranks(holder) { return }
  best = challenger
}

// Returns what a stack of this many plies may have in its middle. A slanted ply there would have no
// partner to balance it.
pub fn possible_middles(permitted: [Angle], ply_count: Int) -> List<Angle?> {
  claim every stack: Stack {
    if stack.plies.size == ply_count and stack.plies.all(ply => permitted.has(ply)) {
      result.has(stack.middle())
    }
  } by {
    stacks.middle_is_not_slanted(stack)
  }

  if ply_count % 2 == 0 { return [none] }
  permitted.filter(angle => not is_slanted(angle)).map(angle => some(angle))
}
