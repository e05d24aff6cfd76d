// The stacks that a search has tried.
import ./angles { Angle, is_slanted }
import ./case_order { CaseOrder }
import ./jobs { Job }
import ./passing { passes }
import ./scores { Score }
import ./screening
import ./stacks { Stack, mirrored }

// The score is exact, unless the stack lost to the rival that `of` was given. Then it may be too
// high.
pub data Candidate { stack: Stack, score: Score }

pub spec fn is_strong_enough(best: Candidate?) -> Bool {
  best is some(found) and found.score.load_factor >= 1.0
}

// Returns none if these plies would break one of the job's rules.
pub fn Candidate.of(
  job: Job,
  half: [Angle],
  middle: Angle?,
  rival: read Candidate?,
  edit order: CaseOrder,
) -> Candidate? {
  claim every wanted: Stack {
    if wanted.plies == mirrored(half, middle) and passes(job, wanted) { is_strong_enough(result) }
  }

  stack = try Stack.mirror(half, middle, job.rules)
  score = screening.score(job, stack, rival?.score, edit order)
  Candidate { stack, score }
}

pub fn Candidate.outranks(self, rival: Candidate) -> Bool { @score.outranks(rival.score) }

// A tie goes to the one that was found first.
pub fn keep_stronger(edit best: Candidate?, take other: Candidate?) {
  claim is_strong_enough(best) == (is_strong_enough(old best) or is_strong_enough(old other))

  some(challenger) = take other else return
  if best is some(holder) and not challenger.outranks(holder) { return }
  best = challenger
}

// Returns what a stack of this many plies may have in its middle. A slanted ply there would have no
// partner to balance it.
pub fn possible_middles(permitted: [Angle], ply_count: Int) -> List<Angle?> {
  claim every stack: Stack {
    if stack.plies.size == ply_count and stack.plies.all(ply => permitted.has(ply)) {
      result.has(stack.middle())
    }
  } by {
    stacks.middle_is_not_slanted(stack)
  }

  if ply_count % 2 == 0 { return [none] }
  permitted.filter(angle => not is_slanted(angle)).map(angle => some(angle))
}
