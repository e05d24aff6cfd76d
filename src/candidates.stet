// The stacks that a search has tried, ranked by their weakest ply.
import ./angles { Angle, is_slanted }
import ./designs
import ./jobs { Job }
import ./stacks { Stack }

pub data Candidate { stack: Stack, load_factor: F64 }

// Returns none if these plies would break one of the job's rules.
pub fn Candidate.of(job: Job, half: [Angle], middle: Angle?) -> Candidate? {
  stack = try Stack.mirror(half, middle, job.rules)
  load_factor = designs.least_load_factor(job, stack)
  Candidate { stack, load_factor }
}

// A tie goes to the one that was found first.
pub fn keep_stronger(edit best: Candidate?, take other: Candidate?) {
  some(challenger) = take other else return
  if best is some(holder) and holder.load_factor >= challenger.load_factor { return }
  best = challenger
}

// Returns what a stack of this many plies may have in its middle. A slanted ply there would have no
// partner to balance it.
pub fn possible_middles(permitted: [Angle], ply_count: Int) -> List<Angle?> {
  if ply_count % 2 == 0 { return [none] }
  permitted.filter(angle => not is_slanted(angle)).map(angle => some(angle))
}
