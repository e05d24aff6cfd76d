// How close a search has come, while no stack passes.
import ./candidates { Candidate }

// The strongest stack so far, and what became of the thicker ones that were tried after it.
pub type Closest { pub readonly candidate: Candidate, thicker: Thicker = :none_judged }

// A stack that twists too much isn't judged. One that's broken can't survive its cooling.
type Thicker = none_judged | all_broken | some_intact

// Takes in the best stack of the next thickness. A tie goes to the thinner stack.
pub fn keep_closest(edit closest: Closest?, next: Candidate) {
  if edit closest is some(held) and not next.outranks(held.candidate) {
    held.note_thicker(next)
  } else {
    closest = Closest { candidate: next }
  }
}

// The best stack speaks for all of its thickness: if it carries nothing, neither do the rest.
fn Closest.note_thicker(edit self, best: Candidate) {
  if is_intact(best) {
    @thicker = :some_intact
  } else if @thicker == :none_judged and not best.score.twists_too_much() {
    @thicker = :all_broken
  }
}

// Only cooling or twist makes a stack carry nothing.
fn is_intact(candidate: Candidate) -> Bool { candidate.score.load_factor > 0.0 }

// Returns whether this stack survives cooling, and every thicker one that was judged doesn't.
pub fn Closest.cooling_breaks_thicker(self) -> Bool {
  is_intact(@candidate) and @thicker == :all_broken
}
