// How the search ranks stacks: by the load that first cracks or buckles them.
import ./buckling { max_twist }

// If the panel can buckle, load factors that differ by at most this share are tied.
const tie_width = 1e-9

// A NaN can't be ranked, and would displace a stack that passes. A stack that twists too much
// counts as carrying nothing, and ranks last.
pub data Score {
  load_factor: F64,           // The lesser of its weakest ply's factor and its buckling factor.
  other_factor: F64? = none,  // The greater of those, if it has both.
  twist: F64 = 0.0,           // It's left at 0 if no case can buckle the panel.
} where not load_factor.is_nan(), twist <= max_twist or load_factor == 0.0

pub fn Score.twists_too_much(self) -> Bool { not (@twist <= max_twist) }

pub fn Score.outranks(self, rival: Score) -> Bool {
  if @twists_too_much() != rival.twists_too_much() { return rival.twists_too_much() }
  if @other_factor is some(own)
      and rival.other_factor is some(rivals)
      and are_tied(@load_factor, rival.load_factor) {
    return own > rivals
  }

  @load_factor > rival.load_factor
}

// A stack that just fails mustn't displace one that just passes.
fn are_tied(a: F64, b: F64) -> Bool {
  (a >= 1.0) == (b >= 1.0) and max(a, b) <= min(a, b) * (1.0 + tie_width)
}

test "a stack that just fails doesn't win a tie with one that just passes" {
  passing = Score { load_factor: 1.0, other_factor: 2.0 }
  failing = Score { load_factor: 1.0 - 1e-10, other_factor: 9.0 }
  expect passing.outranks(failing) and not failing.outranks(passing)
}
