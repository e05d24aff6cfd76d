// Holds a stack that a search found to the model's best.
import ./angles { Angle }
import ./candidates { Candidate }
import ./jobs { Job }
import ./model

// The search ranks its stack as the model does, and the model's best stack is no better.
pub fn expect_as_good(job: Job, found: Candidate, best: [Angle]) {
  expect not model.twists_too_much(job, found.stack.plies)
  for rank in [model.rank(job, found.stack.plies), model.rank(job, best)] {
    expect model.agree(found.score.load_factor, rank.lesser)
    expect model.agree(found.score.other_factor else F64.infinity(), rank.other)
  }
}
