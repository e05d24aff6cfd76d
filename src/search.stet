// Searches thicker and thicker stacks until one passes. Every ply weighs the same, so the first
// thickness that passes is the lightest.
import ./candidates { Candidate, keep_stronger, possible_middles }
import ./designs { Design, approve, survives }
import ./jobs { Job }
import ./mixes
import ./stacks { obeys }

// The closest stack is none if the rules allowed no stack at all.
pub type Outcome = passing(Design) | closest(Candidate?)

pub fn choose(job: Job, max_plies: Int) -> Outcome {
  claim if result is :passing(design) {
    obeys(design.stack.plies, job.rules) and survives(job, design.stack)
  }

  var closest: Candidate? = none
  for ply_count in 1..=max_plies {
    best = best_stack(job, ply_count) else continue
    if best.load_factor >= 1.0 and approve(job, best.stack) is some(design) {
      return :passing(design)
    }

    keep_stronger(edit closest, best)
  }

  :closest(closest)
}

fn best_stack(job: Job, ply_count: Int) -> Candidate? {
  if job.has_bending() {
    best_of_every_order(job, ply_count)
  } else {
    best_of_every_mix(job, ply_count)
  }
}

fn best_of_every_mix(job: Job, ply_count: Int) -> Candidate? {
  var best: Candidate? = none
  for middle in possible_middles(job.rules.angles, ply_count) {
    mixes.each_mix(mixes.families(job.rules.angles), ply_count / 2, mix => {
      half = mixes.arrange(mix, middle, job.rules.max_run) else return
      keep_stronger(edit best, Candidate.of(job, half, middle))
    })
  }

  best
}

fn best_of_every_order(job: Job, ply_count: Int) -> Candidate? {
  permitted = job.rules.angles
  var best: Candidate? = none
  for middle in possible_middles(permitted, ply_count) {
    var digits = List.filled(ply_count / 2, 0)
    loop {
      keep_stronger(edit best, Candidate.of(job, digits.map(digit => permitted[digit]), middle))

      // The digits count up like an odometer's.
      rising = digits.find_last_where(digit => digit < permitted.size - 1) else break
      digits[rising] += 1
      for edit digit in digits[rising + 1..] { digit = 0 }
    }
  }

  best
}
