// Searches thicker and thicker stacks until one passes. Every ply weighs the same, so the first
// thickness that passes is the lightest.
part proofs/search

import ./angles { Angle, opposite }
import ./annealing
import ./candidates { Candidate, is_strong_enough, keep_stronger, possible_middles }
import ./case_order { CaseOrder }
import ./designs { Design, approve, is_true_to }
import ./jobs { Job }
import ./mixes { Share, is_order_of, is_well_formed }
import ./near_misses { Closest, keep_closest }
import ./obstacles { Obstacle }
import ./odometer { is_in_base, will_reach }
import ./passing { passes }
import ./stacks { Rules, Stack, has_same_plies, mirrored, obeys }

// A thickness with more stacks to try than these is annealed. Each takes a fraction of a second.
const max_orders = 600_000.0
const max_mixes = 20_000.0

// A slanted pair adds four plies, so annealing looks that far back for a stack to thicken.
const recent_kept = 4

pub type Finding = passing(Design) | closest(Closest) | none_built

// No stack of up to `ruled_out` plies passes. Thicker ones, up to `max_plies`, may have been
// missed.
pub data Outcome { finding: Finding, ruled_out: Int, max_plies: Int }

pub fn choose(job: Job, max_plies: Int) -> Outcome {
  claim if result.finding is :passing(design) {
    passes(job, design.stack) and is_true_to(design, job)
  }

  // Of all the stacks that there are, none that's ruled out passes.
  claim every stack: Stack {
    stack.plies.size > result.ruled_out or not passes(job, stack)
  }

  in_the_way = obstacles.up_to(job.rules, max_plies)
  var closest: Closest? = none, recent = List<Candidate>(), ruled_out = 0
  for ply_count in 1..=max_plies {
    // A thickness is only ruled out if all the thinner ones were.
    invariant every stack: Stack { stack.plies.size > ruled_out or not passes(job, stack) }

    method = method_for(job, ply_count, in_the_way)
    best = best_stack(job, ply_count, method, recent)
    if best is some(found) and found.score.load_factor >= 1.0 {
      // Ranking skips the inner faces, and rounding can make one of those fail by a last digit.
      // Then this thickness is neither proposed nor ruled out.
      if approve(job, found.stack) is some(design) {
        return Outcome { finding: :passing(design), ruled_out, max_plies }
      }
    } else if method != :annealing and ruled_out == ply_count - 1 {
      ruled_out = ply_count
    }

    if best is some(found) {
      recent = recent.last_items(recent_kept - 1) + [found]
      keep_closest(edit closest, found)
    }
  }

  finding: Finding = if closest is some(nearest) { :closest(nearest) } else { :none_built }
  Outcome { finding, ruled_out, max_plies }
}

type Method = nothing_to_try | every_order | every_mix | annealing

fn method_for(job: Job, ply_count: Int, in_the_way: [Obstacle]) -> Method {
  proved require obstacles.are_real(in_the_way, job.rules)
  claim if result == :every_mix { not job.order_matters() }
  claim if result == :nothing_to_try { none_passes(job, ply_count) }

  // Annealing such a thickness would make the report warn of stacks that don't exist.
  if in_the_way.any(obstacle => obstacle.forbids(ply_count)) { return :nothing_to_try }

  permitted = job.rules.angles
  middles = F64(possible_middles(permitted, ply_count).size)
  if job.order_matters() {
    orders = middles * F64(permitted.size).powi(ply_count / 2 - job.rules.outer.size)
    if orders <= max_orders { :every_order } else { :annealing }
  } else {
    count = middles * mixes.mix_count(mixes.families(permitted), ply_count / 2)
    if count <= max_mixes { :every_mix } else { :annealing }
  }
}

// It's inline, so that a thickness with nothing to try costs no call under a huge --max-plies.
inline fn best_stack(job: Job, ply_count: Int, method: Method, thinner: [Candidate]) -> Candidate? {
  proved require if method == :every_mix { not job.order_matters() }
  proved require if method == :nothing_to_try { none_passes(job, ply_count) }
  claim method == :annealing or is_strong_enough(result) or none_passes(job, ply_count)

  match method {
    :nothing_to_try => none
    :every_order => best_of_every_order(job, ply_count)
    :every_mix => best_of_every_mix(job, ply_count)
    :annealing => annealing.best_found(job, ply_count, thinner)
  }
}

fn best_of_every_mix(job: Job, ply_count: Int) -> Candidate? {
  proved require not job.order_matters()
  claim is_strong_enough(result) or none_passes(job, ply_count)

  families = mixes.families(job.rules.angles)
  listed = mixes.all_mixes(families, ply_count / 2)
  prove every stack: Stack {
    if stack.plies.size == ply_count and passes(job, stack) { is_listed(stack, listed) }
  } by {
    half_is_balanced(stack, families)
  }

  var best: Candidate? = none
  for middle in possible_middles(job.rules.angles, ply_count) {
    keep_stronger(edit best, best_mix(job, listed, middle))
  }

  best
}

spec fn is_listed(stack: Stack, listed: [List<Share>]) -> Bool {
  any mix in listed { is_well_formed(mix) and is_order_of(stack.half(), mix) }
}

fn best_mix(job: Job, listed: [List<Share>], middle: Angle?) -> Candidate? {
  proved require not job.order_matters()
  claim every stack: Stack {
    if is_listed(stack, listed) and stack.middle() == middle and passes(job, stack) {
      is_strong_enough(result)
    }
  }

  var best: Candidate? = none, order = CaseOrder(job)
  for mix in listed {
    keep_stronger(edit best, one_order(job, mix, middle, best, edit order))
  }

  best
}

// This one order stands for them all: if any passes, it does.
fn one_order(
  job: Job,
  mix: [Share],
  middle: Angle?,
  rival: read Candidate?,
  edit order: CaseOrder,
) -> Candidate? {
  proved require not job.order_matters()
  claim every stack: Stack {
    if is_well_formed(mix)
        and is_order_of(stack.half(), mix)
        and stack.middle() == middle
        and passes(job, stack) {
      is_strong_enough(result)
    }
  } by {
    arranged_order_passes(job, stack, mix)
  }

  half = try mixes.arrange(mix, middle, job.rules.max_run)
  Candidate.of(job, half, middle, rival, edit order)
}

pub fn best_of_every_order(job: Job, ply_count: Int) -> Candidate? {
  claim is_strong_enough(result) or none_passes(job, ply_count)

  var best: Candidate? = none
  for middle in possible_middles(job.rules.angles, ply_count) {
    keep_stronger(edit best, best_order(job, ply_count / 2, middle))
  }

  best
}

spec fn none_passes(job: Job, ply_count: Int) -> Bool {
  every stack: Stack { stack.plies.size != ply_count or not passes(job, stack) }
}

spec fn passes_around(job: Job, stack: Stack, half_size: Int, middle: Angle?) -> Bool {
  stack.half().size == half_size and stack.middle() == middle and passes(job, stack)
}

// Each digit says which of the permitted angles a ply has. The outer plies have no digits.
fn best_order(job: Job, half_size: Int, middle: Angle?) -> Candidate? {
  claim every stack: Stack {
    if passes_around(job, stack, half_size, middle) { is_strong_enough(result) }
  }

  (permitted, outer) = (job.rules.angles, job.rules.outer)
  var best: Candidate? = none, digits = List.filled(half_size - outer.size, 0)
  var half = outer + digits.map(digit => permitted[digit]), order = CaseOrder(job)
  loop {
    invariant every depth, angle in outer { half[depth] == angle }

    // Until a stack passes, every one that would is still to come.
    invariant every stack: Stack {
      if passes_around(job, stack, half_size, middle) and not is_strong_enough(best) {
        will_reach(digits, digits_of(stack, job.rules))
      }
    }

    for at, digit in digits { half[outer.size + at] = permitted[digit] }
    prove every stack: Stack {
      if passes_around(job, stack, half_size, middle) and digits == digits_of(stack, job.rules) {
        stack.plies == mirrored(half, middle)
      }
    } by {
      digits_spell_half(stack, job.rules)
      prove stack.half() == half
    }

    keep_stronger(edit best, Candidate.of(job, half, middle, best, edit order))

    if not odometer.advance(edit digits, permitted.size) { return best }
  }
}

spec fn digits_of(stack: Stack, rules: Rules) -> [Int] {
  if stack.half().size < rules.outer.size { return [] }
  stack.half()[rules.outer.size..].map(ply => rules.angles.find(ply) else 0)
}
