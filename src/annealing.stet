// Simulated annealing, for thicknesses that have too many stacks to try them all. It may miss the
// strongest one. Its seed is fixed, so the same job always gives the same answer. It only changes
// the core, which is the part of a half that's inside the outer plies.
import random { Rng }
import ./angles { Angle, is_slanted, opposite }
import ./candidates { Candidate, keep_stronger, possible_middles }
import ./case_order { CaseOrder }
import ./jobs { Job }
import ./mixes { Share }
import ./outer_plies
import ./scores { Score }

// The effort was tuned by comparing the results with those of trying every stack.
const max_rounds = 32
const starts_per_round = 100
const base_steps = 1000
const steps_per_ply = 20

// These guess the most that more rounds could add to a load factor after the first. It's this many
// plies' worth of strength, since the thicker a stack is, the less one misplaced ply costs it. In a
// thin stack that would be nearly the whole load, so it's capped at this share.
const max_gain_in_plies = 12.0
const max_gain = 0.6

// `thinner` has the best stacks of the last few thicknesses, so that the work on them isn't lost.
pub fn best_found(job: Job, ply_count: Int, thinner: [Candidate]) -> Candidate? {
  var annealer = Annealer(job, ply_count), best: Candidate? = none
  for round in 1..=max_rounds {
    // A thickened stack usually beats a random one, so every other round starts afresh.
    var start = annealer.best_random_mix()
    if round % 2 == 1 { keep_stronger(edit start, annealer.best_thickened(thinner)) }

    keep_stronger(edit best, annealer.anneal(start else continue))
    if best is some(found) and is_hopeless(found, round) { break }
  }

  // With every angle turned to its opposite, a stack buckles at the same load, but its plies may
  // bend better. No small change leads there.
  if job.can_buckle() and best is some(found) {
    turned = job.rules.outer + found.stack.half()[job.rules.outer.size..].map(opposite)
    annealer.challenge(edit best, turned, found.stack.middle())
  }

  best
}

// Each round gains less than the last, so the effort goes to the thicknesses that nearly pass.
fn is_hopeless(found: Candidate, rounds_done: Int) -> Bool {
  first_gain = min(max_gain, max_gain_in_plies / F64(found.stack.plies.size))
  found.score.load_factor < 1.0 - first_gain / F64(rounds_done).sqrt()
}

// What all the rounds at one thickness share.
type Annealer {
  job: read Job,
  ply_count: Int,
  families: List<Angle>,
  middles: List<Angle?>,
  order: CaseOrder,
  rng: Rng,
}

fn Annealer.new(job: Job, ply_count: Int) -> Annealer {
  Annealer {
    job,
    ply_count,
    families: mixes.families(job.rules.angles).sorted(),
    middles: possible_middles(job.rules.angles, ply_count),
    order: CaseOrder(job),
    rng: random.new(u64(ply_count)),
  }
}

// This stack becomes the best, if it obeys the rules and is stronger.
fn Annealer.challenge(edit self, edit best: Candidate?, half: [Angle], middle: Angle?) {
  keep_stronger(edit best, Candidate.of(@job, half, middle, best, edit @order))
}

// Returns the strongest of some stacks that are made by adding random plies to thinner ones.
fn Annealer.best_thickened(edit self, thinner: [Candidate]) -> Candidate? {
  var best: Candidate? = none
  for _ in 0..starts_per_round {
    base = try @rng.choice(thinner)
    var half = copy base.stack.half()
    added = random_mix(@families, @ply_count / 2 - half.size, edit @rng) else continue
    for share in added {
      for _ in 0..share.count {
        half.insert(@rng.between(@job.rules.outer.size, half.size), share.angle)
      }
    }

    middle = try @rng.choice(@middles)
    @challenge(edit best, half, middle)
  }

  best
}

fn Annealer.best_random_mix(edit self) -> Candidate? {
  owed = outer_plies.owed(@job.rules.outer)
  free = try Size.of(@ply_count / 2 - @job.rules.outer.size - owed.size)
  var best: Candidate? = none
  for _ in 0..starts_per_round {
    middle = try @rng.choice(@middles)
    var mix = random_mix(@families, free, edit @rng) else continue
    for angle in owed { add_ply(edit mix, angle) }
    half = outer_plies.arrange(@job.rules, mix, middle) else continue
    @challenge(edit best, half, middle)
  }

  best
}

// Strong stacks have few families, since each angle is one more way to fail. Three are enough to
// give any stiffness in the plane that more could.
fn random_mix(families: [Angle], size: Int, edit rng: Rng) -> List<Share>? {
  var mix = List<Share>(), plies_left = size
  chosen = rng.sample(families, min(rng.between(1, 3), families.size))
  for index, family in chosen {
    members = mixes.unit(family)
    room = plies_left / members.size
    count = if index == chosen.size - 1 { room } else { rng.between(0, room) }
    for angle in members { mix.push(Share { angle, count }) }
    plies_left -= count * members.size
  }

  // An odd ply can only go at 0 or 90.
  if plies_left == 1 {
    add_ply(edit mix, try rng.choice(families.filter(family => not is_slanted(family))))
  }

  mix
}

fn add_ply(edit mix: List<Share>, angle: Angle) {
  if edit mix.first_where(share => share.angle == angle) is some(share) {
    share.count += 1
  } else {
    mix.push(Share { angle, count: 1 })
  }
}

// Walks from `start` by small changes, and returns the best stack on the way, whose score is exact.
//
// Most steps lose to that one in their first batch of load cases, so the walk is steered by scores
// that may be too high. That's what makes it quick with many cases, and it can cost a ply.
fn Annealer.anneal(edit self, start: Candidate) -> Candidate {
  outer_size = @job.rules.outer.size
  if @ply_count / 2 == outer_size { return start }  // There's no core to change.

  steps = base_steps + steps_per_ply * @ply_count
  var current = start, best = start
  for step in 0..steps {
    var half = copy current.stack.half(), middle = current.stack.middle()
    change(edit half[outer_size..], @families, edit @rng)
    if @rng.chance(0.1) { middle = @middles[@rng.below(@middles.size)] }
    next = Candidate.of(@job, half, middle, best, edit @order) else continue
    if next.outranks(best) { best = next }

    // At first it may lose up to three plies' worth of strength in a step, and by the end nothing.
    tolerance = 3.0 * @rng.float() * (1.0 - F64(step) / F64(steps)) / F64(@ply_count)
    if next.score.load_factor < current.score.load_factor * (1.0 - tolerance) { continue }
    if outer_size > 0 and twists_further(next.score, current.score) { continue }
    current = next
  }

  best
}

// Outer plies that lean one way can make nearly every stack twist too much. Those all carry
// nothing, so only their twist shows the way to the few that don't.
fn twists_further(next: Score, current: Score) -> Bool {
  next.twists_too_much() and next.twist > current.twist
}

type Move = swap | shift | flip | replace_ply | replace_family

// Makes a random change that keeps the stack balanced. It may make a run too long.
fn change(edit core: [Angle], families: [Angle], edit rng: Rng) {
  (i, j) = (rng.below(core.size), rng.below(core.size))
  match Move.all[rng.below(Move.all.size)] {
    :swap => core.swap(i, j)
    :shift => if i < j { core[i..j + 1].rotate_left(1) } else { core[j..i + 1].rotate_right(1) }
    :flip => core[min(i, j)..max(i, j) + 1].reverse()
    :replace_ply => {
      family = other_family(core[i], families, edit rng)
      replace_ply(edit core, i, j, family)
    }
    :replace_family => {
      replaced = core[i].abs()
      family = other_family(replaced, families, edit rng)
      for at in 0..core.size {
        if core[at].abs() == replaced { replace_ply(edit core, at, at, family) }
      }
    }
  }
}

// Half the time this is a neighboring family, which matters when there are many.
fn other_family(angle: Angle, families: [Angle], edit rng: Rng) -> Angle {
  if rng.chance(0.5) { return families[rng.below(families.size)] }

  at = families.find(angle.abs()) else panic("a permitted angle has a family")
  families[(at + if rng.chance(0.5) { 1 } else { -1 }).floor_mod(families.size)]
}

// Turns the ply at `at` to this family. If either is slanted, a second ply has to turn too. That's
// the first suitable one from `partner_from` on, and if there's none, nothing changes.
fn replace_ply(edit core: [Angle], at: Size, partner_from: Size, family: Angle) {
  replaced = core[at]
  if not is_slanted(replaced) and not is_slanted(family) {
    core[at] = family
    return
  }

  for offset in 0..core.size {
    partner = (partner_from + offset) % core.size
    if partner == at or core[partner] != opposite(replaced) { continue }
    core[at] = if replaced < 0 { opposite(family) } else { family }
    core[partner] = opposite(core[at])
    return
  }
}
