// A mix says how many plies of each angle are in half a stack, and not their order. With no
// bending or buckling, every order of a mix is equally strong, and there are far fewer mixes than
// orders.
part proofs/listing, proofs/runs

import ./angles { Angle, is_slanted, opposite }
import ./stacks { MaxRun, changes_within, has_short_runs, is_symmetric, mirrored }

pub data Share { angle: Angle, count: Int }

pub spec fn is_well_formed(mix: [Share]) -> Bool {
  every j, share in mix {
    share.count >= 0 and every i in 0..j { mix[i].angle != share.angle }
  }
}

pub spec fn is_order_of(half: [Angle], mix: [Share]) -> Bool {
  half.size == mix.sum(share => share.count)
    and (every share in mix { half.count(ply => ply == share.angle) == share.count })
    and every ply in half {
      any share in mix { share.angle == ply }
    }
}

// A family is 0, 90, or a slanted angle together with its opposite. It's named by the angle that
// isn't negative.
pub fn families(permitted: [Angle]) -> List<Angle> {
  claim are_families(result) and every angle in permitted { angle < 0 or result.has(angle) }

  var found = List<Angle>()
  for angle in permitted {
    if angle >= 0 { found.push_unique(angle) }
  }

  found
}

pub spec fn are_families(from: [Angle]) -> Bool {
  every j, family in from {
    family >= 0 and every i in 0..j { from[i] != family }
  }
}

pub spec fn is_balanced_in(half: [Angle], from: [Angle]) -> Bool {
  (every ply in half { from.has(ply) or from.has(opposite(ply)) }) and every family in from {
    half.count(ply => ply == family) == half.count(ply => ply == opposite(family))
  }
}

// Returns the fewest plies of this family that are balanced.
pub fn unit(family: Angle) -> List<Angle> {
  if is_slanted(family) { [family, opposite(family)] } else { [family] }
}

// Returns every balanced mix of `size` plies.
pub fn all_mixes(from: [Angle], size: Int) -> List<List<Share>> {
  claim every half: List<Angle> {
    if are_families(from) and is_balanced_in(half, from) and half.size == size {
      any mix in result { is_well_formed(mix) and is_order_of(half, mix) }
    }
  } by {
    half_is_order_of_its_mix(half, from)
  }

  var found = List<List<Share>>()
  complete_mix([], from, size, edit found)
  found
}

// Adds to `found` each way to finish the mix with plies of these families.
fn complete_mix(mix: [Share], from: [Angle], plies_left: Int, edit found: List<List<Share>>) {
  claim (old found).is_prefix_of(found)
  claim every half: List<Angle> {
    if size_of(mix_of(half, from)) == plies_left { lists(found, mix + mix_of(half, from)) }
  } by {
    mix_size(half, from)
  }

  if plies_left == 0 { return found.push(mix) }

  // Pairs can't fill an odd number of plies, and trying all the ways to would take years.
  if plies_left % 2 == 1 and from.all(is_slanted) { return }

  for index, family in from {
    invariant (old found).is_prefix_of(found)

    // Each half is listed by now, unless it has none of the earlier families.
    invariant every half: List<Angle> {
      if size_of(mix_of(half, from)) == plies_left {
        lists(found, mix + mix_of(half, from)) or mix_of(half, from) == mix_of(half, from[index..])
      }
    }

    width = unit(family).size
    spec before = found
    for fewer in 0..plies_left / width {
      invariant before.is_prefix_of(found)
      invariant every half: List<Angle> {
        if size_of(mix_of(half, from[index..])) == plies_left
            and 0 < half.count(ply => ply == family) <= fewer {
          lists(found, mix + mix_of(half, from[index..]))
        }
      }

      count = fewer + 1
      longer = mix + shares(family, count)
      complete_mix(longer, from[index + 1..], plies_left - count * width, edit found)
      prove every half: List<Angle> {
        if size_of(mix_of(half, from[index..])) == plies_left
            and half.count(ply => ply == family) == count {
          lists(found, mix + mix_of(half, from[index..]))
        }
      } by {
        mix_from(half, from, index)
        prove size_of(mix_of(half, from[index + 1..])) == plies_left - count * width
        prove mix + mix_of(half, from[index..]) == longer + mix_of(half, from[index + 1..])
      }
    }

    prove every half: List<Angle> {
      if size_of(mix_of(half, from[index..])) == plies_left {
        lists(found, mix + mix_of(half, from[index..]))
          or mix_of(half, from[index..]) == mix_of(half, from[index + 1..])
      }
    } by {
      mix_from(half, from, index)
    }
  }
}

fn shares(family: Angle, count: Int) -> List<Share> {
  unit(family).map(angle => Share { angle, count })
}

// Puts a mix in an order that keeps every run short enough, or returns none if there's no such
// order.
//
// It works outward from the middle, and always lays the angle that has the most plies left, since
// that's the one that could run out of others to separate it.
pub fn arrange(mix: [Share], middle: Angle?, max_run: MaxRun) -> List<Angle>? {
  claim if is_well_formed(mix) and result is some(half) {
    is_order_of(half, mix) and has_short_runs(mirrored(half, middle), max_run)
  }

  claim every half: List<Angle> {
    if is_well_formed(mix)
        and is_order_of(half, mix)
        and has_short_runs(mirrored(half, middle), max_run) {
      result is not none
    }
  } by {
    order_shows_room(half, mix, middle, max_run)
  }

  var left = mix.map(share => share.count), outward = List<Angle>()
  var run = Run.at_middle(middle, max_run)
  spec is_possible = can_finish(mix, left, run, max_run)
  total = left.sum()
  for laid in 0..total {
    invariant left.size == mix.size and outward.size == laid and left.sum() == total - laid
    invariant every ply in outward {
      any share in mix { share.angle == ply }
    }

    invariant if is_well_formed(mix) {
      every i, share in mix {
        left[i] >= 0 and left[i] + outward.count(ply => ply == share.angle) == share.count
      }
    }

    // No run is too long so far, and if there was a way to finish, there still is.
    invariant ends_in(mirrored(outward.reversed(), middle), run, max_run)
    invariant if is_well_formed(mix) and is_possible { can_finish(mix, left, run, max_run) }

    proof some_ply_has_room(mix, left, run, max_run)
    chosen = try most_left(mix, left, run, max_run)
    angle = mix[chosen].angle
    proof laying_keeps_runs_short(outward, middle, angle, run, max_run)
    proof laying_the_most_is_safe(mix, left, chosen, run, max_run)
    run = run.after(angle, max_run)
    left[chosen] -= 1
    outward.push(angle)
  }

  outward.reversed()
}

// The run on the faces of a growing stack, and how many more plies it can take. Its angle is none
// until there's a ply.
data Run { angle: Angle?, room: Int }

// The run at the middle is mirrored, so each of its plies counts twice.
fn Run.at_middle(middle: Angle?, max_run: MaxRun) -> Run {
  Run { angle: middle, room: if middle is none { max_run / 2 } else { (max_run - 1) / 2 } }
}

fn Run.room_for(self, angle: Angle, max_run: MaxRun) -> Int {
  if @angle is none or @angle == angle { @room } else { max_run }
}

fn Run.after(self, angle: Angle, max_run: MaxRun) -> Run {
  Run { angle, room: @room_for(angle, max_run) - 1 }
}

// Returns the share with the most plies left, of those that there's room for.
fn most_left(mix: [Share], left: [Int], run: Run, max_run: MaxRun) -> Size? {
  proved require left.size == mix.size
  claim if result is some(at) {
    at < mix.size and left[at] > 0 and run.room_for(mix[at].angle, max_run) > 0
  }

  claim every i, share in mix {
    run.room_for(share.angle, max_run) <= 0
      or left[i] <= if result is some(at) { left[at] } else { 0 }
  }

  var choice: Size? = none, most = 0
  for index, share in reverse mix {  // On a tie, the angle that's listed first ends up outside.
    invariant if choice is some(at) { at < mix.size and most == left[at] } else { most == 0 }

    if left[index] > most and run.room_for(share.angle, max_run) > 0 {
      (choice, most) = (index, left[index])
    }
  }

  choice
}

// Returns how many mixes `all_mixes` would list. It's a float because it can be astronomical.
pub fn mix_count(from: [Angle], size: Int) -> F64 {
  var ways = List.filled(size + 1, 0.0)
  ways[0] = 1.0
  for family in from {
    width = unit(family).size
    for plies in width..=size { ways[plies] += ways[plies - width] }
  }

  ways[size]
}
