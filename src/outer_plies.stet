// What the outer plies ask of the core inside them: it has to balance them, and mustn't make their
// last run too long.
part proofs/owing

import ./angles { Angle, is_slanted, opposite }
import ./mixes { Share }
import ./stacks { Rules }

// Returns the fewest plies that balance these.
pub fn owed(outer: [Angle]) -> List<Angle> {
  claim every angle: Angle { result.count(ply => ply == angle) == shortfall(outer, angle) }

  var found = List<Angle>()
  for index, ply in outer {
    invariant every angle: Angle {
      found.count(other => other == angle) == shortfall(outer[..index], angle)
    }

    prove every angle: Angle {
      shortfall(outer[..index + 1], angle) == shortfall_after(outer[..index], ply, angle)
    } by {
      prove outer[..index + 1] == outer[..index] + [ply]
      one_more_ply(outer[..index], ply, angle)
    }

    if found.find(ply) is some(at) {
      _ = found.swap_remove(at)
    } else if is_slanted(ply) {
      found.push(opposite(ply))
    }
  }

  found
}

pub spec fn shortfall(plies: [Angle], angle: Angle) -> Int {
  max(plies.count(ply => ply == opposite(angle)) - plies.count(ply => ply == angle), 0)
}

// Returns a half that has the outer plies, and then this mix. If any order of the mix keeps the
// runs short, this one does.
pub fn arrange(rules: Rules, mix: [Share], middle: Angle?) -> List<Angle>? {
  core = try mixes.arrange(mix, middle, rules.max_run)
  if rules.outer.is_empty() { return core }

  // The core may continue the last outer run. What doesn't fit there is pushed inward, past the
  // next ply of another angle, and so on. It only overflows at the middle if every gap before is
  // full.
  var half = rules.outer + core
  for at in max(rules.outer.size, rules.max_run)..half.size {
    angle = half[at]
    if half[at - rules.max_run..at].all(ply => ply == angle) {
      half.swap(at, at + try half[at..].find_where(ply => ply != angle))
    }
  }

  half
}
