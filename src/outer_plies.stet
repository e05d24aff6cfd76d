// What the outer plies ask of the core inside them: it has to balance them, and mustn't make their
// last run too long.
import ./angles { Angle, is_slanted, opposite }
import ./mixes { Share }
import ./stacks { Rules }

// Returns the fewest plies that balance these.
pub fn owed(outer: [Angle]) -> List<Angle> {
  var found = List<Angle>()
  for ply in outer {
    if found.find(ply) is some(at) {
      _ = found.swap_remove(at)
    } else if is_slanted(ply) {
      found.push(opposite(ply))
    }
  }

  found
}

// Returns a half that has the outer plies, and then this mix. If any order of the mix keeps the
// runs short, this one does.
pub fn arrange(rules: Rules, mix: [Share], middle: Angle?) -> List<Angle>? {
  core = try mixes.arrange(mix, middle, rules.max_run)
  if rules.outer.is_empty() { return core }

  // The core may continue the last outer run. What doesn't fit there is pushed inward, past the
  // next ply of another angle, and so on. It only overflows at the middle if every gap before is
  // full.
  var half = rules.outer + core
  for at in max(rules.outer.size, rules.max_run)..half.size {
    angle = half[at]
    if half[at - rules.max_run..at].all(ply => ply == angle) {
      half.swap(at, at + try half[at..].find_where(ply => ply != angle))
    }
  }

  half
}
