// A mix says how many plies of each angle are in half a stack, and not their order. With no
// bending, every order of a mix is equally strong, and there are far fewer mixes than orders.
import ./angles { Angle, is_slanted, opposite }
import ./stacks { MaxRun }

pub data Share { angle: Angle, count: Int }

// A family is 0, 90, or a slanted angle together with its opposite. It's named by the angle that
// isn't negative.
pub fn families(permitted: [Angle]) -> List<Angle> { permitted.filter(angle => angle >= 0) }

// Returns the fewest plies of this family that are balanced.
pub fn unit(family: Angle) -> List<Angle> {
  if is_slanted(family) { [family, opposite(family)] } else { [family] }
}

// Visits every balanced mix of `size` plies.
pub fn each_mix(from: [Angle], size: Int, visit: fn([Share])) {
  var mix = List<Share>()
  complete_mix(edit mix, from, size, visit)
}

fn complete_mix(edit mix: List<Share>, from: [Angle], plies_left: Int, visit: fn([Share])) {
  if plies_left == 0 { return visit(mix) }

  // Pairs can't fill an odd number of plies, and trying all the ways to would take years.
  if plies_left % 2 == 1 and from.all(is_slanted) { return }

  shares_before = mix.size
  for index, family in from {
    members = unit(family)
    for count in 1..=plies_left / members.size {
      for angle in members { mix.push(Share { angle, count }) }
      complete_mix(edit mix, from[index + 1..], plies_left - count * members.size, visit)
      mix.truncate(shares_before)
    }
  }
}

// Puts a mix in an order that keeps every run short enough, or returns none if there's no such
// order.
//
// It works outward from the middle, and always lays the angle that has the most plies left, since
// that's the one that could run out of others to separate it.
pub fn arrange(mix: [Share], middle: Angle?, max_run: MaxRun) -> List<Angle>? {
  var left = mix.map(share => share.count), outward = List<Angle>()

  // The run at the middle is mirrored, so each of its plies counts twice.
  var last = middle, room = if middle is none { max_run / 2 } else { (max_run - 1) / 2 }
  for _ in 0..left.sum() {
    var choice: Size? = none, most = 0
    for index, share in reverse mix {  // On a tie, the angle that's listed first ends up outside.
      is_blocked = room == 0 and (last is none or last == share.angle)
      if left[index] > most and not is_blocked { (choice, most) = (index, left[index]) }
    }

    chosen = try choice
    angle = mix[chosen].angle
    if last is not none and last != angle { room = max_run }
    last = angle
    room -= 1
    left[chosen] -= 1
    outward.push(angle)
  }

  outward.reversed()
}

// Returns how many mixes `each_mix` would visit. It's a float because it can be astronomical.
pub fn mix_count(from: [Angle], size: Int) -> F64 {
  var ways = List.filled(size + 1, 0.0)
  ways[0] = 1.0
  for family in from {
    width = unit(family).size
    for plies in width..=size { ways[plies] += ways[plies - width] }
  }

  ways[size]
}
