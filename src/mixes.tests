import ./samples
import ./stacks { Rules, Stack }

fn mixes_of(from: [Angle], size: Int) -> List<Text> {
  all_mixes(from, size)
    .map(mix => mix.map(share => "{share.count}x{angles.text(share.angle)}").join(" "))
}

test "each balanced mix is listed once" {
  expect mixes_of(families([0, 45, -45, 90]), 3)
    == ["1x0 1x45 1x-45", "1x0 2x90", "2x0 1x90", "3x0", "1x45 1x-45 1x90", "3x90"]
  expect mixes_of([30], 3).is_empty()
  expect mixes_of([30], 0) == [""]
}

test "many slanted pairs are quickly found not to fill an odd number of plies" {
  expect mixes_of(families(samples.evenly_spaced(1).filter(is_slanted)), 99).is_empty()
}

test "mixes are counted without listing them" {
  size = each(0..12)
  expect mix_count([0, 30, 60, 90], size) == F64(mixes_of([0, 30, 60, 90], size).size)
}

// Tries every way to add the remaining plies to `half`.
fn has_order(half: [Angle], remaining: [Angle], middle: Angle?, rules: Rules) -> Bool {
  if remaining.is_empty() { return Stack.mirror(half, middle, rules) is not none }
  rules.angles.any(angle => {
    at = remaining.find(angle) else return false
    has_order(half + [angle], remaining[..at] + remaining[at + 1..], middle, rules)
  })
}

test "a mix is arranged whenever any order of it obeys the run limit" {
  rules = Rules { angles: [0, 45, -45, 90], max_run: each(1..=4) }
  middle: Angle? = each(none, 0, 90)
  for mix in all_mixes(families(rules.angles), each(1..=9)) {
    plies = mix.flat_map(share => List.filled(share.count, share.angle))
    arranged = arrange(mix, middle, rules.max_run)
    expect (arranged is not none) == has_order([], plies, middle, rules)
    if arranged is some(half) {
      expect half.sorted() == plies.sorted() and Stack.mirror(half, middle, rules) is not none
    }
  }
}
