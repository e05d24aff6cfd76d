// Why `all_mixes` lists the mix of every balanced half.
part of mixes

// The half's plies of these families, in the form that they'd be listed in.
spec fn mix_of(half: [Angle], from: [Angle]) -> [Share] {
  family = from.first() else return []
  count = half.count(ply => ply == family)
  rest = mix_of(half, from[1..])
  if count == 0 or count > Int.max_value() { return rest }

  own = Share { angle: family, count }
  if is_slanted(family) {
    [own, Share { angle: opposite(family), count }] + rest
  } else {
    [own] + rest
  }
}

spec fn size_of(mix: [Share]) -> Int { mix.sum(share => share.count) }

spec fn lists(found: [List<Share>], mix: [Share]) -> Bool {
  any listed in found { listed == mix }
}

proof fn mix_size(half: [Angle], from: [Angle]) {
  spec size = size_of(mix_of(half, from))
  claim size > 0 or mix_of(half, from).size == 0
  claim size % 2 == 0 or any family in from { not is_slanted(family) }

  if from.size > 0 { mix_size(half, from[1..]) }
}

proof fn mix_from(half: [Angle], from: [Angle], index: Int) {
  require 0 <= index < from.size, half.size <= Int.max_value()

  spec family = from[index]
  spec count = half.count(ply => ply == family)
  spec rest = mix_of(half, from[index + 1..])
  claim mix_of(half, from[index..]) == if count == 0 { rest } else { shares(family, count) + rest }
  claim size_of(mix_of(half, from[index..])) == count * unit(family).size + size_of(rest)
  claim size_of(rest) >= 0
}

proof fn mix_counts_plies(half: [Angle], from: [Angle]) {
  require are_families(from), half.size <= Int.max_value()
  require every family in from {
    half.count(ply => ply == family) == half.count(ply => ply == opposite(family))
  }

  spec mix = mix_of(half, from)
  claim every share in mix { from.has(share.angle) or from.has(opposite(share.angle)) }
  claim every share in mix { half.count(ply => ply == share.angle) == share.count }
  claim is_well_formed(mix)
  claim every ply in half {
    if from.has(ply) or from.has(opposite(ply)) {
      any share in mix { share.angle == ply }
    }
  }

  if from.size > 0 { mix_counts_plies(half, from[1..]) }
}

proof fn shares_add_up(half: [Angle], mix: [Share]) {
  require is_well_formed(mix),
    every share in mix { half.count(ply => ply == share.angle) == share.count }
  require every ply in half {
    any share in mix { share.angle == ply }
  }

  decreases mix.size
  claim size_of(mix) == half.size

  if mix.last() is some(last) {
    shares_add_up(half.filter(ply => ply != last.angle), mix[..mix.size - 1])
  }
}

proof fn half_is_order_of_its_mix(half: [Angle], from: [Angle]) {
  require are_families(from), is_balanced_in(half, from), half.size <= Int.max_value()
  claim is_well_formed(mix_of(half, from)) and is_order_of(half, mix_of(half, from))

  mix_counts_plies(half, from)
  shares_add_up(half, mix_of(half, from))
}
