// Why the search misses nothing by counting through the orders, or by trying one order of each mix
// when nothing bends or buckles it.
part of search

proof fn half_is_balanced(stack: Stack, families: [Angle]) {
  require every ply in stack.plies { ply < 0 or families.has(ply) }
  claim mixes.is_balanced_in(stack.half(), families)

  half = stack.half()
  prove every ply in half { families.has(ply) or families.has(opposite(ply)) } by {
    stacks.has_as_many_opposite(stack, ply)
  }

  stacks.is_its_half_mirrored(stack)
}

proof fn orders_have_same_plies(stack: Stack, half: [Angle], mix: [Share]) {
  require is_order_of(stack.half(), mix), is_order_of(half, mix)

  spec plies = mirrored(half, stack.middle())
  claim every angle: Angle {
    plies.count(ply => ply == angle) == stack.plies.count(ply => ply == angle)
  }

  claim plies.size > 0 and stacks.is_balanced(plies)

  stacks.is_its_half_mirrored(stack)
  prove every angle: Angle {
    plies.count(ply => ply == angle) == stack.plies.count(ply => ply == angle)
  } by {
    prove half.count(ply => ply == angle) == stack.half().count(ply => ply == angle)
    stacks.mirroring_doubles(half, stack.middle(), angle)
    stacks.mirroring_doubles(stack.half(), stack.middle(), angle)
  }

  prove every angle in plies {
    plies.count(ply => ply == angle) == plies.count(ply => ply == opposite(angle))
  } by {
    stacks.has_as_many_opposite(stack, angle)
    partner = opposite(angle)
    prove plies.count(ply => ply == angle) == stack.plies.count(ply => ply == angle)
    prove plies.count(ply => ply == partner) == stack.plies.count(ply => ply == partner)
  }
}

proof fn arranged_order_passes(job: Job, stack: Stack, mix: [Share]) {
  require not job.order_matters(),
    passes(job, stack),
    is_well_formed(mix),
    is_order_of(stack.half(), mix)
  claim if mixes.arrange(mix, stack.middle(), job.rules.max_run) returns arranged {
    arranged is some(half)
      and if Stack.mirror(half, stack.middle(), job.rules) returns made {
        made is some(reordered) and passes(job, reordered)
      }
  }

  stacks.is_its_half_mirrored(stack)
  if mixes.arrange(mix, stack.middle(), job.rules.max_run) is some(half) {
    orders_have_same_plies(stack, half, mix)
    if Stack.mirror(half, stack.middle(), job.rules) is some(reordered) {
      passing.any_order_survives(job, stack, reordered)
    }
  }
}

proof fn digits_spell_half(stack: Stack, rules: Rules) {
  require obeys(stack.plies, rules)

  spec digits = digits_of(stack, rules)
  claim digits.size == stack.half().size - rules.outer.size
    and is_in_base(digits, rules.angles.size)
  claim every depth, angle in stack.half() {
    angle
      == if depth < rules.outer.size {
        rules.outer[depth]
      } else {
        rules.angles[digits[depth - rules.outer.size]]
      }
  }
}
