// Why the search can skip some thicknesses, and try one order of each mix when nothing bends or
// buckles it.
part of search

proof fn half_is_balanced(stack: Stack, families: [Angle]) {
  require every ply in stack.plies { ply < 0 or families.has(ply) }
  claim mixes.is_balanced_in(stack.half(), families)

  half = stack.half()
  prove every ply in half { families.has(ply) or families.has(opposite(ply)) } by {
    stacks.has_as_many_opposite(stack, ply)
  }

  stacks.is_its_half_mirrored(stack)
}

proof fn middle_pair_is_a_run(stack: Stack) {
  claim if stack.plies.size % 2 == 0 { not stacks.has_short_runs(stack.plies, 1) }

  below = stack.plies.size / 2
  prove if stack.plies.size % 2 == 0 { not stacks.changes_within(stack.plies, below - 1, below) }
}

proof fn slanted_plies_come_in_fours(stack: Stack, permitted: [Angle]) {
  require every ply in stack.plies { permitted.has(ply) }
  claim if permitted.all(is_slanted) { stack.plies.size % 4 == 0 }

  if permitted.all(is_slanted) {
    stacks.middle_is_not_slanted(stack)
    stacks.is_its_half_mirrored(stack)
    half = stack.half()
    prove every angle: Angle {
      half.count(ply => ply == angle) == half.count(ply => ply == opposite(angle))
    } by {
      stacks.has_as_many_opposite(stack, angle)
    }

    slanted_plies_pair_up(half)
  }
}

proof fn slanted_plies_pair_up(plies: [Angle]) {
  require every ply in plies { is_slanted(ply) }
  require every angle: Angle {
    plies.count(ply => ply == angle) == plies.count(ply => ply == opposite(angle))
  }

  decreases plies.size
  claim plies.size % 2 == 0

  if plies.first() is some(first) {
    partner = opposite(first)
    rest = plies.filter(ply => ply != first and ply != partner)
    prove plies.size
      == rest.size + plies.count(ply => ply == first) + plies.count(ply => ply == partner)
    slanted_plies_pair_up(rest)
  }
}

proof fn core_has_what_is_owed(stack: Stack, outer: [Angle], owed: [Angle]) {
  require stacks.has_outer_plies(stack.plies, outer)
  require every angle: Angle {
    owed.count(ply => ply == angle) == outer_plies.shortfall(outer, angle)
  }

  claim outer.size + owed.size <= stack.half().size

  half = stack.half()
  core = half[outer.size..]
  prove half == outer + core
  stacks.is_its_half_mirrored(stack)
  prove every angle: Angle {
    owed.count(ply => ply == angle) <= core.count(ply => ply == angle)
  } by {
    stacks.has_as_many_opposite(stack, angle)
  }

  fewer_of_each_is_fewer(owed, core)
}

proof fn fewer_of_each_is_fewer(few: [Angle], many: [Angle]) {
  require every angle: Angle {
    few.count(ply => ply == angle) <= many.count(ply => ply == angle)
  }

  decreases few.size
  claim few.size <= many.size

  if few.first() is some(first) {
    fewer_of_each_is_fewer(few.filter(ply => ply != first), many.filter(ply => ply != first))
  }
}

proof fn orders_have_same_plies(stack: Stack, half: [Angle], mix: [Share]) {
  require is_order_of(stack.half(), mix), is_order_of(half, mix)

  spec plies = mirrored(half, stack.middle())
  claim every angle: Angle {
    plies.count(ply => ply == angle) == stack.plies.count(ply => ply == angle)
  }

  claim plies.size > 0 and stacks.is_balanced(plies)

  stacks.is_its_half_mirrored(stack)
  prove every angle: Angle {
    plies.count(ply => ply == angle) == stack.plies.count(ply => ply == angle)
  } by {
    prove half.count(ply => ply == angle) == stack.half().count(ply => ply == angle)
    stacks.mirroring_doubles(half, stack.middle(), angle)
    stacks.mirroring_doubles(stack.half(), stack.middle(), angle)
  }

  prove every angle in plies {
    plies.count(ply => ply == angle) == plies.count(ply => ply == opposite(angle))
  } by {
    stacks.has_as_many_opposite(stack, angle)
    partner = opposite(angle)
    prove plies.count(ply => ply == angle) == stack.plies.count(ply => ply == angle)
    prove plies.count(ply => ply == partner) == stack.plies.count(ply => ply == partner)
  }
}

proof fn arranged_order_passes(job: Job, stack: Stack, mix: [Share]) {
  require not job.order_matters(),
    passes(job, stack),
    is_well_formed(mix),
    is_order_of(stack.half(), mix)
  claim if mixes.arrange(mix, stack.middle(), job.rules.max_run) returns arranged {
    arranged is some(half)
      and if Stack.mirror(half, stack.middle(), job.rules) returns made {
        made is some(reordered) and passes(job, reordered)
      }
  }

  stacks.is_its_half_mirrored(stack)
  if mixes.arrange(mix, stack.middle(), job.rules.max_run) is some(half) {
    orders_have_same_plies(stack, half, mix)
    if Stack.mirror(half, stack.middle(), job.rules) is some(reordered) {
      passing.any_order_survives(job, stack, reordered)
    }
  }
}

proof fn digits_spell_half(stack: Stack, rules: Rules) {
  require obeys(stack.plies, rules)

  spec digits = digits_of(stack, rules)
  claim digits.size == stack.half().size - rules.outer.size
    and is_in_base(digits, rules.angles.size)
  claim every depth, angle in stack.half() {
    angle
      == if depth < rules.outer.size {
        rules.outer[depth]
      } else {
        rules.angles[digits[depth - rules.outer.size]]
      }
  }
}
