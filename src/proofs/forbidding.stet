// Why no stack that obeys the rules meets an obstacle.
part of obstacles

proof fn middle_pair_is_a_run(stack: Stack) {
  claim if stack.plies.size % 2 == 0 { not stacks.has_short_runs(stack.plies, 1) }

  below = stack.plies.size / 2
  prove if stack.plies.size % 2 == 0 { not stacks.changes_within(stack.plies, below - 1, below) }
}

proof fn slanted_plies_come_in_fours(stack: Stack, permitted: [Angle]) {
  require every ply in stack.plies { permitted.has(ply) }
  claim if permitted.all(is_slanted) { stack.plies.size % 4 == 0 }

  if permitted.all(is_slanted) {
    stacks.middle_is_not_slanted(stack)
    stacks.is_its_half_mirrored(stack)
    half = stack.half()
    prove every angle: Angle {
      half.count(ply => ply == angle) == half.count(ply => ply == opposite(angle))
    } by {
      stacks.has_as_many_opposite(stack, angle)
    }

    slanted_plies_pair_up(half)
  }
}

proof fn slanted_plies_pair_up(plies: [Angle]) {
  require every ply in plies { is_slanted(ply) }
  require every angle: Angle {
    plies.count(ply => ply == angle) == plies.count(ply => ply == opposite(angle))
  }

  decreases plies.size
  claim plies.size % 2 == 0

  if plies.first() is some(first) {
    partner = opposite(first)
    rest = plies.filter(ply => ply != first and ply != partner)
    prove plies.size
      == rest.size + plies.count(ply => ply == first) + plies.count(ply => ply == partner)
    slanted_plies_pair_up(rest)
  }
}

proof fn core_has_what_is_owed(stack: Stack, outer: [Angle], owed: [Angle]) {
  require stacks.has_outer_plies(stack.plies, outer)
  require every angle: Angle {
    owed.count(ply => ply == angle) == outer_plies.shortfall(outer, angle)
  }

  claim outer.size + owed.size <= stack.half().size

  half = stack.half()
  core = half[outer.size..]
  prove half == outer + core
  stacks.is_its_half_mirrored(stack)
  prove every angle: Angle {
    owed.count(ply => ply == angle) <= core.count(ply => ply == angle)
  } by {
    stacks.has_as_many_opposite(stack, angle)
  }

  fewer_of_each_is_fewer(owed, core)
}

proof fn fewer_of_each_is_fewer(few: [Angle], many: [Angle]) {
  require every angle: Angle {
    few.count(ply => ply == angle) <= many.count(ply => ply == angle)
  }

  decreases few.size
  claim few.size <= many.size

  if few.first() is some(first) {
    fewer_of_each_is_fewer(few.filter(ply => ply != first), many.filter(ply => ply != first))
  }
}
