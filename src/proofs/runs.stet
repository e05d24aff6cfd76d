// Why `arrange` finds an order whenever there is one. A stack is seen as growing from its middle,
// by the same ply on both faces.
part of mixes

// How many more plies at this angle fit on each face of a symmetric core.
spec fn room_on(core: [Angle], angle: Angle, max_run: Int) -> Int {
  if core.find_where(ply => ply != angle) is some(run) {
    max_run - run
  } else {
    (max_run - core.size).floor_div(2)
  }
}

// An angle can have the room that's there now, and one more run for each ply of another angle.
spec fn can_separate(count: Int, total: Int, room: Int, max_run: Int) -> Bool {
  count <= room + max_run * (total - count)
}

proof fn core_has_short_runs(core: [Angle], laid: Angle, max_run: MaxRun) {
  require has_short_runs([laid] + core + [laid], max_run)
  claim has_short_runs(core, max_run)
  claim room_on(core, laid, max_run) > 0

  grown = [laid] + core + [laid]
  prove every end in max_run..core.size { changes_within(core, end - max_run, end) } by {
    prove changes_within(grown, end + 1 - max_run, end + 1)
  }

  prove if max_run < grown.size { changes_within(grown, 0, max_run) }
}

proof fn ply_fits_in_room(core: [Angle], laid: Angle, max_run: MaxRun) {
  require is_symmetric(core), has_short_runs(core, max_run), room_on(core, laid, max_run) > 0
  claim has_short_runs([laid] + core + [laid], max_run)

  grown = [laid] + core + [laid]
  if core.find_where(ply => ply != laid) is some(run) {
    prove every end in max_run..grown.size { changes_within(grown, end - max_run, end) } by {
      prove if max_run < end <= core.size { changes_within(core, end - 1 - max_run, end - 1) }
    }
  }
}

proof fn mirroring_grows(laid: Angle, half: [Angle], middle: Angle?) {
  claim mirrored([laid] + half, middle) == [laid] + mirrored(half, middle) + [laid]
  claim is_symmetric(mirrored(half, middle))
}

// In any order with short runs, each angle had enough other plies to separate it.
proof fn short_runs_are_separated(half: [Angle], middle: Angle?, angle: Angle, max_run: MaxRun) {
  require has_short_runs(mirrored(half, middle), max_run)
  decreases half.size

  spec room = room_on(mirrored(half, middle), angle, max_run)
  spec first_room = room_on(mirrored([], middle), angle, max_run)
  claim room >= 0
  claim can_separate(half.count(ply => ply == angle), half.size, first_room - room, max_run)

  if half.first() is some(laid) {
    core = mirrored(half[1..], middle)
    mirroring_grows(laid, half[1..], middle)
    core_has_short_runs(core, laid, max_run)
    short_runs_are_separated(half[1..], middle, angle, max_run)
  }
}

spec fn ends_in(core: [Angle], run: Run, max_run: MaxRun) -> Bool {
  has_short_runs(core, max_run) and every angle: Angle {
    run.room_for(angle, max_run) == room_on(core, angle, max_run)
  }
}

proof fn laying_keeps_runs_short(
  outward: [Angle],
  middle: Angle?,
  laid: Angle,
  run: Run,
  max_run: MaxRun,
) {
  require ends_in(mirrored(outward.reversed(), middle), run, max_run),
    run.room_for(laid, max_run) > 0
  claim ends_in(mirrored((outward + [laid]).reversed(), middle), run.after(laid, max_run), max_run)

  core = mirrored(outward.reversed(), middle)
  mirroring_grows(laid, outward.reversed(), middle)
  ply_fits_in_room(core, laid, max_run)
}

spec fn can_finish(mix: [Share], left: [Int], run: Run, max_run: MaxRun) -> Bool {
  left.size == mix.size
    and (run.angle is not none or run.room > 0 or left.sum() == 0)
    and every i, share in mix {
      left[i] >= 0
        and can_separate(left[i], left.sum(), run.room_for(share.angle, max_run), max_run)
    }
}

// There's room for a first ply, and enough plies to separate each angle.
proof fn order_shows_room(half: [Angle], mix: [Share], middle: Angle?, max_run: MaxRun) {
  require is_order_of(half, mix), has_short_runs(mirrored(half, middle), max_run)

  spec run = Run.at_middle(middle, max_run)
  claim can_finish(mix, mix.map(share => share.count), run, max_run)

  prove every share in mix {
    can_separate(share.count, half.size, run.room_for(share.angle, max_run), max_run)
  } by {
    short_runs_are_separated(half, middle, share.angle, max_run)
  }

  prove if middle is none and max_run == 1 and half.size > 0 {
    changes_within(mirrored(half, middle), half.size - 1, half.size)
  }
}

proof fn some_ply_has_room(mix: [Share], left: [Int], run: Run, max_run: MaxRun) {
  claim if is_well_formed(mix) and can_finish(mix, left, run, max_run) and left.sum() > 0 {
    any i, share in mix { left[i] > 0 and run.room_for(share.angle, max_run) > 0 }
  }
}

// Any other angle that had room has no more plies than this one, whose plies can then separate it.
proof fn laying_the_most_is_safe(
  mix: [Share],
  left: [Int],
  chosen: Int,
  run: Run,
  max_run: MaxRun,
) {
  require left.size == mix.size, 0 <= chosen < mix.size, left[chosen] > 0
  require run.room_for(mix[chosen].angle, max_run) > 0
  require every i, share in mix {
    run.room_for(share.angle, max_run) <= 0 or left[i] <= left[chosen]
  }

  spec rest = left.with_item_at(chosen, left[chosen] - 1)
  spec next = run.after(mix[chosen].angle, max_run)
  claim if is_well_formed(mix) and can_finish(mix, left, run, max_run) {
    can_finish(mix, rest, next, max_run)
  }
}
