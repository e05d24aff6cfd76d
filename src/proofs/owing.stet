// Why `owed` can keep its tally a ply at a time.
part of outer_plies

spec fn shortfall_after(plies: [Angle], laid: Angle, angle: Angle) -> Int {
  if shortfall(plies, laid) > 0 {
    shortfall(plies, angle) - Int(angle == laid)
  } else {
    shortfall(plies, angle) + Int(is_slanted(laid) and angle == opposite(laid))
  }
}

proof fn one_more_ply(plies: [Angle], laid: Angle, angle: Angle) {
  claim shortfall(plies + [laid], angle) == shortfall_after(plies, laid, angle)
}
