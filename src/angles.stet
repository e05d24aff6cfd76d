// The direction of a ply's fibers, in degrees counterclockwise from the panel's x axis.

// Angles are exact, so that plies can be counted and compared with no tolerance.
pub type Degrees = Decimal(4)

// Each direction has one spelling: -90 is written as 90.
pub type Angle = Degrees where -90 < it <= 90

pub fn is_slanted(angle: Angle) -> Bool { angle != 0 and angle != 90 }

// Returns the angle that balances this one. A ply at 0 or 90 balances itself.
pub fn opposite(angle: Angle) -> Angle {
  claim if angle == 90 { result == 90 } else { result.units == -angle.units }

  if angle == 90 { angle } else { -angle }
}

pub fn cosine_and_sine(angle: Angle) -> (F64, F64) {
  if angle == 90 { return (0.0, 1.0) }  // The rounding of pi would leave a trace of a slant.

  radians = (F64(angle.units) / 10_000.0).to_radians()
  (radians.cos(), radians.sin())
}

pub fn text(angle: Angle) -> Text { angle.text().without_trailing_zeros() }

expect text(-22.5) == "-22.5" and text(90) == "90" and text(0) == "0"
