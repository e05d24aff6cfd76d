// A ply's stresses are computed together, so the rounding of the greatest spills into the others.
// If that's anywhere near the ply's least strength, rounding decides whether it survives.
import ./laminates { Load }
import ./materials { Material }
import ./matrices { Vector }

// This leaves four of a float's 16 digits, which is one more than a small margin shows.
const max_error_growth = 1e12

// Margins are printed up to this load factor.
const max_load_factor = 101.0

// This estimates the stresses in a single ply, since a thicker stack spreads the load.
pub fn can_judge(ply: Material, load: Load) -> Bool {
  strengths = [ply.xt_mpa, ply.xc_mpa, ply.yt_mpa, ply.yc_mpa, ply.s_mpa].sorted()
  (weakest, strongest) = (strengths[0], strengths[4])

  q = ply.stiffness()
  cooling = (q.x.x + q.y.y + q.xy.xy) * magnitude(ply.expansion()) * load.degrees_above_cure.abs()
  loading =
    (magnitude(load.forces) + 6.0 * magnitude(load.moments) / ply.thickness_mm) / ply.thickness_mm

  // A load only grows until the ply fails.
  greatest_stress = cooling + min(loading * max_load_factor, strongest)
  ply.stiffness_spread() * greatest_stress / weakest <= max_error_growth
}

fn magnitude(vector: Vector) -> F64 { vector.x.abs() + vector.y.abs() + vector.xy.abs() }
