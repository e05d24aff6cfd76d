// A slow and obvious version of the mechanics, from the textbook. It calls none of the real code.
import ./materials { Material }

pub fn is_intact(ply: Material, stress: [F64]) -> Bool {
  across = if stress[1] > 0.0 { ply.yt_mpa } else { ply.yc_mpa }
  -ply.xc_mpa < stress[0] < ply.xt_mpa
    and (stress[1] / across).powi(2) + (stress[2] / ply.s_mpa).powi(2) < 1.0
}

// Finds the breaking load by bisection. A factor above 1e12 counts as infinite.
pub fn breaking_factor(ply: Material, cooling: [F64], loading: [F64]) -> F64 {
  var holds = 0.0, breaks = 1e12
  if not is_intact(ply, cooling) { return 0.0 }
  if is_intact(ply, combine(cooling, loading, breaks)) { return F64.infinity() }

  for _ in 0..90 {
    between = (holds + breaks) / 2.0
    if is_intact(ply, combine(cooling, loading, between)) {
      holds = between
    } else {
      breaks = between
    }
  }

  holds
}

fn combine(base: [F64], step: [F64], factor: F64) -> [F64; 3] {
  [base[0] + factor * step[0], base[1] + factor * step[1], base[2] + factor * step[2]]
}

pub fn agree(found: F64, modeled: F64) -> Bool {
  found == modeled or (modeled.is_finite() and (found - modeled).abs() <= 1e-8 * modeled)
}
