// When and how a ply fails, by the Hashin-Rotem criterion. Stresses are in the ply's own axes.
//
// The fibers fail when x reaches their strength. The matrix (the resin) fails when y and xy reach
// an ellipse, which has one width in tension and another in compression. The stresses that a ply
// survives form a convex set, so if it survives two of them, it survives all those in between.
import ./materials { Material }
import ./matrices { Vector }

pub table Mode       | label: Str {
  fiber_tension      | "fiber tension"
  fiber_compression  | "fiber compression"
  matrix_tension     | "matrix tension"
  matrix_compression | "matrix compression"
  matrix_shear       | "matrix shear"
}

// A ply fails when its load is multiplied by load_factor, while its cooling stress stays the same.
// That's 0 if cooling alone breaks it, and infinite if there's no load.
pub data Limit { load_factor: F64, mode: Mode }

pub const rounding_error = 1e-13

// A load that's exactly what can be carried passes, though its factor may come out just under 1.
pub fn forgive_rounding(load_factor: F64) -> F64 {
  if 1.0 - rounding_error <= load_factor < 1.0 { 1.0 } else { load_factor }
}

// Returns the share of the ply's strength that this stress uses. The ply fails at 1.
pub fn share_used(material: Material, stress: Vector) -> F64 {
  max(fiber_share(material, stress), matrix_share(material, stress))
}

spec fn breaks(material: Material, stress: Vector) -> Bool {
  along = stress.x.abs() / if stress.x >= 0.0 { material.xt_mpa } else { material.xc_mpa }
  across = stress.y / if stress.y >= 0.0 { material.yt_mpa } else { material.yc_mpa }
  shear = stress.xy / material.s_mpa
  max(along, (across * across + shear * shear).sqrt()) >= 1.0
}

pub inline fn limit(material: Material, cooling: Vector, loading: Vector) -> Limit {
  // A ply that cooling alone breaks is never said to carry a load.
  claim if breaks(material, cooling) { result.load_factor == 0.0 }

  // A load that relieves the cooling stress comes too late for a ply that has already cracked.
  if share_used(material, cooling) >= 1.0 {
    return Limit { load_factor: 0.0, mode: mode_at(material, cooling) }
  }

  computed =
    min(fiber_factor(material, cooling, loading), matrix_factor(material, cooling, loading))
  load_factor = forgive_rounding(computed)
  Limit { load_factor, mode: mode_at(material, cooling.plus(loading.scaled(load_factor))) }
}

fn strength_along(material: Material, stress: F64) -> F64 {
  if stress >= 0.0 { material.xt_mpa } else { material.xc_mpa }
}

fn strength_across(material: Material, stress: F64) -> F64 {
  if stress >= 0.0 { material.yt_mpa } else { material.yc_mpa }
}

fn fiber_share(material: Material, stress: Vector) -> F64 {
  stress.x.abs() / strength_along(material, stress.x)
}

fn matrix_share(material: Material, stress: Vector) -> F64 {
  across = stress.y / strength_across(material, stress.y)
  shear = stress.xy / material.s_mpa
  (across * across + shear * shear).sqrt()
}

fn mode_at(material: Material, stress: Vector) -> Mode {
  if fiber_share(material, stress) >= matrix_share(material, stress) {
    if stress.x >= 0.0 { :fiber_tension } else { :fiber_compression }
  } else if stress.xy.abs() / material.s_mpa
      > stress.y.abs() / strength_across(material, stress.y) {
    :matrix_shear
  } else if stress.y >= 0.0 {
    :matrix_tension
  } else {
    :matrix_compression
  }
}

fn fiber_factor(material: Material, cooling: Vector, loading: Vector) -> F64 {
  if loading.x == 0.0 { return F64.infinity() }
  (strength_along(material, loading.x).copysign(loading.x) - cooling.x) / loading.x
}

fn matrix_factor(material: Material, cooling: Vector, loading: Vector) -> F64 {
  // If the ply lasts until the load has canceled the stress across it, the other ellipse takes
  // over.
  if loading.y != 0.0 and (cooling.y >= 0.0) != (loading.y > 0.0) {
    crossing = -cooling.y / loading.y
    start = Vector { xy: cooling.xy + crossing * loading.xy }
    if start.xy.abs() < material.s_mpa {
      width = strength_across(material, loading.y)
      return crossing + steps_to_ellipse(start, loading, width, material.s_mpa)
    }
  }

  steps_to_ellipse(cooling, loading, strength_across(material, cooling.y), material.s_mpa)
}

// Returns how many steps it takes to leave the ellipse with these half axes, from a start inside
// it.
fn steps_to_ellipse(start: Vector, step: Vector, across: F64, shear: F64) -> F64 {
  (u, v) = (start.y / across, start.xy / shear)
  (du, dv) = (step.y / across, step.xy / shear)
  speed_squared = du * du + dv * dv
  if speed_squared == 0.0 { return F64.infinity() }

  outward = u * du + v * dv
  room = 1.0 - (u * u + v * v)
  root = (outward * outward + speed_squared * room).sqrt()

  // These are equal. Each is used where it doesn't subtract numbers that are nearly the same.
  if outward > 0.0 { room / (root + outward) } else { (root - outward) / speed_squared }
}
