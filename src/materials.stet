// The properties of one cured ply. Direction 1 is along its fibers, and 2 is across them.
import ./matrices { Matrix, Vector }

// These ranges are far wider than any real panel needs. They keep the arithmetic from overflowing.
pub type Positive = F64 where 1e-12 <= it <= 1e12, "must be positive, from 1e-12 to 1e12"
pub type Signed = F64 where -1e12 <= it <= 1e12, "must be from -1e12 to 1e12"

// Solving for strains loses about as many of a float's 16 digits as this has.
const max_stiffness_spread = 1e9

pub data Material {
  thickness_mm: Positive,
  density_kg_m3: Positive,
  e1_gpa: Positive,
  e2_gpa: Positive,
  g12_gpa: Positive,
  nu12: Signed,
  alpha1_ppm_per_c: Signed,
  alpha2_ppm_per_c: Signed,
  xt_mpa: Positive,  // The strengths along the fibers, in tension and in compression.
  xc_mpa: Positive,
  yt_mpa: Positive,  // The same across the fibers.
  yc_mpa: Positive,
  s_mpa: Positive,  // The strength in shear.
}
  where nu12 * nu12 * e2_gpa < e1_gpa, "nu12 squared must be less than e1_gpa / e2_gpa",
    stiffness_spread(e1_gpa, e2_gpa, g12_gpa, nu12) <= max_stiffness_spread,
    "the stiffnesses are too far apart to solve accurately"

// Returns an upper bound on the ratio of the ply's greatest stiffness to its least.
fn stiffness_spread(e1: F64, e2: F64, g12: F64, nu12: F64) -> F64 {
  ((e1 + e2) / (1.0 - nu12 * nu12 * e2 / e1) + g12) * (1.0 / e1 + 1.0 / e2 + 1.0 / g12)
}

pub fn Material.stiffness_spread(self) -> F64 {
  stiffness_spread(@e1_gpa, @e2_gpa, @g12_gpa, @nu12)
}

// Returns the matrix Q, which takes a strain in the ply's own axes to a stress in MPa.
pub fn Material.stiffness(self) -> Matrix {
  scale = 1000.0 / (1.0 - @nu12 * @nu12 * @e2_gpa / @e1_gpa)
  coupling = @nu12 * @e2_gpa * scale
  Matrix {
    x: Vector { x: @e1_gpa * scale, y: coupling },
    y: Vector { x: coupling, y: @e2_gpa * scale },
    xy: Vector { xy: @g12_gpa * 1000.0 },
  }
}

// Returns the strain of a free ply that's warmed by one degree, in its own axes.
pub fn Material.expansion(self) -> Vector {
  Vector { x: @alpha1_ppm_per_c * 1e-6, y: @alpha2_ppm_per_c * 1e-6 }
}
