// When a thin, flat panel buckles, if all four of its edges are simply supported.
import math { pi }
import ./matrices { Matrix, Vector }
import ./strength

pub type Span = F64 where 1.0 <= it <= 100_000.0, "must be from 1 to 100000"

// The length is along x, and the width along y.
pub data Panel { length_mm: Span, width_mm: Span }

// These formulas leave out how bending twists a stack, so they can't judge one that twists more.
pub const max_twist = 0.2

// They're too hopeful even below that, so only this share of their factor counts, less for twist.
const trusted_share = 0.95

// They also leave out shear through the thickness, which counts if a side is under this many times
// the thickness.
pub const min_slenderness = 40.0

// Decimal sizes that are exactly at the limit may be a last digit under it as floats.
pub fn Panel.is_thick(self, thickness_mm: F64) -> Bool {
  min(@length_mm, @width_mm) < min_slenderness * thickness_mm * (1.0 - 4.0 * F64.epsilon())
}

pub fn can_buckle(forces: Vector) -> Bool { is_compressive(forces) or forces.xy != 0.0 }

fn is_compressive(forces: Vector) -> Bool { forces.x < 0.0 or forces.y < 0.0 }

// A panel that's made of one stack.
pub type Plate {
  x: Axis,
  y: Axis,
  torsion: F64,  // K, which is (D12 + 2·D66) / √(D11·D22). It's always above -1.
  pub readonly twist: F64,
}

// The stiffness is √D11 along x, and √D22 along y.
data Axis { span: F64, stiffness: F64 }

pub fn Plate.new(panel: Panel, bending: Matrix) -> Plate {
  x = Axis { span: panel.length_mm, stiffness: bending.x.x.sqrt() }
  y = Axis { span: panel.width_mm, stiffness: bending.y.y.sqrt() }
  mean = x.stiffness * y.stiffness
  torsion = (bending.x.y + 2.0 * bending.xy.xy) / mean
  twist = max(bending.x.xy.abs() / x.stiffness, bending.y.xy.abs() / y.stiffness) / mean.sqrt()
  Plate { x, y, torsion, twist }
}

// Returns how many times these forces the plate can be trusted to carry before it buckles. That
// only means something if its twist is at most max_twist.
pub fn Plate.load_factor(self, forces: Vector) -> F64 {
  claim result >= 0.0

  compression = 1.0 / @compression_factor(forces)
  strip = max(strip_shear(@x, @y, @torsion), strip_shear(@y, @x, @torsion))
  shear = forces.xy.abs() / (strip * (1.0 - @twist))

  // This solves f·compression + (f·shear)² = 1, even if either is 0.
  ideal = 2.0 / (compression + compression.hypot(2.0 * shear))
  computed = ideal * trusted_share * (1.0 - @twist)
  if not (computed >= 0.0) {
    panic("the ranges of a job's numbers keep the stiffnesses finite")
  }

  strength.forgive_rounding(computed)
}

// Returns the shear, in N/mm, that buckles an endless strip.
fn strip_shear(along: Axis, across: Axis, torsion: F64) -> F64 {
  coefficient = if torsion <= 1.0 {
    8.125 + 5.045 * torsion
  } else {
    torsion.sqrt() * (11.71 + 1.46 / (torsion * torsion))
  }

  stiffness = across.stiffness * (along.stiffness * across.stiffness).sqrt()
  4.0 / (across.span * across.span) * stiffness * coefficient
}

// Returns the least of `wave_factor`, over all whole numbers of half-waves in both directions.
//
// With a given count one way, the factor falls and then rises with the count the other way, so only
// the two whole numbers around the easiest count matter. Real plies always buckle with one
// half-wave in some direction, but a plate with negative torsion may take many in both.
fn Plate.compression_factor(self, forces: Vector) -> F64 {
  if not is_compressive(forces) { return F64.infinity() }

  // Only the ratio of these matters. Scaling them keeps their squares from underflowing.
  scale = max(forces.x.abs(), forces.y.abs())
  (push_x, push_y) = (-forces.x / scale / @x.stiffness, -forces.y / scale / @y.stiffness)
  aspect = @x.span / @y.span * (@y.stiffness / @x.stiffness).sqrt()
  x_per_y = easiest_waves(push_x, push_y, @torsion) * aspect
  y_per_x = easiest_waves(push_y, push_x, @torsion) / aspect

  var least = F64.infinity(), count = 1.0
  loop {
    // Every shape that's left has at least `count` half-waves each way. None is easier than either
    // of these two, whose factors grow with the square of the count.
    (m, n) = (count * x_per_y, count * y_per_x)
    if @wave_factor(forces, m, count) >= least or @wave_factor(forces, count, n) >= least {
      return least
    }

    for step in [0.0, 1.0] {
      least = min(least, @wave_factor(forces, max(m.floor() + step, 1.0), count))
      least = min(least, @wave_factor(forces, count, max(n.floor() + step, 1.0)))
    }

    count += 1.0
  }
}

// Returns how many half-waves along a plate, for each one across it, buckle it soonest. This is for
// a square plate that's equally stiff both ways, and needn't be whole.
fn easiest_waves(push_along: F64, push_across: F64, torsion: F64) -> F64 {
  excess = push_along - 2.0 * torsion * push_across
  if push_across > 0.0 and excess <= 0.0 { return 0.0 }  // The fewer, the easier.

  // These are equal. Each is used where it doesn't subtract numbers that are nearly the same.
  root = (push_across * push_across + push_along * excess).sqrt()
  if push_across > 0.0 { return (excess / (root + push_across)).sqrt() }
  if push_along > 0.0 { return ((root - push_across) / push_along).sqrt() }
  F64.infinity()  // The compression is so far below the tension that it underflowed.
}

// Returns the load factor that buckles the plate in m half-waves along x and n along y, without
// shear. It's infinite if these forces can't, or if there are so many waves that it overflows.
fn Plate.wave_factor(self, forces: Vector, m: F64, n: F64) -> F64 {
  (p, q) = ((m / @x.span).powi(2), (n / @y.span).powi(2))
  (along, across) = (@x.stiffness * p, @y.stiffness * q)
  resistance = along * along + 2.0 * @torsion * along * across + across * across
  push = -forces.x * p - forces.y * q
  if push > 0.0 and resistance.is_finite() { pi * pi * resistance / push } else { F64.infinity() }
}
