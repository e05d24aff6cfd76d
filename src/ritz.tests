// A full solution of a thin, simply supported plate, by Rayleigh and Ritz's method. It uses none of
// the buckling formulas, and it counts how bending twists a stack, which they leave out.
//
// The plate's shape is a sum of sine waves. More waves could only make it buckle sooner, so a plate
// that buckles here really does.
import math { pi }
import ./buckling { Panel }
import ./matrices { Vector }

const waves_across = 5

// A shape with m half-waves along x and n along y, and its radians per mm each way.
data Wave { m: Int, n: Int, along_x: F64, along_y: F64 }

// Returns whether every shape takes more work to bend than these forces would do on it.
pub fn stays_flat(d: [[F64; 3]], panel: Panel, forces: Vector) -> Bool {
  // Shapes whose m + n is even have no effect on those where it's odd.
  [0, 1].all(parity => {
    shapes = waves(panel).filter(wave => (wave.m + wave.n) % 2 == parity)
    is_positive_definite(shapes.map(a => shapes.map(b => energy(d, forces, a, b))))
  })
}

// Only whole multiples of the shorter side count, and at most ten, so that tests stay quick.
fn waves(panel: Panel) -> List<Wave> {
  (length, width) = (panel.length_mm, panel.width_mm)
  var found = List<Wave>()
  for m in 1..=waves_across + 2 * (length / width).to_int_clamped(0, 10) {
    for n in 1..=waves_across + 2 * (width / length).to_int_clamped(0, 10) {
      found.push(Wave { m, n, along_x: pi * F64(m) / length, along_y: pi * F64(n) / width })
    }
  }

  found
}

fn energy(d: [[F64; 3]], forces: Vector, a: Wave, b: Wave) -> F64 {
  if a != b { return coupling(d, forces, a, b) + coupling(d, forces, b, a) }

  (p, q) = (a.along_x.powi(2), a.along_y.powi(2))
  bending = d[0][0] * p * p + 2.0 * (d[0][1] + 2.0 * d[2][2]) * p * q + d[1][1] * q * q
  bending + forces.x * p + forces.y * q
}

// One shape's curvature acts on another's twist, and shear acts on their slopes.
fn coupling(d: [[F64; 3]], forces: Vector, a: Wave, b: Wave) -> F64 {
  moment = d[0][2] * a.along_x.powi(2) + d[1][2] * a.along_y.powi(2)
  twisting = -2.0 * moment * b.along_x * overlap(a.m, b.m)
  shearing = forces.xy * a.along_x * overlap(b.m, a.m)
  (twisting + shearing) * b.along_y * overlap(a.n, b.n)
}

// Returns twice the mean of a sine times a cosine, with these numbers of half-waves.
fn overlap(sine: Int, cosine: Int) -> F64 {
  if (sine + cosine) % 2 == 0 { return 0.0 }
  4.0 * F64(sine) / (pi * F64(sine * sine - cosine * cosine))
}

fn is_positive_definite(take rows: List<List<F64>>) -> Bool {
  for pivot in 0..rows.size {
    if rows[pivot][pivot] <= 0.0 { return false }
    for i in pivot + 1..rows.size {
      ratio = rows[i][pivot] / rows[pivot][pivot]
      for j in pivot + 1..=i { rows[i][j] -= ratio * rows[j][pivot] }
    }
  }

  true
}
