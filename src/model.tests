// A slow and obvious version of the rules and the mechanics. It calls none of the real code.
import math { pi }
import ./angles { Angle }
import ./buckling { Panel }
import ./jobs { Job }
import ./materials { Material }
import ./matrices { Vector }

pub fn is_intact(ply: Material, stress: [F64]) -> Bool {
  across = if stress[1] > 0.0 { ply.yt_mpa } else { ply.yc_mpa }
  -ply.xc_mpa < stress[0] < ply.xt_mpa
    and (stress[1] / across).powi(2) + (stress[2] / ply.s_mpa).powi(2) < 1.0
}

// Finds the breaking load by bisection. A factor above 1e12 counts as infinite.
pub fn breaking_factor(ply: Material, cooling: [F64], loading: [F64]) -> F64 {
  var holds = 0.0, breaks = 1e12
  if not is_intact(ply, cooling) { return 0.0 }
  if is_intact(ply, combine(cooling, loading, breaks)) { return F64.infinity() }

  for _ in 0..90 {
    between = (holds + breaks) / 2.0
    if is_intact(ply, combine(cooling, loading, between)) {
      holds = between
    } else {
      breaks = between
    }
  }

  holds
}

fn combine(base: [F64], step: [F64], factor: F64) -> [F64; 3] {
  [base[0] + factor * step[0], base[1] + factor * step[1], base[2] + factor * step[2]]
}

pub fn agree(found: F64, modeled: F64) -> Bool {
  found == modeled or (modeled.is_finite() and (found - modeled).abs() <= 1e-8 * modeled)
}

// The stresses at the top or the bottom of a ply in one load case, and the factor that breaks it.
pub data Face { ply: Int, case: Int, cooling: [F64; 3], loading: [F64; 3], factor: F64 }

// Returns both faces of every ply, in every load case.
pub fn faces(job: Job, plies: [Angle]) -> List<Face> {
  degrees = plies.map(angle => F64(angle.units) / 1e4)
  var found = List<Face>()
  for index, case in job.cases {
    (n, m) = (case.load.forces, case.load.moments)
    load = [n.x, n.y, n.xy, m.x, m.y, m.xy]
    found.append(case_faces(job.material, degrees, index, load, case.load.degrees_above_cure))
  }

  found
}

// This solves the whole 6 by 6 system, and doesn't assume that the stack is symmetric. `load` is
// the three forces and then the three moments.
fn case_faces(ply: Material, degrees: [F64], case: Int, load: [F64], warming: F64) -> List<Face> {
  heights =
    List.filled_by(degrees.size + 1, i => (F64(degrees.size) / 2.0 - F64(i)) * ply.thickness_mm)
  var abd = List.filled(6, List.filled(6, 0.0)), thermal = List.filled(6, 0.0)
  for k, angle in degrees {
    weights = [1, 2, 3].map(n => (heights[k].powi(n) - heights[k + 1].powi(n)) / F64(n))
    q = q_bar(ply, angle)
    alpha = alpha_bar(ply, angle)
    for i in 0..6 {
      for j in 0..6 { abd[i][j] += q[i % 3][j % 3] * weights[i / 3 + j / 3] }
      for j in 0..3 {
        thermal[i] += q[i % 3][j] * alpha[j] * warming * weights[i / 3]
      }
    }
  }

  cooled = gauss_jordan(abd, thermal)
  loaded = gauss_jordan(abd, load)
  List.filled_by(2 * degrees.size, i => {
    (k, z) = (i / 2, heights[i / 2 + i % 2])
    cooling = stress_at(ply, degrees[k], cooled, z, warming)
    loading = stress_at(ply, degrees[k], loaded, z, 0.0)
    Face { ply: k, case, cooling, loading, factor: breaking_factor(ply, cooling, loading) }
  })
}

fn stress_at(ply: Material, angle: F64, solution: [F64], z: F64, warming: F64) -> [F64; 3] {
  alpha = alpha_bar(ply, angle)
  strain = [0, 1, 2].map(i => solution[i] + z * solution[i + 3] - alpha[i] * warming)
  stress =
    q_bar(ply, angle).map(row => row[0] * strain[0] + row[1] * strain[1] + row[2] * strain[2])

  // Mohr's circle turns the stress to the ply's axes.
  (mean, difference) = ((stress[0] + stress[1]) / 2.0, (stress[0] - stress[1]) / 2.0)
  (cos2, sin2) = ((2.0 * angle).to_radians().cos(), (2.0 * angle).to_radians().sin())
  turned = difference * cos2 + stress[2] * sin2
  [mean + turned, mean - turned, stress[2] * cos2 - difference * sin2]
}

// The turned stiffness, by Tsai and Pagano's invariants.
fn q_bar(ply: Material, angle: F64) -> [[F64; 3]; 3] {
  divisor = 1.0 - ply.nu12 * (ply.nu12 * ply.e2_gpa / ply.e1_gpa)
  (q11, q22) = (1e3 * ply.e1_gpa / divisor, 1e3 * ply.e2_gpa / divisor)
  (q12, q66) = (ply.nu12 * q22, 1e3 * ply.g12_gpa)
  u1 = (3.0 * q11 + 3.0 * q22 + 2.0 * q12 + 4.0 * q66) / 8.0
  u2 = (q11 - q22) / 2.0
  u3 = (q11 + q22 - 2.0 * q12 - 4.0 * q66) / 8.0
  u4 = (q11 + q22 + 6.0 * q12 - 4.0 * q66) / 8.0
  (twice, four_times) = ((2.0 * angle).to_radians(), (4.0 * angle).to_radians())
  q16 = u2 / 2.0 * twice.sin() + u3 * four_times.sin()
  q26 = u2 / 2.0 * twice.sin() - u3 * four_times.sin()
  wave = u3 * four_times.cos()
  [
    [u1 + u2 * twice.cos() + wave, u4 - wave, q16],
    [u4 - wave, u1 - u2 * twice.cos() + wave, q26],
    [q16, q26, (u1 - u4) / 2.0 - wave],
  ]
}

fn alpha_bar(ply: Material, angle: F64) -> [F64; 3] {
  (c, s) = (angle.to_radians().cos(), angle.to_radians().sin())
  (along, across) = (ply.alpha1_ppm_per_c / 1e6, ply.alpha2_ppm_per_c / 1e6)
  [along * c * c + across * s * s, along * s * s + across * c * c, 2.0 * (along - across) * s * c]
}

fn gauss_jordan(matrix: [List<F64>], target: [F64]) -> List<F64> {
  var rows = List.filled_by(6, i => matrix[i] + [target[i]])
  for pivot in 0..6 {
    for i in 0..6 {
      if i == pivot { continue }
      ratio = rows[i][pivot] / rows[pivot][pivot]
      for j in 0..7 { rows[i][j] -= ratio * rows[pivot][j] }
    }
  }

  List.filled_by(6, i => rows[i][6] / rows[i][i])
}

pub fn least_factor(among: [Face]) -> F64 {
  among.map(face => face.factor).min() else panic("a ply has faces")
}

// Returns whether the first of these faces to fail does so in this load case, and in the manner
// that the report calls by these words. Where there's a tie, any of the answers will do.
pub fn fails_first(ply: Material, among: [Face], case: Int, manner: Str) -> Bool {
  least = least_factor(among)
  among.any(face => face.case == case and agree(face.factor, least) and fails_by(ply, face, manner))
}

fn fails_by(ply: Material, face: Face, manner: Str) -> Bool {
  stress = combine(face.cooling, face.loading, face.factor)
  along = max(stress[0] / ply.xt_mpa, -stress[0] / ply.xc_mpa)
  across = max(stress[1] / ply.yt_mpa, -stress[1] / ply.yc_mpa)
  shear = stress[2].abs() / ply.s_mpa
  (resin, tie) = (across.hypot(shear), 1e-8)
  match manner {
    "fiber tension" => along + tie > resin and stress[0] > 0.0
    "fiber compression" => along + tie > resin and stress[0] < 0.0
    "matrix tension" => resin + tie > along and across + tie > shear and stress[1] > 0.0
    "matrix compression" => resin + tie > along and across + tie > shear and stress[1] < 0.0
    "matrix shear" => resin + tie > along and shear + tie > across
    else => false
  }
}

// Returns the most of any face's strength that cooling uses.
pub fn cooling_share(ply: Material, among: [Face]) -> F64 {
  shares = among.map(face => 1.0 / breaking_factor(ply, [0.0; 3], face.cooling))
  shares.max() else panic("a ply has faces")
}

pub fn bending_stiffness(ply: Material, plies: [Angle]) -> [[F64; 3]; 3] {
  var d = [[0.0; 3]; 3]
  for k, angle in plies {
    height = (F64(plies.size - 1) / 2.0 - F64(k)) * ply.thickness_mm
    inertia = ply.thickness_mm.powi(3) / 12.0 + ply.thickness_mm * height * height
    q = q_bar(ply, F64(angle.units) / 1e4)
    for i in 0..3 {
      for j in 0..3 { d[i][j] += q[i][j] * inertia }
    }
  }

  d
}

pub fn twist(d: [[F64; 3]]) -> F64 {
  max(
    d[0][2].abs() / (d[0][0].powi(3) * d[1][1]).pow(0.25),
    d[1][2].abs() / (d[0][0] * d[1][1].powi(3)).pow(0.25),
  )
}

// It's infinite if these forces can't buckle a panel.
pub fn buckling_factor(d: [[F64; 3]], panel: Panel, forces: Vector) -> F64 {
  0.95 * (1.0 - twist(d)) * unreduced_factor(d, panel, forces)
}

fn unreduced_factor(d: [[F64; 3]], panel: Panel, forces: Vector) -> F64 {
  h = d[0][1] + 2.0 * d[2][2]
  strip = max(
    strip_shear(d[0][0], d[1][1], h, panel.width_mm),
    strip_shear(d[1][1], d[0][0], h, panel.length_mm),
  )
  c = compression_factor(d[0][0], d[1][1], h, panel, forces)
  s = strip * (1.0 - twist(d)) / forces.xy.abs()
  if not c.is_finite() or not s.is_finite() { return min(c, s) }

  var holds = 0.0, buckles = c
  for _ in 0..60 {
    f = (holds + buckles) / 2.0
    if f / c + (f / s).powi(2) < 1.0 { holds = f } else { buckles = f }
  }

  holds
}

fn strip_shear(d11: F64, d22: F64, h: F64, b: F64) -> F64 {
  k = h / (d11 * d22).sqrt()
  if k <= 1.0 {
    4.0 / (b * b) * (d11 * d22.powi(3)).pow(0.25) * (8.125 + 5.045 * k)
  } else {
    4.0 / (b * b) * (d22 * h).sqrt() * (11.71 + 1.46 / (k * k))
  }
}

// Tries every shape whose p + q is within a reach, and doubles that until no other could do better.
// The dividend is at least softest·(p + q)², and the divisor at most push·(p + q).
fn compression_factor(d11: F64, d22: F64, h: F64, panel: Panel, forces: Vector) -> F64 {
  push = max(-forces.x, -forces.y)
  if push <= 0.0 { return F64.infinity() }

  (a, b) = (panel.length_mm, panel.width_mm)
  softest = pi * pi * (1.0 + min(h, 0.0) / (d11 * d22).sqrt()) * d11 * d22 / (d11 + d22)
  var least = F64.infinity(), reach = 1.0 / (a * a) + 1.0 / (b * b)
  while softest * reach / push < least {
    reach *= 2.0
    for m in 1..=((a * reach.sqrt()).floor().to_int() else panic("a test's panel is modest")) {
      for n in 1..Int.max_value() {
        (p, q) = ((F64(m) / a).powi(2), (F64(n) / b).powi(2))
        if p + q > reach { break }

        divisor = -forces.x * p - forces.y * q
        if divisor <= 0.0 { continue }
        least = min(least, pi * pi * (d11 * p * p + 2.0 * h * p * q + d22 * q * q) / divisor)
      }
    }
  }

  least
}

pub fn is_allowed(job: Job, plies: [Angle]) -> Bool {
  slanted = plies.filter(ply => ply != 90)
  outer = job.rules.outer
  plies == plies.reversed()
    and plies.size >= 2 * outer.size
    and plies.first_items(outer.size) == outer
    and plies.last_items(outer.size) == outer.reversed()
    and plies.all(ply => job.rules.angles.has(ply))
    and plies.chunks_by(ply => ply).all(run => run.size <= job.rules.max_run)
    and slanted.sorted() == slanted.map(ply => -ply).sorted()
}

// Lists every symmetric stack of this many plies, balanced or not.
fn palindromes(permitted: [Angle], size: Int) -> List<List<Angle>> {
  if size == 0 { return [[]] }
  if size == 1 { return permitted.map(angle => [angle]) }
  palindromes(permitted, size - 2)
    .flat_map(core => permitted.map(angle => [angle] + core + [angle]))
}

pub fn can_buckle(job: Job) -> Bool {
  forces = job.cases.map(case => case.load.forces)
  job.panel is not none and forces.any(n => min(n.x, n.y) < 0.0 or n.xy.abs() > 0.0)
}

pub fn twists_too_much(job: Job, plies: [Angle]) -> Bool {
  can_buckle(job) and twist(bending_stiffness(job.material, plies)) > 0.2
}

pub fn is_thick(job: Job, plies: [Angle]) -> Bool {
  panel = job.panel else return false
  limit = 40.0 * plies.sum(_ => job.material.thickness_mm)
  [panel.length_mm, panel.width_mm].any(side => side < limit and not agree(side, limit))
}

// Returns each load case's buckling factor.
pub fn buckling_factors(job: Job, plies: [Angle]) -> List<F64> {
  panel = job.panel else return List.filled(job.cases.size, F64.infinity())
  d = bending_stiffness(job.material, plies)
  job.cases.map(case => buckling_factor(d, panel, case.load.forces))
}

// A stack's buckling factor and its weakest ply's, in order.
pub data Rank { lesser: F64, other: F64 }

pub fn rank(job: Job, plies: [Angle]) -> Rank {
  cracking = least_factor(faces(job, plies))
  buckling_at = buckling_factors(job, plies).min() else panic("a job has cases")
  Rank { lesser: min(cracking, buckling_at), other: max(cracking, buckling_at) }
}

pub fn allowed_stacks(job: Job, size: Int) -> List<List<Angle>> {
  outer = job.rules.outer
  if size < 2 * outer.size { return [] }
  palindromes(job.rules.angles, size - 2 * outer.size)
    .map(core => outer + core + outer.reversed())
    .filter(plies => is_allowed(job, plies))
}

// Returns the best of these stacks that doesn't twist too much, if there is one.
pub fn best_of(job: Job, among: [List<Angle>]) -> List<Angle>? {
  ranked =
    among.filter(plies => not twists_too_much(job, plies)).map(plies => (rank(job, plies), plies))
  greatest = try ranked.map(((its, _)) => its.lesser).max()
  tied = ranked.filter(((its, _)) => its.lesser >= greatest * (1.0 - 1e-9))
  (try tied.max_by(((its, _)) => its.other)).1
}

// Returns the lesser factor of the best stack of this many plies, if any can be built and judged.
pub fn best_factor(job: Job, size: Int) -> F64? {
  rank(job, try best_of(job, allowed_stacks(job, size))).lesser
}
