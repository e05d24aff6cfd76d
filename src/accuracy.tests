import ./command/running { JobFile }
import ./designs
import ./jobs { Job }
import ./samples { job_of, pull }

// The job goes through a file, since reading one is what refuses a job that can't be judged.
fn read_lone_ply(ply: Material, load: Load) -> Job {
  jobs.parse(JobFile.asking_for(job_of([0], 1, [load], ply)).text())
}

type Exponent = Int where -11 <= it <= 11
type Softening = Int where 0 <= it <= 6
type Sevenths = Int where -8 <= it <= 8

// The model rounds too, so it can't judge these. But a lone ply's stress is just its load over its
// thickness, whatever its stiffness and however it shrinks.
test "a lone ply of any proportions is judged accurately, or its job is refused" (
  strengths: [Exponent; 3],
  expansions: [Exponent; 2],
  softenings: [Softening; 2],
  levels: [Sevenths; 3],
) {
  mpa = strengths.map(exponent => 10.0.powi(exponent))
  (along, across, shear) = (mpa[0], mpa[1], mpa[2])
  ply = Material {
    ..samples.carbon,
    e2_gpa: 10.0 * 0.1.powi(softenings[0]),
    g12_gpa: 5.0 * 0.1.powi(softenings[1]),
    alpha1_ppm_per_c: -(10.0.powi(expansions[0])),
    alpha2_ppm_per_c: 10.0.powi(expansions[1]),
    xt_mpa: along,
    xc_mpa: along,
    yt_mpa: across,
    yc_mpa: across,
    s_mpa: shear,
  }

  shares = levels.map(level => (F64(level) + 0.3) / 7.0)
  stress = Vector { x: shares[0] * along, y: shares[1] * across, xy: shares[2] * shear }
  load = Load { ..pull(0.0), forces: stress.scaled(ply.thickness_mm) }
  job = read_lone_ply(ply, load) catch e {
    expect e.message
      == "the loads or the cooling stress are too far above the ply's least strength to solve accurately"
    return
  }

  exact = 1.0 / max(shares[0].abs(), shares[1].hypot(shares[2]))
  computed = designs.judge(job, samples.stack_of([], 0))[0].limit.load_factor
  expect (computed / exact - 1.0).abs() < 1e-4
}

test "a strength of 1e12, which turns a manner of failure off, is accepted under heavy loads" {
  base = each(samples.graphite, samples.carbon, samples.glass)
  ply = each(
    Material { ..base, xt_mpa: 1e12, xc_mpa: 1e12 },
    Material { ..base, yt_mpa: 1e12 },
    Material { ..base, yt_mpa: 1e12, yc_mpa: 1e12, s_mpa: 1e12 },
  )
  heavy = Vector { x: 1e5, y: -1e5, xy: 1e5 }
  load = Load { forces: heavy, moments: heavy, degrees_above_cure: -390.0 }
  expect read_lone_ply(ply, load).material == ply
}
