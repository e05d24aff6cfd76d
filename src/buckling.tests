import ./laminates { Laminate }
import ./materials { Material }
import ./model
import ./ritz
import ./samples { Directions, Drawn, DrawnPanel, DrawnPly, drawn_stack, stack_of }

// D11 and D22 are 1. With a torsion of 1, it's like a sheet of metal.
fn even_plate(length_mm: Span, width_mm: Span, torsion: F64 = 1.0) -> Plate {
  Plate(Panel { length_mm, width_mm }, even_stiffness(torsion))
}

fn even_stiffness(torsion: F64) -> Matrix {
  coupling = (torsion - 3.0) / 4.0
  Matrix {
    x: Vector { x: 1.0, y: coupling },
    y: Vector { x: coupling, y: 1.0 },
    xy: Vector { xy: (torsion - coupling) / 2.0 },
  }
}

fn rows_of(matrix: Matrix) -> List<[F64; 3]> {
  [matrix.x, matrix.y, matrix.xy].map(row => [row.x, row.y, row.xy])
}

test "a sheet of metal has 95% of the textbook's buckling coefficients" {
  (length, forces, coefficient) = each(
    (100.0, Vector { x: -1.0 }, 4.0),
    (50.0, Vector { x: -1.0 }, 6.25),
    (150.0, Vector { x: -1.0 }, 4.340),
    (100.0, Vector { x: -1.0, y: -1.0 }, 2.0),
    (100.0, Vector { x: -1.0, y: 1.0 }, 8.333),
    (100_000.0, Vector { xy: -1.0 }, 5.338),
  )
  factor = even_plate(length, 100.0).load_factor(forces)
  expect (factor / 0.95 * 1e4 / (pi * pi) - coefficient).abs() < 0.001
}

// An endless strip under a push of 1 and a pull of t across it has a coefficient of 4·(1 + t).
test "there's no limit on the number of half-waves, in either direction" {
  tension = each(0.0, 3.0, 1e12, 1e40)
  exact = 0.95 * 4.0 * (1.0 + tension) * pi * pi
  expect model.agree(even_plate(1e5, 1.0).load_factor(Vector { x: -1.0, y: tension }), exact)
  expect model.agree(even_plate(1.0, 1e5).load_factor(Vector { x: tension, y: -1.0 }), exact)
}

test "with negative torsion, a plate can buckle in many half-waves both ways" {
  (plate, push) = (even_plate(130.0, 70.0, -0.999_999), Vector { x: -1.0 })
  expect model.agree(plate.load_factor(push), 0.95 * plate.wave_factor(push, 13.0, 7.0))
}

test "the factor matches the model's at any torsion" (panel: DrawnPanel, case: Drawn) {
  forces = case.load(1.0, 0.0).forces
  for torsion in [-0.9999, -0.99, -0.8, -0.3, 0.0, 0.4, 1.0, 1.1, 2.9, 6.0] {
    bending = even_stiffness(torsion)
    expect model.agree(
      Plate(panel.panel(), bending).load_factor(forces),
      model.buckling_factor(rows_of(bending), panel.panel(), forces),
    )
  }
}

test "a stack's twist and factor match the model's" (
  ply: DrawnPly,
  directions: Directions,
  has_middle: Bool,
  panel: DrawnPanel,
  case: Drawn,
) {
  (stack, forces) = (drawn_stack(directions, has_middle), case.load(10.0, 0.0).forces)
  plate = Plate(panel.panel(), Laminate(ply.material(), stack).bending)
  d = model.bending_stiffness(ply.material(), stack.plies)
  expect (plate.twist - model.twist(d)).abs() < 1e-12
  expect model.agree(plate.load_factor(forces), model.buckling_factor(d, panel.panel(), forces))
}

test "a load that's exactly what a plate can carry has a factor of 1, and a trace more doesn't" {
  (plate, critical) = (even_plate(100.0, 100.0), Vector { x: -0.95 * 4.0 * pi * pi / 1e4 })
  expect plate.load_factor(critical.scaled(1.0 + 5e-14)) == 1.0
  expect plate.load_factor(critical.scaled(1.0 + 2e-13)) < 1.0
}

test "the ends of the ranges give a factor that no shape undercuts" {
  (modulus, nu12) = (each(1e-12, 1e12), each(0.0, -0.999_999_99, 0.999_999_99))
  material = Material {
    ..samples.graphite,
    thickness_mm: each(1e-12, 1e12),
    e1_gpa: modulus,
    e2_gpa: modulus,
    g12_gpa: modulus,
    nu12,
  }

  panel = Panel { length_mm: each(1.0, 1.618_034, 1e5), width_mm: each(1.0, 1e5) }
  plate = Plate(panel, Laminate(material, stack_of([0, 90])).bending)
  levels = [5e-324, 1e-300, 1e-140, 1e-60, 1.0, 1e12].flat_map(size => [size, -size]) + [0.0]
  counts = [1.0, 2.0, 1e5, 1e20]
  for x in levels {
    for y in levels {
      forces = Vector { x, y }
      factor = plate.load_factor(forces)
      expect factor > 0.0 and plate.load_factor(Vector { x, y, xy: x }) <= factor

      // Factors over 1e100 may overflow.
      shapes = counts.flat_map(m => counts.map(n => plate.wave_factor(forces, m, n)))
      expect shapes.all(other => min(factor, 1e100) <= 0.95 * other * (1.0 + 1e-6))
    }
  }
}

test "the full solution has the textbook's coefficients for a sheet of metal" {
  (length, forces, coefficient) = each(
    (150.0, Vector { x: -1.0 }, 4.34),
    (100.0, Vector { x: -1.0, y: 1.0 }, 8.33),
    (100.0, Vector { xy: 1.0 }, 9.33),
    (200.0, Vector { xy: -1.0 }, 6.55),
  )
  (d, panel) = (rows_of(even_stiffness(1.0)), Panel { length_mm: length, width_mm: 100.0 })
  critical = forces.scaled(coefficient * pi * pi / 1e4)
  expect ritz.stays_flat(d, panel, critical.scaled(0.995))
  expect not ritz.stays_flat(d, panel, critical.scaled(1.005))
}

// These shares are from a solution by polynomials.
test "in the full solution, a stack that twists buckles sooner in shear one way than the other" {
  d = model.bending_stiffness(samples.carbon, stack_of([45, 0, -45, 90, 90], 0).plies)
  panel = Panel { length_mm: 1500.0, width_mm: 150.0 }
  (shear, share) = each((9.0, 0.92), (-9.0, 1.23))
  forces = Vector { x: -18.0, xy: shear }
  expect ritz.stays_flat(d, panel, forces.scaled(share - 0.01))
  expect not ritz.stays_flat(d, panel, forces.scaled(share + 0.01))
}
