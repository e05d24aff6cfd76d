import ./samples { graphite, stack_of }

fn is_close(found: Vector, x: F64, y: F64, xy: F64) -> Bool {
  [(found.x, x), (found.y, y), (found.xy, xy)].all(
    ((a, b)) => (a - b).abs() <= 1e-3 * b.abs() + 1e-9
  )
}

const unloaded = Load { forces: Vector {}, moments: Vector {}, degrees_above_cure: 0.0 }

test "a ply at 60 degrees has the textbook's stiffness" {
  to_ply = rotation(60)
  stiffness = to_ply.transposed().times(graphite.stiffness()).times(to_ply).scaled(0.001)
  expect is_close(stiffness.x, 23.65, 32.46, 20.05)
  expect is_close(stiffness.y, 32.46, 109.4, 54.19)
  expect is_close(stiffness.xy, 20.05, 54.19, 36.74)
}

test "a pulled cross-ply has the textbook's stresses" {
  laminate = Laminate(Material { ..graphite, thickness_mm: 5.0 }, stack_of([0], 90))
  load = Load { ..unloaded, forces: Vector { x: 1000.0 } }
  expect is_close(laminate.stress(laminate.group(0), load).loading(7.5), 97.26, 1.313, 0.0)
  expect is_close(laminate.stress(laminate.group(90), load).loading(0.0), -2.626, 5.472, 0.0)
}

test "plies of one angle bend like a plain beam, and cool without stress" {
  laminate = Laminate(graphite, stack_of([0, 0, 0, 0]))
  load = Load { ..unloaded, moments: Vector { x: 10.0 }, degrees_above_cure: -150.0 }
  stress = laminate.stress(laminate.group(0), load)
  expect is_close(stress.loading(0.5), 60.0, 0.0, 0.0)  // 6 M / h²
  expect is_close(stress.loading(-0.5), -60.0, 0.0, 0.0)
  expect is_close(stress.cooling, 0.0, 0.0, 0.0)
}

test "cooling stretches a cross-ply's resin, and squeezes its fibers as much" {
  laminate = Laminate(graphite, stack_of([0, 90]))
  stress = laminate.stress(laminate.group(90), Load { ..unloaded, degrees_above_cure: -100.0 })

  // By hand, it's (alpha2 - alpha1) * 100 / (1 / E2 + (1 + 2 nu12) / E1).
  expect is_close(stress.cooling, -21.27, 21.27, 0.0)
}

test "glass fibers shrink as they cool, which spares the resin some of that stress" {
  laminate = Laminate(samples.glass, stack_of([0, 90]))
  stress = laminate.stress(laminate.group(90), Load { ..unloaded, degrees_above_cure: -100.0 })
  expect is_close(stress.cooling, -8.422, 8.422, 0.0)  // By the same formula.
}
