import ./model
import ./samples { graphite }

test "each stress alone fails at its own strength, in its own manner" {
  (loading, load_factor, mode) = each(
    (Vector { x: 100.0 }, 15.0, Mode.fiber_tension),
    (Vector { x: -100.0 }, 12.0, Mode.fiber_compression),
    (Vector { y: 10.0 }, 4.0, Mode.matrix_tension),
    (Vector { y: -123.0 }, 2.0, Mode.matrix_compression),
    (Vector { xy: -17.0 }, 4.0, Mode.matrix_shear),
  )
  expect limit(graphite, Vector {}, loading) == Limit { load_factor, mode }
}

test "cooling stress uses up strength, and doesn't grow with the load" {
  cooling = Vector { y: 30.0 }
  expect share_used(graphite, cooling) == 0.75
  expect limit(graphite, cooling, Vector { y: 5.0 }).load_factor == 2.0
  expect limit(graphite, cooling, Vector { y: -123.0 }).load_factor.is_near(276.0 / 123.0, 1e-12)
  expect limit(graphite, cooling, Vector {}).load_factor == F64.infinity()
}

test "a load can't rescue a ply that cracked as it cooled" {
  expect limit(graphite, Vector { y: 41.0 }, Vector { y: -41.0 })
    == Limit { load_factor: 0.0, mode: :matrix_tension }
}

type Part = Int where -12 <= it <= 12

test "the load factor matches the model's" (cooled: [Part; 3], loaded: [Part; 3]) {
  cooling = Vector { x: F64(cooled[0]) * 110.0, y: F64(cooled[1]) * 3.5, xy: F64(cooled[2]) * 5.0 }
  loading = Vector { x: F64(loaded[0]) * 50.0, y: F64(loaded[1]) * 7.0, xy: F64(loaded[2]) * 3.0 }
  modeled = model.breaking_factor(
    graphite,
    [cooling.x, cooling.y, cooling.xy],
    [loading.x, loading.y, loading.xy],
  )
  expect model.agree(limit(graphite, cooling, loading).load_factor, modeled)
}
