// Vectors and matrices of size three, for the two normal parts and the shear part of a plane state.

pub data Vector { x: F64 = 0.0, y: F64 = 0.0, xy: F64 = 0.0 }

pub fn Vector.plus(self, other: Vector) -> Vector {
  Vector { x: @x + other.x, y: @y + other.y, xy: @xy + other.xy }
}

pub fn Vector.scaled(self, factor: F64) -> Vector {
  Vector { x: @x * factor, y: @y * factor, xy: @xy * factor }
}

fn Vector.dot(self, other: Vector) -> F64 { @x * other.x + @y * other.y + @xy * other.xy }

// Each field is a row.
pub data Matrix { x: Vector = Vector {}, y: Vector = Vector {}, xy: Vector = Vector {} }

pub fn Matrix.plus(self, other: Matrix) -> Matrix {
  Matrix { x: @x.plus(other.x), y: @y.plus(other.y), xy: @xy.plus(other.xy) }
}

pub fn Matrix.scaled(self, factor: F64) -> Matrix {
  Matrix { x: @x.scaled(factor), y: @y.scaled(factor), xy: @xy.scaled(factor) }
}

pub fn Matrix.transposed(self) -> Matrix {
  Matrix {
    x: Vector { x: @x.x, y: @y.x, xy: @xy.x },
    y: Vector { x: @x.y, y: @y.y, xy: @xy.y },
    xy: Vector { x: @x.xy, y: @y.xy, xy: @xy.xy },
  }
}

pub fn Matrix.apply(self, vector: Vector) -> Vector {
  Vector { x: @x.dot(vector), y: @y.dot(vector), xy: @xy.dot(vector) }
}

pub fn Matrix.times(self, other: Matrix) -> Matrix {
  columns = other.transposed()
  Matrix { x: columns.apply(@x), y: columns.apply(@y), xy: columns.apply(@xy) }
}

// Returns the vector that this matrix takes to `target`, by Gaussian elimination. The matrix has to
// be symmetric and positive definite, as every stiffness is, so that no rows need to be swapped.
pub fn Matrix.solve(self, target: Vector) -> Vector {
  x_in_y = @y.x / @x.x
  x_in_xy = @xy.x / @x.x
  second = @y.plus(@x.scaled(-x_in_y))
  third = @xy.plus(@x.scaled(-x_in_xy))
  y_in_xy = third.y / second.y

  second_target = target.y - x_in_y * target.x
  third_target = target.xy - x_in_xy * target.x - y_in_xy * second_target

  xy = third_target / (third.xy - y_in_xy * second.xy)
  y = (second_target - second.xy * xy) / second.y
  Vector { x: (target.x - @x.y * y - @x.xy * xy) / @x.x, y, xy }
}

test "solving undoes applying" {
  matrix = Matrix {
    x: Vector { x: 4.0, y: 2.0, xy: -1.0 },
    y: Vector { x: 2.0, y: 5.0, xy: 1.5 },
    xy: Vector { x: -1.0, y: 1.5, xy: 3.0 },
  }

  vector = Vector { x: 1.0, y: -2.0, xy: 3.0 }
  expect matrix.apply(vector) == Vector { x: -3.0, y: -3.5, xy: 5.0 }
  expect matrix.solve(matrix.apply(vector)) == vector
}
