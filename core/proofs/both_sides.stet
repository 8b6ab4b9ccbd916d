// If x times y is a scalar n that isn't zero, then so is y times x. The difference between n and y
// times x is a projection, up to scale, and its trace is zero. A projection's trace counts the
// dimensions that it keeps, so this one is zero.

part of dense

pub proof fn inverses_have_two_sides(metric: Metric, x: Dense, y: Dense, n: Int) {
  require n != 0, x.times(metric, y) == scalar(n)

  claim y.times(metric, x).matches(scalar(n))

  yx = y.times(metric, x)
  prove yx.times(metric, yx) == yx.scaled(n) by {
    products_associate(metric, y, x, yx)
    products_associate(metric, x, y, x)
    scalars_scale(metric, n, x)
    multiples_come_out(metric, n, y, x)
  }

  gap = scalar(n).minus(yx)
  prove gap.times(metric, gap).matches(gap.scaled(n)) by {
    differences_distribute(metric, scalar(n), yx, gap)
    differences_distribute(metric, scalar(n), yx, yx)
    scalars_scale(metric, n, gap)
    scalars_scale(metric, n, yx)
  }

  scalar_parts_commute(metric, x, y)
  projections_have_scalar_parts(metric, gap, n)
}

proof fn projections_have_scalar_parts(metric: Metric, x: Dense, scale: Int) {
  require scale != 0, x.times(metric, x) == x.scaled(scale), x.at(0) == 0

  claim every blade: Blade { x.at(blade) == 0 }

  matrix = matrix_of((a, b) => x.weight(:geometric, metric, a, b))
  prove every a: Blade {
    every b: Blade { matrix.product_at(matrix, a, b) == scale * matrix.at(a, b) }
  } by {
    weights_multiply(metric, x, x, a, b)
    sum_same(
      blades(),
      c => matrix.at(a, c) * matrix.at(c, b),
      c => x.weight(:geometric, metric, a, c) * x.weight(:geometric, metric, c, b),
    )
  }

  prove every a: Blade { matrix.at(a, a) == 0 }
  prove matrix.trace() == 0
  traces_count_dimensions(matrix, scale, 1 << 64)
  prove every blade: Blade { x.at(blade) == matrix.at(0, blade) } by {
    basis.scalars_have_no_sign(metric, blade)
  }
}

spec data Matrix { rows: List<Dense> } where rows.size == 1 << 64

spec fn Matrix.at(self, row: Blade, column: Blade) -> Int {
  opaque
  @rows[row].at(column)
}

spec fn matrix_of(cell: fn(Blade, Blade) -> Int) -> Matrix {
  opaque

  claim every a: Blade {
    every b: Blade { result.at(a, b) == cell(a, b) }
  }

  Matrix { rows: blades().map(a => of(b => cell(a, b))) }
}

spec fn Matrix.trace(self) -> Int { blades().sum(a => @at(a, a)) }

spec fn Matrix.product_at(self, other: Matrix, a: Blade, b: Blade) -> Int {
  opaque
  blades().sum(c => @at(a, c) * other.at(c, b))
}

// Its square is `scale` times itself.
spec fn Matrix.is_projection(self, scale: Int) -> Bool {
  scale != 0 and every a: Blade {
    every b: Blade { @product_at(self, a, b) == scale * @at(a, b) }
  }
}

spec fn Matrix.is_zero_from(self, row: Int) -> Bool {
  every a: Blade {
    every b: Blade { a < row or @at(a, b) == 0 }
  }
}

// One step of Gaussian elimination, which clears row i and column j.
spec fn Matrix.cleared(self, i: Blade, j: Blade) -> Matrix {
  opaque

  claim every a: Blade {
    every b: Blade {
      result.at(a, b) == @at(i, j) * @at(a, b) - @at(a, j) * @at(i, b)
    }
  }

  matrix_of((a, b) => @at(i, j) * @at(a, b) - @at(a, j) * @at(i, b))
}

proof fn traces_count_dimensions(matrix: Matrix, scale: Int, rows: Int) {
  require 0 <= rows <= 1 << 64, matrix.is_projection(scale), matrix.is_zero_from(rows)
  decreases rows

  claim scale * matrix.trace() >= 0
  claim if matrix.trace() == 0 { matrix.is_zero_from(0) }

  if rows == 0 {
    prove matrix.trace() == 0
    return
  }

  i = u64(rows - 1)
  if blades().first_where(b => matrix.at(i, b) != 0) is some(j) {
    (pivot, rest) = (matrix.at(i, j), matrix.cleared(i, j))
    clearing_takes_a_dimension(matrix, scale, i, j)
    traces_count_dimensions(rest, scale * pivot, rows - 1)

    // The rest has no fewer than zero dimensions, so this has at least one.
    prove scale * matrix.trace() > 0
  } else {
    traces_count_dimensions(matrix, scale, rows - 1)
  }
}

proof fn clearing_takes_a_dimension(matrix: Matrix, scale: Int, i: Blade, j: Blade) {
  require matrix.is_projection(scale), matrix.at(i, j) != 0

  spec (pivot, rest) = (matrix.at(i, j), matrix.cleared(i, j))

  claim rest.is_projection(scale * pivot)
  claim rest.trace() == pivot * (matrix.trace() - scale)

  prove every a: Blade {
    every b: Blade { rest.product_at(matrix, a, b) == scale * rest.at(a, b) }
  } by {
    cleared_rows_combine(matrix, matrix, i, j, a, b)
  }

  prove every a: Blade {
    every b: Blade { rest.product_at(rest, a, b) == scale * pivot * rest.at(a, b) }
  } by {
    // Column j is clear, so it adds nothing.
    prove rest.at(a, j) == 0
    cleared_columns_combine(rest, matrix, i, j, a, b)
  }

  cleared_traces_combine(matrix, i, j)
}

proof fn cleared_rows_combine(
  matrix: Matrix,
  right: Matrix,
  i: Blade,
  j: Blade,
  a: Blade,
  b: Blade,
) {
  spec rest = matrix.cleared(i, j)

  claim rest.product_at(right, a, b)
    == matrix.at(i, j) * matrix.product_at(right, a, b)
      - matrix.at(a, j) * matrix.product_at(right, i, b)

  sums_combine(
    matrix.at(i, j),
    c => matrix.at(a, c) * right.at(c, b),
    -matrix.at(a, j),
    c => matrix.at(i, c) * right.at(c, b),
    c => rest.at(a, c) * right.at(c, b),
  )
}

proof fn cleared_traces_combine(matrix: Matrix, i: Blade, j: Blade) {
  spec rest = matrix.cleared(i, j)

  claim rest.trace() == matrix.at(i, j) * matrix.trace() - matrix.product_at(matrix, i, j)

  prove matrix.product_at(matrix, i, j) == blades().sum(a => matrix.at(i, a) * matrix.at(a, j))
  sums_combine(
    matrix.at(i, j),
    a => matrix.at(a, a),
    -1,
    a => matrix.at(i, a) * matrix.at(a, j),
    a => rest.at(a, a),
  )
}

proof fn cleared_columns_combine(
  left: Matrix,
  matrix: Matrix,
  i: Blade,
  j: Blade,
  a: Blade,
  b: Blade,
) {
  spec rest = matrix.cleared(i, j)

  claim left.product_at(rest, a, b)
    == matrix.at(i, j) * left.product_at(matrix, a, b)
      - matrix.at(i, b) * left.product_at(matrix, a, j)

  sums_combine(
    matrix.at(i, j),
    c => left.at(a, c) * matrix.at(c, b),
    -matrix.at(i, b),
    c => left.at(a, c) * matrix.at(c, j),
    c => left.at(a, c) * rest.at(c, b),
  )
}
