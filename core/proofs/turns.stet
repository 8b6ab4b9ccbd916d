// The product of two vectors, plus the product of their lengths, is a versor that turns one toward
// the other.

part of dense

// It's a positive multiple of `other`, though perhaps not a whole one.
pub spec fn Dense.points_along(self, other: Dense) -> Bool {
  any mine: Factor {
    any theirs: Factor {
      mine.value * theirs.value > 0 and @scaled(mine.value) == other.scaled(theirs.value)
    }
  }
}

pub spec fn Dense.is_even(self) -> Bool {
  every blade: Blade { @at(blade) == 0 or not basis.is_odd(blade) }
}

pub spec fn Dense.is_turn(self, metric: Metric, whole: Blade, from: Dense, to: Dense) -> Bool {
  @is_versor(metric, whole)
    and @is_even()
    and @around(metric, from).points_along(to.scaled(@squared_norm(metric)))
}

pub proof fn multiples_point_along(x: Dense, mine: Factor, y: Dense, theirs: Factor) {
  require mine.value * theirs.value > 0, x.scaled(mine.value).matches(y.scaled(theirs.value))

  claim x.points_along(y)
}

pub proof fn directions_divide(factor: Int, x: Dense, y: Dense) {
  require factor != 0, x.scaled(factor).points_along(y.scaled(factor))

  claim x.points_along(y)

  prove every mine: Factor {
    every theirs: Factor {
      if x.scaled(factor).scaled(mine.value) == y.scaled(factor).scaled(theirs.value) {
        x.scaled(mine.value) == y.scaled(theirs.value)
      }
    }
  } by {
    prove x.scaled(factor).scaled(mine.value).matches(x.scaled(mine.value).scaled(factor))
    prove y.scaled(factor).scaled(theirs.value).matches(y.scaled(theirs.value).scaled(factor))
  }
}

pub proof fn one_is_a_turn(metric: Metric, whole: Blade, from: Dense, to: Dense) {
  require from.points_along(to)

  claim scalar(1).is_turn(metric, whole, from, to)

  prove scalar(1).reversed().matches(scalar(1))

  scalars_scale(metric, 1, scalar(1))
  one_moves_nothing(metric, from)
  prove to.scaled(1).matches(to)
  prove every blade: Blade { scalar(1).keeps_grade_of(metric, blade) }
}

proof fn one_moves_nothing(metric: Metric, x: Dense) {
  claim scalar(1).around(metric, x) == x

  prove scalar(1).reversed().matches(scalar(1)) and x.scaled(1).matches(x)

  scalars_scale(metric, 1, x)
}

// The square is its own reverse, so it has nothing of grade two.
proof fn vectors_square_to_scalars(metric: Metric, v: Dense) {
  require v.has_grade(1)

  claim v.reversed() == v, v.times(metric, v) == scalar(v.squared_norm(metric))

  square = v.times(metric, v)
  prove v.reversed().matches(v)
  products_reverse(metric, v, v)
  vectors_change_grades_by_one(metric, v, v, 1)
  prove every blade: Blade { blade == 0 or square.at(blade) == 0 } by {
    prove (basis.grade(blade) == 0) == (blade == 0)
  }
}

proof fn vectors_are_versors(metric: Metric, whole: Blade, v: Dense) {
  require v.has_grade(1), v.is_within(whole), v.squared_norm(metric) != 0

  claim v.is_versor(metric, whole)

  vectors_square_to_scalars(metric, v)
  prove every axis: Blade {
    if basis.is_axis(axis) { v.around(metric, term(1, axis)).has_grade(1) }
  } by {
    prove basis.grade(axis) == 1
    mirrors_keep_vectors(metric, v, term(1, axis))
  }

  axes_tell_a_versor(metric, whole, v)
}

// v x + x v is a scalar, so v x v is a sum of multiples of v and x.
proof fn mirrors_keep_vectors(metric: Metric, v: Dense, x: Dense) {
  require v.has_grade(1), x.has_grade(1)

  claim v.around(metric, x).has_grade(1)

  (vx, xv) = (v.times(metric, x), x.times(metric, v))
  twice = 2 * vx.at(0)
  vectors_square_to_scalars(metric, v)
  prove vx == scalar(twice).minus(xv) by {
    prove x.reversed().matches(x)
    products_reverse(metric, v, x)
    vectors_change_grades_by_one(metric, v, x, 1)
    prove every blade: Blade { (basis.grade(blade) == 0) == (blade == 0) }
    prove vx.matches(scalar(twice).minus(vx.reversed()))
  }

  prove v.around(metric, x) == v.scaled(twice).minus(x.scaled(v.squared_norm(metric))) by {
    differences_distribute(metric, scalar(twice), xv, v)
    products_associate(metric, x, v, v)
    scalars_scale(metric, twice, v)
    scalars_scale(metric, v.squared_norm(metric), x)
  }
}

// `lengths` has the sign of the two vectors' squares.
pub proof fn lengths_complete_a_turn(
  metric: Metric,
  whole: Blade,
  a: Dense,
  b: Dense,
  lengths: Int,
) {
  require a.has_grade(1), b.has_grade(1), a.is_within(whole), b.is_within(whole)
  require lengths * lengths == a.times(metric, a).at(0) * b.times(metric, b).at(0)
  require lengths * a.times(metric, a).at(0) > 0

  spec turn = b.times(metric, a).plus(scalar(lengths))

  claim if turn.squared_norm(metric) != 0 { turn.is_turn(metric, whole, a, b) }

  if turn.squared_norm(metric) == 0 { return }
  vectors_square_to_scalars(metric, a)
  turns_are_versors(metric, whole, a, b, lengths)
  prove turn.is_even() by { vectors_change_grades_by_one(metric, b, a, 1) }
  turns_exchange_their_vectors(metric, a, b, lengths)
  exchanges_arrive(metric, turn, a, b, lengths, a.squared_norm(metric))
}

// A multiple of the turn is the product of `a` and a vector that's halfway to `b`.
proof fn turns_are_versors(metric: Metric, whole: Blade, a: Dense, b: Dense, lengths: Int) {
  spec turn = b.times(metric, a).plus(scalar(lengths))

  require a.has_grade(1), b.has_grade(1), a.is_within(whole), b.is_within(whole)
  require a.squared_norm(metric) != 0, turn.squared_norm(metric) != 0

  claim turn.is_versor(metric, whole)

  square = a.squared_norm(metric)
  halfway = b.scaled(square).minus(a.scaled(-lengths))
  prove halfway.times(metric, a) == turn.scaled(square) by {
    vectors_square_to_scalars(metric, a)
    differences_distribute(metric, b.scaled(square), a.scaled(-lengths), a)
    multiples_come_out(metric, square, b, a)
    multiples_come_out(metric, -lengths, a, a)
    prove halfway.times(metric, a).matches(turn.scaled(square))
  }

  prove halfway.squared_norm(metric) != 0 by {
    norms_scale(metric, square, turn)
    vectors_scale_norms(metric, halfway, a)
  }

  // Both mirrors are versors, and so is their product.
  vectors_are_versors(metric, whole, a)
  vectors_are_versors(metric, whole, halfway)
  versors_multiply(metric, whole, halfway, a)
  versors_divide(metric, whole, square, turn)
}

proof fn norms_scale(metric: Metric, factor: Int, v: Dense) {
  claim v.scaled(factor).squared_norm(metric) == factor * factor * v.squared_norm(metric)

  prove v.scaled(factor).reversed().matches(v.reversed().scaled(factor))

  both_multiples_come_out(metric, factor, v, v.reversed())
}

proof fn vectors_scale_norms(metric: Metric, x: Dense, v: Dense) {
  require v.has_grade(1)

  claim x.times(metric, v).squared_norm(metric) == v.squared_norm(metric) * x.squared_norm(metric)

  vectors_square_to_scalars(metric, v)
  products_reverse(metric, x, v)
  products_associate(metric, x, v, v.times(metric, x.reversed()))
  products_associate(metric, v, v, x.reversed())
  scalars_scale(metric, v.squared_norm(metric), x.reversed())
  multiples_come_out(metric, v.squared_norm(metric), x, x.reversed())
}

// Apart from their lengths, the turn times `a` is `b` times the turn.
proof fn turns_exchange_their_vectors(metric: Metric, a: Dense, b: Dense, lengths: Int) {
  require a.has_grade(1), b.has_grade(1)
  require lengths * lengths == a.squared_norm(metric) * b.squared_norm(metric)

  spec turn = b.times(metric, a).plus(scalar(lengths))

  claim turn.times(metric, a).scaled(lengths)
    == b.times(metric, turn).scaled(a.squared_norm(metric))

  (a_square, b_square) = (a.squared_norm(metric), b.squared_norm(metric))
  (left, right) =
    (b.scaled(a_square).minus(a.scaled(-lengths)), a.scaled(b_square).minus(b.scaled(-lengths)))
  prove left.scaled(lengths).matches(right.scaled(a_square))
  prove turn.matches(b.times(metric, a).minus(scalar(-lengths)))
  prove turn.times(metric, a) == left by {
    vectors_square_to_scalars(metric, a)
    differences_distribute(metric, b.times(metric, a), scalar(-lengths), a)
    products_associate(metric, b, a, a)
    scalars_scale(metric, a_square, b)
    scalars_scale(metric, -lengths, a)
  }

  prove b.times(metric, turn) == right by {
    // Here it's b that meets itself, as a did above.
    vectors_square_to_scalars(metric, b)
    differences_distribute(metric, b.times(metric, a), scalar(-lengths), b)
    products_associate(metric, b, b, a)
    scalars_scale(metric, b_square, a)
    scalars_scale(metric, -lengths, b)
  }
}

proof fn exchanges_arrive(metric: Metric, v: Dense, a: Dense, b: Dense, mine: Int, theirs: Int) {
  require v.is_undone_by_reversal(metric), mine * theirs > 0
  require v.times(metric, a).scaled(mine) == b.times(metric, v).scaled(theirs)

  spec image = b.scaled(v.squared_norm(metric))

  claim v.around(metric, a).points_along(image)

  prove v.around(metric, a).scaled(mine) == image.scaled(theirs) by {
    reverses_undo(metric, v)
    multiples_come_out(metric, mine, v.times(metric, a), v.reversed())
    multiples_come_out(metric, theirs, b.times(metric, v), v.reversed())
    products_associate(metric, b, v, v.reversed())
    scalars_scale(metric, v.squared_norm(metric), b)
  }
}

pub proof fn turns_reduce(
  metric: Metric,
  whole: Blade,
  multiple: Dense,
  v: Dense,
  a: Dense,
  b: Dense,
) {
  require multiple.is_multiple_of(v), multiple.at(0) != 0, v.squared_norm(metric) != 0
  require multiple.squared_norm(metric) == 0 or multiple.is_turn(metric, whole, a, b)

  claim v.is_turn(metric, whole, a, b)

  prove every factor: Factor {
    if v.scaled(factor.value) == multiple { v.is_turn(metric, whole, a, b) }
  } by {
    prove factor.value != 0
    norms_scale(metric, factor.value, v)
    turns_divide(metric, whole, factor.value, v, a, b)
  }
}

proof fn turns_divide(metric: Metric, whole: Blade, factor: Int, v: Dense, a: Dense, b: Dense) {
  require factor != 0, v.scaled(factor).is_turn(metric, whole, a, b)

  claim v.is_turn(metric, whole, a, b)

  (multiple, image) = (v.scaled(factor), b.scaled(v.squared_norm(metric)))
  versors_divide(metric, whole, factor, v)
  prove multiple.around(metric, a) == v.around(metric, a).scaled(factor * factor) by {
    prove multiple.reversed().matches(v.reversed().scaled(factor))
    multiples_come_out(metric, factor, v, a)
    both_multiples_come_out(metric, factor, v.times(metric, a), v.reversed())
  }

  prove b.scaled(multiple.squared_norm(metric)).matches(image.scaled(factor * factor)) by {
    norms_scale(metric, factor, v)
  }

  directions_divide(factor * factor, v.around(metric, a), image)
}
