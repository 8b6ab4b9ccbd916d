// The turn between floats. Each vector is an exact multiple of one of big integers, so only the
// answer is rounded, however long the vectors are and however near to parallel.

part of multivector

const mantissa_bits = 53

// With this many zeros on each vector, rounding a square root to a whole number costs nothing.
const spare_bits = 32

fn float_turn<S: Scalar>(from: Multivector<S>, to: Multivector<S>) -> Versor<S>
    fails TurnError | MotionError | VersorError | S.Failure {
  // In these three cases, the exact answer would be a large motion made of the caller's rounding.
  (from_body, to_body) = (from.body(), to.body())
  if from.points_along(to.negated()) { fail :opposite }
  if from_body.is_nearly_null() and to_body.is_nearly_null() and from.points_along(to) {
    return Versor.from_reduced(from.algebra.one())
  }

  if from_body.points_along(to_body.negated()) { fail :no_turn }

  (whole_from, whole_to) = (from.without_exponents(), to.without_exponents())
  turn = from.algebra.rounded_versor(whole_turn(whole_from, whole_to).0)
  if turn.leaves_only_rounding(whole_from, whole_to) { fail :not_invertible }
  turn
}

// A boost magnifies rounding by its strength. If it also shrinks the coordinates of `from`, that
// rounding may be all that's left of them, and could point any way.
fn Versor.leaves_only_rounding(self, from: Multivector<Integer>, to: Multivector<Integer>) -> Bool
    fails S.Failure {
  growth = (relative_square(from) / relative_square(to)).sqrt()
  S.one().plus(S.float_from_f64(growth / (2.0 * @total_strength()))) == S.one()
}

// A vector's square, over that of its largest coordinate on an axis that isn't null.
fn relative_square(vector: Multivector<Integer>) -> F64 {
  size = vector.largest_up_to(0)
  vector.scalar_product(vector).divide_to_float(size.times(size)) else panic("it isn't null")
}

// Scales `whole` so that its largest coefficient with no null axis is one. The norm is taken before
// rounding, since adding up thousands of rounded terms could give too strong a boost one that
// passes.
fn Algebra.rounded_versor(self, whole: Multivector<Integer>) -> Versor<S>
    fails MotionError | VersorError | S.Failure {
  size = whole.largest_up_to(0)
  squared_norm = rounded_quotient<S>(whole.scalar_product(whole.reversed()), size.times(size))
  check_norm(squared_norm, S.one())
  value = @converted(whole, amount => rounded_quotient<S>(amount, size))
  Versor { value, reverse: value.reversed(), squared_norm }
}

fn rounded_quotient<S: Scalar>(dividend: Integer, divisor: Integer) -> S fails MotionError {
  quotient = S.float_from_f64(dividend.divide_to_float(divisor) else fail :not_finite)
  if not S.float_to_f64(quotient).is_finite() { fail :not_finite }
  quotient
}

// Returns a positive multiple of this value.
fn Multivector.without_exponents(self) -> Multivector<Integer> {
  exponents = @terms.map(term => S.float_to_f64(term.coefficient).frexp().1)
  least = exponents.min() else panic("a direction isn't zero")
  Algebra<Integer>.like(@algebra).converted(self, amount => {
    (fraction, exponent) = S.float_to_f64(amount).frexp()
    mantissa = Integer.from_float(fraction.ldexp(mantissa_bits)) else panic("a direction is finite")
    mantissa.shl(exponent - least + spare_bits)
  })
}

// Whether two directions are the same to within the promised error.
fn Multivector.points_along(self, other: Multivector<S>) -> Bool fails S.Failure {
  mine = @with_largest_of_one() else return false
  theirs = other.with_largest_of_one() else return false
  mine.minus(theirs).scaled(S.float_from_f64(coordinate_margin)).is_negligible_beside(mine)
}

// Unlike `reduced`, this keeps the signs.
fn Multivector.with_largest_of_one(self) -> Multivector<S>? fails S.Failure {
  largest = @largest()
  @divided_by(largest.negated_if(S.is_known_negative(largest)))
}

// Whether a vector's square is within the last few bits of the numbers that add up to it.
fn Multivector.is_nearly_null(self) -> Bool fails S.Failure {
  unit = @reduced()
  squares = unit.terms.sum(term => S.float_to_f64(term.coefficient).powi(2))
  is_noise(unit.scalar_product(unit), S.float_from_f64(squares))
}
