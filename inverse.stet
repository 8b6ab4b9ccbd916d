// Inverses. Two searches propose one, and multiplying it back decides.

part of multivector

// Returns the value that multiplies with this one to give one, or none if there's no such value
// with coefficients of type S. With floats, a value within rounding error of having none has none.
pub fn Multivector.inverse(self) -> Multivector<S>? fails S.Failure {
  claim if succeeds and S.is_exact and result is some(inverse) { @times(inverse) == @algebra.one() }
  claim if succeeds and S.is_exact and not S.is_integer and result is some(inverse) {
    inverse.times(self) == @algebra.one()
  }

  claim if succeeds and S.is_exact and S.is_integer and result is some(inverse) {
    @exact().times(@metric(), inverse.exact()).matches(dense.scalar(1))
      and inverse.exact().times(@metric(), @exact()).matches(dense.scalar(1))
  } by {
    if result is some(found) {
      dense.inverses_have_two_sides(@metric(), @exact(), found.exact(), 1)
    }
  }

  if not @is_finite() { return none }
  candidate = try (@quick_inverse() else @inverse_by_elimination())
  if @undoes(candidate) { candidate } else { none }
}

// An inverse from one side is one from the other too. That's proved for integers, and other exact
// scalars test it. With floats, that test would refuse good answers, since the other product
// magnifies their rounding error.
fn Multivector.undoes(self, other: Multivector<S>) -> Bool fails S.Failure {
  if S.is_exact {
    one = @algebra.one()
    return @times(other) == one and (S.is_integer or other.times(self) == one)
  }

  @error_of(other).is_negligible_in_product(self, other)
    and not is_negligible_in_scalar_product(S.one(), self, other)
}

// A value near the largest float would overflow in its product, though its inverse may fit.
fn Multivector.quick_inverse(self) -> Multivector<S>? fails S.Failure {
  size = @largest_up_to(0)
  if not S.is_float or S.float_to_f64(size.times(size)).is_finite() {
    return @inverse_by_reversal()
  }

  smaller = try @divided_by(size)
  (try smaller.inverse_by_reversal()).divided_by(size)
}

// This serves a value such as a vector that gives a scalar when multiplied by its reverse.
fn Multivector.inverse_by_reversal(self) -> Multivector<S>? fails S.Failure {
  cofactor = @reduced().reversed()
  product = @times_without_noise(cofactor)
  if product.without_scalar().is_zero() { return cofactor.divided_by(product.scalar_part()) }

  // A rotation with specks comes close, and elimination could take a pass for each of its terms.
  if not (@has_many_floats() and product.is_nearly_a_scalar()) { return none }
  polished = @polish_inverse(try cofactor.divided_by(product.scalar_part()))
  if @undoes(polished) { polished } else { none }
}

// Whether the other terms of a value of floats add up to so little that each step of
// `polish_inverse` more than halves them.
fn Multivector.is_nearly_a_scalar(self) -> Bool {
  rest = @without_scalar().terms.sum(term => S.float_to_f64(term.coefficient).abs())
  rest <= S.float_to_f64(@scalar_part()).abs() / 16.0
}

// Terms with a null axis have no say in whether there's an inverse, so this inverts the rest, and
// brings them back by Newton's method. Each step squares the error, which doubles the number of
// null axes in its terms until none can be left.
fn Multivector.inverse_by_elimination(self) -> Multivector<S>? fails S.Failure {
  body = @body()
  if body.has_many_floats() and body.reduced().cancels_its_reverse() { return none }
  multiple = try body.reduced().find_scalar_multiple()
  unscaled = try multiple.cofactor.divided_by(multiple.product.scalar_part())
  var inverse = body.polish_inverse(try unscaled.divided_by(body.common_factor()))
  for _ in 0..basis.grade(@algebra.metric.null).bit_width() {
    inverse = inverse.plus(inverse.times_without_noise(@error_of(inverse)))
  }

  // Those steps magnify rounding again.
  if S.is_exact or body.terms.size == @terms.size { inverse } else { @polish_inverse(inverse) }
}

// Whether only rounding is left of this value times its reverse, as with a boost that's past the
// limit. Elimination would work on that rounding for minutes.
fn Multivector.cancels_its_reverse(self) -> Bool fails S.Failure {
  reverse = @reversed()
  @times_precisely(reverse).is_negligible_in_product(self, reverse)
}

// Restores the digits that floats lose in elimination, by Newton's method while it halves the
// error.
fn Multivector.polish_inverse(self, take guess: Multivector<S>) -> Multivector<S> fails S.Failure {
  var best = guess, error = @error_of(best)
  loop {
    next = best.plus(best.times_without_noise(error))
    next_error = @error_of(next)
    if not error.largest().is_larger(next_error.plus(next_error).largest()) { return best }
    (best, error) = (next, next_error)
  }
}

fn Multivector.error_of(self, inverse: Multivector<S>) -> Multivector<S> fails S.Failure {
  @algebra.one().minus(@times_without_noise(inverse))
}

// The value that's being inverted, times `cofactor`, is `product`.
data Multiple<S: Scalar> { cofactor: Multivector<S>, product: Multivector<S> }

// Multiplies this value by polynomials in itself, of rising degree, and cancels blades between the
// products until only a scalar is left. If nothing is left, the value divides zero, and this
// returns none. Each pass cancels a new blade, and with n axes, exact scalars need about 2^(n/2) at
// most.
fn Multivector.find_scalar_multiple(self) -> Multiple<S>? fails S.Failure {
  var earlier = List<(Blade, Multiple<S>)>(), cofactor = @algebra.one()
  loop {
    var multiple = Multiple { cofactor, product: @times(cofactor) }
    for (pivot, other) in earlier { multiple = try multiple.cancel(pivot, other) }
    if not multiple.product.is_finite() { return none }
    if multiple.product.is_negligible(multiple.cofactor.largest()) { return none }

    rest = multiple.product.without_scalar()
    if rest.is_negligible(multiple.product.scalar_part()) { return multiple }
    earlier.push((rest.largest_term().blade, multiple))
    cofactor = rest.reduced()
  }
}

// Combines two multiples into one whose product lacks the blade `pivot`, without making fractions.
// Returns none if they cancel altogether.
fn Multiple.cancel(take self, pivot: Blade, other: Multiple<S>) -> Multiple<S>? fails S.Failure {
  (mine, theirs) = (@product.at(pivot), other.product.at(pivot))
  if mine == S.zero() { return self }
  cofactor = @cofactor.scaled(theirs).minus(other.cofactor.scaled(mine))
  product = @product.scaled(theirs).minus(other.product.scaled(mine))
  common = cofactor.common_factor()
  Multiple { cofactor: try cofactor.divided_by(common), product: try product.divided_by(common) }
}
