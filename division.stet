// Dividing by a scalar, and judging a value's size. With these, one algorithm can serve integers,
// fractions and floats.

part of multivector

// Returns none if the divisor is zero, or if any coefficient would leave a remainder.
pub fn Multivector.divided_by(self, divisor: S) -> Multivector<S>? fails S.Failure {
  if divisor == S.zero() { return none }
  var is_exact = true
  quotients = @map(term => {
    (quotient, remainder) = term.coefficient.divided_by(divisor)
    if remainder != S.zero() { is_exact = false }
    quotient
  })

  if is_exact { quotients } else { none }
}

fn Multivector.largest_term(self) -> Term<S> {
  var largest = @terms.first() else return Term { blade: 0, coefficient: S.zero() }
  for term in @terms {
    if term.coefficient.is_larger(largest.coefficient) { largest = term }
  }

  largest
}

fn Multivector.largest(self) -> S { @largest_term().coefficient }

// A greatest common divisor of the coefficients. If the scalars can always divide, any coefficient
// is one, and this is the largest.
fn Multivector.common_factor(self) -> S fails S.Failure {
  var common = @largest()
  for term in @terms {
    var remainder = term.coefficient.divided_by(common).1
    while remainder != S.zero() {
      (common, remainder) = (remainder, common.divided_by(remainder).1)
    }
  }

  common
}

// Divides out the common factor, which keeps integers small and floats near one.
fn Multivector.reduced(self) -> Multivector<S> fails S.Failure {
  common = @common_factor()
  @map(term => term.coefficient.divided_by(common).0)
}

// With exact scalars, this means that the value is zero.
fn Multivector.is_negligible(self, scale: S) -> Bool {
  @terms.all(term => term.coefficient.is_negligible(scale))
}

// Zero times an infinity or a NaN isn't zero.
fn Multivector.is_finite(self) -> Bool fails S.Failure {
  @terms.all(term => term.coefficient.times(S.zero()) == S.zero())
}
