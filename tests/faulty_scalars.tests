// The searches for inverses and factors seldom propose a wrong answer, so the checks that come
// after them would go untried. These scalars divide wrongly, which misleads the searches and not
// the checks.

import multivector/fraction { Fraction }
import multivector/scalar { Scalar }
import ./samples { Coordinates, Signature }

data Faulty { value: Fraction }

Faulty is Scalar {
  is_exact = true

  fn zero() -> Faulty { Faulty { value: Fraction(0) } }
  fn one() -> Faulty { Faulty { value: Fraction(1) } }
  fn plus(self, other: Faulty) -> Faulty { Faulty { value: @value.plus(other.value) } }
  fn minus(self, other: Faulty) -> Faulty { Faulty { value: @value.minus(other.value) } }
  fn times(self, other: Faulty) -> Faulty { Faulty { value: @value.times(other.value) } }

  // Every quotient is twice what it should be.
  fn divided_by(self, divisor: Faulty) -> (Faulty, Faulty) {
    quotient = @value.divided_by(divisor.value).0
    (Faulty { value: quotient.plus(quotient) }, Faulty.zero())
  }
}

test "a wrong inverse or wrong factors are never returned" (
  signature: Signature,
  row: Coordinates,
) {
  vector = samples.vector(samples.algebra<Faulty>(signature), row)
  if vector.is_zero() { return }
  expect vector.inverse() is none
  expect vector.outer_factors() is none and vector.geometric_factors() is none
}
