// What the tests of exponentials, logarithms and blends share.

import multivector { Algebra, Multivector }
import multivector/scalar { Scalar }

pub fn rigid<S: Scalar>() -> Algebra<S> {
  Algebra<S>.new([("x", :one), ("y", :one), ("z", :one), ("w", :zero)])
}

// Adds up terms such as `(3, "x y")`.
pub fn sum<S: Scalar>(space: Algebra<S>, terms: [(S, Str)]) -> Multivector<S> {
  var total = space.zero()
  for (coefficient, axes) in terms {
    total = total.plus(space.term(coefficient, axes.words().list()))
  }

  total
}

// The first terms of the exponential's series, added up just as it's defined.
pub fn series<S: Scalar>(area: Multivector<S>, length: Int) -> Multivector<S> {
  var total = area.algebra.zero(), term = area.algebra.one(), count = S.zero()
  for _ in 0..length {
    total = total.plus(term)
    count = count.plus(S.one())
    term = term.times(area).divided_by(count) else panic("these scalars can always divide")
  }

  total
}
