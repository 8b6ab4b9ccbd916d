// Writing values out by hand, in two algebras whose axes are letters.

import multivector { Algebra, Multivector, Square }
import multivector/scalar { Scalar }
import ./samples

pub fn rigid<S: Scalar>() -> Algebra<S> {
  Algebra<S>.new([("x", :one), ("y", :one), ("z", :one), ("w", :zero)])
}

// x, y, z and u square to one, v, p and q to minus one, and w to zero.
pub fn mixed<S: Scalar>() -> Algebra<S> {
  positive = ["x", "y", "z", "u"].map(name => (name, Square.one))
  negative = ["v", "p", "q"].map(name => (name, Square.minus_one))
  Algebra<S>.new(positive + negative + [("w", Square.zero)])
}

// Adds up terms such as `(3, "x y")`.
pub fn sum<S: Scalar>(space: Algebra<S>, terms: [(S, Str)]) -> Multivector<S> {
  var total = space.zero()
  for (coefficient, axes) in terms {
    total = total.plus(space.term(coefficient, axes.words().list()))
  }

  total
}

pub fn floats(terms: [(F64, Str)]) -> Multivector<F64> { sum(mixed<F64>(), terms) }

// Whether a value has these terms, to seven places.
pub fn rounds_to(value: Multivector<F64>, terms: [(F64, Str)]) -> Bool {
  samples.is_close(value, sum(value.algebra, terms), 5e-8)
}
