// Plain values that tests can generate, and the algebras and multivectors that they stand for.

import multivector { Algebra, Multivector, Square }
import random
import multivector/scalar { Scalar }

// Small coefficients often cancel, which is where the special cases are.
pub type Small = Int where -3 <= it <= 3

// Generated numbers lean toward zero, so counting down makes the larger algebras the common ones.
pub type Unused = Int where 0 <= it <= 6

pub data Signature { squares: [Square; 6], unused: Unused }
pub data Sum { terms: List<(u8, Small)> }
pub type Coordinates = [Small; 6]

pub const names: [Str; 6] = ["a", "b", "c", "d", "e", "f"]

pub fn with_squares<S: Scalar>(squares: [Square]) -> Algebra<S> {
  Algebra<S>.new(List.filled_by(squares.size, index => (names[index], squares[index])))
}

pub fn algebra<S: Scalar>(signature: Signature) -> Algebra<S> {
  with_squares<S>(signature.squares[signature.unused..])
}

pub fn number<S: Scalar>(n: Small) -> S {
  var total = S.zero()
  for _ in 0..n.abs() { total = total.plus(S.one()) }
  if n < 0 { total.negated() } else { total }
}

pub fn value<S: Scalar>(space: Algebra<S>, sum: Sum) -> Multivector<S> {
  var total = space.zero()
  for (bits, coefficient) in sum.terms {
    var axes = List<Str>()
    for index in 0..space.dimension() {
      if (bits >> index) & 1 == 1 { axes.push(names[index]) }
    }

    total = total.plus(space.term(number<S>(coefficient), axes))
  }

  total
}

pub fn vector<S: Scalar>(space: Algebra<S>, coordinates: Coordinates) -> Multivector<S> {
  space.vector(coordinates[..space.dimension()].map(n => number<S>(n)))
}

pub fn vectors<S: Scalar>(space: Algebra<S>, rows: [Coordinates]) -> List<Multivector<S>> {
  rows.first_items(6).map(row => vector(space, row))
}

pub fn draw_vector(space: Algebra<F64>, edit rng: random.Rng) -> Multivector<F64> {
  space.vector(List.filled_by(space.dimension(), _ => rng.float() - 0.5))
}

pub fn outer_product<S: Scalar>(space: Algebra<S>, factors: [Multivector<S>]) -> Multivector<S> {
  var product = space.one()
  for factor in factors { product = product.outer(factor) }
  product
}

pub fn geometric_product<S: Scalar>(
  space: Algebra<S>,
  factors: [Multivector<S>],
) -> Multivector<S> {
  var product = space.one()
  for factor in factors { product = product.times(factor) }
  product
}

pub fn is_close(a: Multivector<F64>, b: Multivector<F64>, tolerance: F64) -> Bool {
  a.minus(b).components().all(component => component.coefficient.abs() <= tolerance)
}
