// Giving a value another scalar type, through the public calls.

import multivector { Algebra, Multivector }
import multivector/scalar { Scalar }

pub fn to_f32(value: Multivector<F64>) -> Multivector<F32> { converted(value, n => F32(n)) }

// These two serve a test that's written once for both sizes of float.
pub fn to_f64<S: Scalar>(value: Multivector<S>) -> Multivector<F64> {
  converted(value, n => S.float_to_f64(n))
}

pub fn rounded<S: Scalar>(value: Multivector<F64>) -> Multivector<S> {
  converted(value, n => S.float_from_f64(n))
}

pub fn converted<S: Scalar, T: Scalar>(
  value: Multivector<S>,
  convert: fn(S) -> T,
) -> Multivector<T> {
  space = Algebra<T>.new(value.algebra.axes().map(axis => (axis.name[..], axis.square)))
  var total = space.zero()
  for part in value.components() {
    total = total.plus(space.term(convert(part.coefficient), part.axes.map(name => name[..])))
  }

  total
}
