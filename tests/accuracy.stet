// Measuring how far a float answer is from the one that's expected. This isn't a .tests file, so
// that the scripts in test/ can import it too.

import multivector { Algebra, Multivector }

pub const promised_error = 1e-10
pub const promised_f32_error = 1e-4

pub fn largest(value: Multivector<F64>) -> F64 {
  value.components().map(part => part.coefficient.abs()).max() else 0.0
}

// The worst difference in a term, beside the largest expected term that has no more null axes.
pub fn error(found: Multivector<F64>, expected: Multivector<F64>) -> F64 {
  space = expected.algebra
  sizes = expected.components().map(part => (null_count(space, part.axes), part.coefficient.abs()))
  errors = found.minus(expected).components().map(part => {
    count = null_count(space, part.axes)
    scale = sizes.filter(size => size.0 <= count).map(size => size.1).max() else 0.0
    if part.coefficient.is_finite() { part.coefficient.abs() / scale } else { F64.infinity() }
  })

  errors.max() else 0.0
}

// The error once `found` is scaled to match the largest expected term that has no null axis.
pub fn error_of_multiple(found: Multivector<F64>, expected: Multivector<F64>) -> F64 {
  parts = expected.components().filter(part => null_count(expected.algebra, part.axes) == 0)
  pivot = parts.max_by(part => part.coefficient.abs()) else panic("a motion has such a term")
  error(
    found.scaled(pivot.coefficient / found.coefficient(pivot.axes.map(name => name[..]))),
    expected,
  )
}

pub fn null_count(space: Algebra<F64>, axes: [Text]) -> Int {
  space.axes().count(axis => axis.square == :zero and axes.has(axis.name))
}
