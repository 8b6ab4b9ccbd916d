// What the tests of exponentials, logarithms, blends and turns share.

import multivector { Algebra, Multivector, Square }
import random
import multivector/scalar { Scalar }
import ./samples

pub const promised_error = 1e-10
pub const promised_f32_error = 1e-4

pub fn rigid<S: Scalar>() -> Algebra<S> {
  Algebra<S>.new([("x", :one), ("y", :one), ("z", :one), ("w", :zero)])
}

// x, y, z and u square to one, v, p and q to minus one, and w to zero.
pub fn mixed<S: Scalar>() -> Algebra<S> {
  positive = ["x", "y", "z", "u"].map(name => (name, Square.one))
  negative = ["v", "p", "q"].map(name => (name, Square.minus_one))
  Algebra<S>.new(positive + negative + [("w", Square.zero)])
}

// Adds up terms such as `(3, "x y")`.
pub fn sum<S: Scalar>(space: Algebra<S>, terms: [(S, Str)]) -> Multivector<S> {
  var total = space.zero()
  for (coefficient, axes) in terms {
    total = total.plus(space.term(coefficient, axes.words().list()))
  }

  total
}

// The first terms of the exponential's series, added up just as it's defined.
pub fn series<S: Scalar>(area: Multivector<S>, length: Int) -> Multivector<S> {
  var total = area.algebra.zero(), term = area.algebra.one(), count = S.zero()
  for _ in 0..length {
    total = total.plus(term)
    count = count.plus(S.one())
    term = term.times(area).divided_by(count) else panic("these scalars can always divide")
  }

  total
}

// Reflects a vector by the schoolbook formula.
pub fn reflected(vector: Multivector<F64>, mirror: Multivector<F64>) -> Multivector<F64> {
  vector.minus(mirror.scaled(2.0 * vector.scalar_product(mirror) / mirror.scalar_product(mirror)))
}

pub fn largest(value: Multivector<F64>) -> F64 {
  value.components().map(part => part.coefficient.abs()).max() else 0.0
}

// The worst difference in a term, beside the largest expected term that has no more null axes.
pub fn error(found: Multivector<F64>, expected: Multivector<F64>) -> F64 {
  space = expected.algebra
  sizes = expected.components().map(part => (null_count(space, part.axes), part.coefficient.abs()))
  errors = found.minus(expected).components().map(part => {
    count = null_count(space, part.axes)
    scale = sizes.filter(size => size.0 <= count).map(size => size.1).max() else 0.0
    if part.coefficient.is_finite() { part.coefficient.abs() / scale } else { F64.infinity() }
  })

  errors.max() else 0.0
}

// The error once `found` is scaled to match the largest expected term that has no null axis.
pub fn error_of_multiple(found: Multivector<F64>, expected: Multivector<F64>) -> F64 {
  parts = expected.components().filter(part => null_count(expected.algebra, part.axes) == 0)
  pivot = parts.max_by(part => part.coefficient.abs()) else panic("a motion has such a term")
  error(
    found.scaled(pivot.coefficient / found.coefficient(pivot.axes.map(name => name[..]))),
    expected,
  )
}

fn null_count(space: Algebra<F64>, axes: [Text]) -> Int {
  space.axes().count(axis => axis.square == :zero and axes.has(axis.name))
}

// Whether a value has these terms, to seven places.
pub fn rounds_to(value: Multivector<F64>, terms: [(F64, Str)]) -> Bool {
  samples.is_close(value, sum(value.algebra, terms), 5e-8)
}

pub fn to_f32(value: Multivector<F64>) -> Multivector<F32> { converted(value, n => F32(n)) }

// These two serve a test that's written once for both sizes of float.
pub fn to_f64<S: Scalar>(value: Multivector<S>) -> Multivector<F64> {
  converted(value, n => S.float_to_f64(n))
}

pub fn rounded<S: Scalar>(value: Multivector<F64>) -> Multivector<S> {
  converted(value, n => S.float_from_f64(n))
}

pub fn converted<S: Scalar, T: Scalar>(
  value: Multivector<S>,
  convert: fn(S) -> T,
) -> Multivector<T> {
  space = Algebra<T>.new(value.algebra.axes().map(axis => (axis.name[..], axis.square)))
  var total = space.zero()
  for part in value.components() {
    total = total.plus(space.term(convert(part.coefficient), part.axes.map(name => name[..])))
  }

  total
}

// Two to six axes that all square alike, but for at most one.
pub fn draw_usual_space(edit rng: random.Rng) -> Algebra<F64> {
  var squares = List.filled(min(2 + rng.below(7), 6), Square.all[rng.below(2)])
  squares[rng.below(squares.size)] = Square.all[rng.below(3)]
  samples.with_squares<F64>(squares)
}

// A motion whose exponential and logarithm are known, since it's made of separate planes.
pub data Known { area: Multivector<F64>, rotation: Multivector<F64> }

// Pairs the axes off. Each pair turns by a drawn half angle, boosts, or translates by up to
// `length`. A few mirrors then tilt and shift the planes.
pub fn draw_known(
  space: Algebra<F64>,
  length: F64,
  edit rng: random.Rng,
  draw_angle: fn(edit random.Rng) -> F64,
) -> Known {
  var names = space.axes().map(axis => axis.name[..]), area = space.zero(), rotation = space.one()
  rng.shuffle(edit names)
  for pair in names.chunks(2) {
    if pair.size < 2 { continue }
    plane = space.term(1.0, pair)
    (square, share) = (plane.scalar_product(plane), rng.float() * 2.0 - 1.0)
    (amount, cosine, sine) = if square < 0.0 {
      angle = draw_angle(edit rng).copysign(share)
      (angle, angle.cos(), angle.sin())
    } else if square > 0.0 {
      (3.0 * share, (3.0 * share).cosh(), (3.0 * share).sinh())
    } else {
      (length * share, 1.0, length * share)
    }

    area = area.plus(plane.scaled(amount))
    rotation = rotation.times(space.scalar(cosine).plus(plane.scaled(sine)))
  }

  for _ in 0..rng.below(4) {
    mirror = draw_mirror(space, length, edit rng)
    (area, rotation) = (mirror.apply(area), mirror.apply(rotation))
  }

  Known { area, rotation }
}

// A vector that's far from null, and up to `length` long on a null axis.
pub fn draw_mirror(space: Algebra<F64>, length: F64, edit rng: random.Rng) -> Multivector<F64> {
  loop {
    mirror = space.vector(space.axes().map(axis => {
      (rng.float() * 2.0 - 1.0) * if axis.square == :zero { length } else { 1.0 }
    }))

    if mirror.scalar_product(mirror).abs() > 0.7 { return mirror }
  }
}
