import big { Integer }
import multivector { Algebra, GeometricFactors, Multivector, NotWhole, Square }
import random
import multivector/fraction { Fraction }
import multivector/scalar { Scalar }
import ./modular { Mod5 }
import ./samples { Coordinates, Signature, Sum }

// Returns how many vectors there were.
fn expect_factors<S: Scalar>(value: Multivector<S>) -> ignorable Int {
  factors = value.geometric_factors() else panic("a product has factors")
  expect factors.vectors.all(vector => vector.grades() == [1]) and factors.divisor != S.zero()
  product = samples.geometric_product(value.algebra, factors.vectors)
  expect product.scaled(factors.scale) == value.scaled(factors.divisor)
  factors.vectors.size
}

fn product<S: Scalar>(signature: Signature, rows: [Coordinates]) -> Multivector<S> {
  space = samples.algebra<S>(signature)
  samples.geometric_product(space, samples.vectors(space, rows))
}

test "a rotation in space is two mirrors, and a scalar is none" {
  space = Algebra<Int>.euclidean(["x", "y", "z"])
  expect expect_factors(space.scalar(4).plus(space.vector([1, 2, 3]).dual())) == 2
  expect expect_factors(space.scalar(each(0, -3))) == 0
}

test "every geometric product has exact factors" (signature: Signature, rows: List<Coordinates>) {
  expect_factors(product<Integer>(signature, rows))
  expect_factors(product<Fraction>(signature, rows))
  expect_factors(product<Mod5>(signature, rows))
}

test "any factors that are returned rebuild the value" (signature: Signature, sum: Sum) {
  value = samples.value(samples.algebra<Integer>(signature), sum)
  for part in [value, value.even_part(), value.odd_part()] {
    if part.is_product_of_vectors() { expect_factors(part) }
  }
}

test "a rotation in a plane of null vectors needs four mirrors" {
  split = samples.with_squares<Int>([:one, :one, :minus_one, :minus_one])
  null_plane = split.vector([1, 0, 1, 0]).outer(split.vector([0, 1, 0, 1]))
  expect expect_factors(split.one().plus(null_plane)) == 4 and expect_factors(null_plane) == 2

  flat = samples.with_squares<Int>([:zero, :zero, :one])
  expect expect_factors(flat.one().plus(flat.term(1, ["a", "b"]))) == 4
}

test "factors that were changed aren't rounded when they're multiplied back" {
  plane = Algebra<Int>.euclidean(["x", "y"])
  factors = GeometricFactors { scale: 1, divisor: each(2, 0), vectors: [plane.vector([2, 3])] }
  expect factors.product(plane) fails NotWhole {}
}

test "values that aren't products" {
  space = samples.with_squares<Int>([:one; 6])
  expect not space.one().plus(each(space.axis("a"), space.pseudoscalar())).is_product_of_vectors()

  // With no axis to be a mirror, the only products are blades.
  flat = samples.with_squares<Int>([:zero; 2])
  expect not flat.one().plus(flat.pseudoscalar()).is_product_of_vectors()
}

test "rounding doesn't hide a product" (signature: Signature, rows: List<Coordinates>) {
  for scale in [0.1, 1e-200, 1e200] {
    value = product<F64>(signature, rows).scaled(scale)
    factors = value.geometric_factors() else panic("a product has factors")
    expect samples.is_close(factors.product(value.algebra), value, 1e-7 * scale)
  }
}

test "small turns in several planes are a product, though the highest part is tiny" {
  space = samples.with_squares<F64>([:one, :one, :one, :one, :one, each(Square.all)])
  angle = F64(10.0).powi(-each(1..16))
  turns =
    [["a", "b"], ["c", "d"], ["e", "f"]].map(axes => space.one().plus(space.term(angle, axes)))
  value = samples.geometric_product(space, turns)
  factors = value.geometric_factors() else panic("a product has factors")
  expect samples.is_close(factors.product(space), value, 1e-10)
}

test "a product of axes is factored into those axes" {
  factors = samples.with_squares<Int>([:one; 6]).pseudoscalar().geometric_factors()
  expect factors is some(found) and "{found.vectors}" == "[f, e, d, c, b, a]"
}

test "a product has factors however long its coordinate on a null axis is" {
  space = samples.with_squares<F64>([:zero, :minus_one, :minus_one, :one, :one, :one])
  length = F64(10.0).powi(each(0..=15))
  value = samples.geometric_product(space, [
    space.vector([0.0, 1.0, 0.0, 0.0, 1.0, 0.0]),
    space.vector([0.0, 0.0, 1.0, 0.0, 0.0, 1.0]),
    space.vector([length, 1.0, 0.0, 0.0, 0.0, 0.0]),
    space.axis("d"),
    space.vector([0.0, 0.0, 0.0, 1.0, 1.0, 2.0]),
  ])
  factors = value.geometric_factors() else panic("a product has factors")
  expect samples.is_close(factors.product(space), value, 2e-10 * length)
}

test "a null product has factors when its first vector is long on two null axes" {
  space = samples.with_squares<F64>([:one, :minus_one, :zero, :one, :zero])
  length = F64(2.0).powi(each(0..50))
  value = samples.geometric_product(space, [
    space.vector([1.0, 0.0, -3.0 * length, 1.0, length]),
    space.vector([2.0, 1.0, 0.0, -1.0, 0.0]),
    space.vector([-2.0, 2.0, 0.0, 0.0, 0.0]),
  ])
  factors = value.geometric_factors() else panic("a product has factors")
  expect samples.is_close(factors.product(space), value, 18e-10 * length)
}

test "small turns in two planes of null axes are a product" {
  space = samples.with_squares<F64>([:zero, :zero, :zero, :zero, :one])
  turns = [["a", "b"], ["c", "d"]].map(axes => space.one().plus(space.term(1e-6, axes)))
  expect samples.geometric_product(space, turns).is_product_of_vectors()
}

test "turns of any size are a product, however many axes are null" (seed: u64) {
  var rng = random.new(seed)
  var squares = List.filled(6, Square.zero)
  for _ in 0..=rng.below(4) { squares[rng.below(6)] = Square.all[rng.below(2)] }
  space = samples.with_squares<F64>(squares)
  var value = if rng.below(2) == 0 { space.one() } else { samples.draw_vector(space, edit rng) }
  for _ in 0..=rng.below(3) {
    plane = samples.draw_vector(space, edit rng).outer(samples.draw_vector(space, edit rng))
    value = value.times(space.one().plus(plane.scaled(F64(10.0).powi(-rng.below(14)))))
  }

  factors = value.geometric_factors() else panic("a product has factors")
  expect samples.is_close(
    samples.geometric_product(space, factors.vectors).scaled(factors.scale),
    value,
    2e-10,
  )
}
