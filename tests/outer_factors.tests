import big { Integer }
import multivector { Algebra, Multivector }
import random
import multivector/fraction { Fraction }
import multivector/scalar { Scalar }
import ./modular { Mod5 }
import ./samples { Coordinates, Signature, Sum }

test "scalars and zero are blades of no vectors" {
  scale = each(0, -7)
  factors = Algebra<Int>.euclidean(["x"]).scalar(scale).outer_factors() else panic("it's a blade")
  expect factors.scale == scale and factors.vectors.is_empty()
}

test "mixed grades, two planes that share no line and infinities aren't blades" {
  space = samples.with_squares<F64>([:one; 6])
  expect not space.one().plus(space.axis("a")).is_blade()
  expect not space.term(1.0, ["a", "b"]).plus(space.term(1e-6, ["c", "d"])).is_blade()
  expect not space.term(F64.infinity(), ["a"]).is_blade()

  // This one's outer product with itself is zero, which fools the simplest test.
  expect not space.term(1.0, ["a", "b", "c"]).plus(space.term(1.0, ["a", "d", "e"])).is_blade()
}

fn expect_factors<S: Scalar>(blade: Multivector<S>) {
  factors = blade.outer_factors() else panic("a blade has factors")
  expect factors.vectors.all(vector => vector.grades() == [1])
  expect samples.outer_product(blade.algebra, factors.vectors).scaled(factors.scale) == blade
}

fn blade<S: Scalar>(signature: Signature, rows: [Coordinates]) -> Multivector<S> {
  space = samples.algebra<S>(signature)
  samples.outer_product(space, samples.vectors(space, rows))
}

test "every outer product has exact factors" (signature: Signature, rows: List<Coordinates>) {
  expect_factors(blade<Int>(signature, rows))
  expect_factors(blade<Integer>(signature, rows))
  expect_factors(blade<Fraction>(signature, rows))
  expect_factors(blade<Mod5>(signature, rows))
}

test "an integer blade has integer factors though no coefficient divides the others" {
  expect_factors(Algebra<Int>.euclidean(["x", "y", "z"]).vector([6, 10, 15]).dual())
}

test "any factors that are returned rebuild the value" (signature: Signature, sum: Sum) {
  value = samples.value(samples.algebra<Int>(signature), sum)
  for grade in value.grades() {
    if value.grade(grade).is_blade() { expect_factors(value.grade(grade)) }
  }

  area = value.grade(2)
  expect area.is_blade() == area.outer(area).is_zero()
}

test "rounding doesn't hide a blade" (signature: Signature, rows: List<Coordinates>) {
  for scale in [0.1, 1e-200, 1e200] {
    value = blade<F64>(signature, rows).scaled(scale)
    factors = value.outer_factors() else panic("a blade has factors")
    expect samples.is_close(factors.product(value.algebra), value, 1e-9 * scale)
  }
}

test "Ints have room to factor a blade with coefficients in the millions" (seed: u64) {
  var rng = random.new(seed)
  space = samples.with_squares<Int>([:one; 6])
  vectors = List.filled_by(4, _ => space.vector(List.filled_by(6, _ => rng.below(101) - 50)))
  expect_factors(samples.outer_product(space, vectors))
}
