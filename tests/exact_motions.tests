import big { Integer }
import multivector { Algebra, Multivector, NotWhole, Square, Versor }
import random
import multivector/fraction { Fraction }
import multivector/scalar { Overflow, Scalar }
import ./modular { Mod5 }
import ./motions
import ./notation { rigid, sum }
import ./samples { Coordinates, Signature }
import ./wide_samples

// A few terms of size one or two, in four to six axes. About half of these have a series that ends.
fn draw_area<S: Scalar>(seed: u64) -> Multivector<S> {
  var rng = random.new(seed)
  space = samples.with_squares<S>(List.filled_by(4 + rng.below(3), _ => Square.all[rng.below(3)]))
  var area = space.zero()
  for _ in 0..rng.below(7) {
    axes = wide_samples.places(space.dimension(), 2, edit rng).map(at => samples.names[at])
    area = area.plus(space.term(samples.number<S>([-1, 1, 1, 2][rng.below(4)]), axes))
  }

  area
}

// Its series ends with its cube, whose term has thirds.
fn area_with_a_cube<S: Scalar>() -> Multivector<S> {
  space = samples.with_squares<S>([:one, :minus_one, :one, :minus_one, :one])
  sum(space, ["a c", "d a", "b c", "d b", "c e", "d e"].map(axes => (S.one(), axes)))
}

test "an exponential is exact if its series ends" {
  space = rigid<Int>()
  expect space.zero().exponential() == space.one()
  expect "{space.term(3, ["x", "w"]).exponential()}" == "1 + 3 x^w"
  spacetime = Algebra<Int>.new([("x", :one), ("y", :one), ("v", :minus_one)])
  expect "{sum(spacetime, [(1, "x y"), (1, "x v")]).exponential()}" == "1 + x^y + x^v"
  null = samples.with_squares<Int>([:zero; 4])
  expect "{sum(null, [(1, "a b"), (1, "c d")]).exponential()}" == "1 + a^b + c^d + a^b^c^d"
}

test "an exponential that can't be exact says why" {
  expect rigid<Fraction>().term(Fraction(1), ["x", "y"]).exponential() fails :not_exact
  expect rigid<Int>().axis("w").exponential() fails :not_grade_two
  expect rigid<Int>().one().exponential() fails :not_grade_two
  expect area_with_a_cube<Int>().exponential() fails NotWhole {}
  expect area_with_a_cube<Fraction>().exponential()
    == motions.series(area_with_a_cube<Fraction>(), 4)
  null = samples.with_squares<Int>([:zero; 4])
  expect sum(null, [(1 << 32, "a b"), (1 << 32, "c d")]).exponential() fails Overflow {}
}

test "a turn in 32 planes is refused before its powers grow" {
  space = wide_samples.algebra<Int>([:one; 64])
  var area = space.zero()
  for at in 0..64 by 2 {
    area = area.plus(space.term(1000, wide_samples.names_at([at, at + 1])))
  }

  expect area.exponential() fails :not_exact
}

test "an exact exponential is its series, and a rotation" (seed: u64) {
  area = draw_area<Fraction>(seed)
  expected = motions.series(area, 9)
  if expected != motions.series(area, 10) {
    expect area.exponential() fails :not_exact
    expect draw_area<Int>(seed).exponential() fails :not_exact
    return
  }

  expect area.exponential() == expected
  expect not Versor.new(expected).is_reflection()
  expect expected.inverse() == area.negated().exponential()
}

test "a user's scalars get the exponentials that end" (seed: u64) {
  area = draw_area<Mod5>(seed)
  if samples.geometric_product(area.algebra, List.filled(5, area)).is_zero() {
    expect area.exponential().times(area.negated().exponential()) == area.algebra.one()
  } else {
    expect area.exponential() fails :not_exact
  }
}

test "a logarithm is exact if its rotation is a multiple of a series that ends" {
  expect "{sum(rigid<Fraction>(), [(Fraction(2), ""), (Fraction(1), "x w")]).logarithm()}"
    == "1/2 x^w"
  expect rigid<Int>().scalar(-5).logarithm().is_zero()
  null = samples.with_squares<Int>([:zero; 4])
  expect "{sum(null, [(1, ""), (1, "a b"), (1, "c d"), (1, "a b c d")]).logarithm()}" == "a^b + c^d"
}

// 6 + 6 B + 3 B B + B B B, for an area B whose series ends with its cube.
fn six_times_exponential(area: Multivector<Int>) -> Multivector<Int> {
  square = area.times(area)
  area.algebra.one().plus(area).scaled(6).plus(square.scaled(3)).plus(square.times(area))
}

test "a whole logarithm is found, though its exponential isn't whole" {
  area = area_with_a_cube<Int>()
  expect six_times_exponential(area).logarithm() == area
}

test "a blend of integers doesn't need a whole exponential" {
  area = area_with_a_cube<Int>()
  expect area.scaled(2).exponential() fails NotWhole {}

  blend = Versor.new(area.algebra.one()).blend(Versor.new(six_times_exponential(area)), 2).value
  expect not blend.is_zero()
  expect blend.scaled(6) == six_times_exponential(area.scaled(2)).scaled(blend.scalar_part())
}

test "an exact logarithm that's refused says why" {
  space = rigid<Int>()
  expect sum(rigid<Fraction>(), [(Fraction(1), ""), (Fraction(-1), "x y")])
    .logarithm() fails :not_exact
  expect space.term(1, ["x", "y"]).logarithm() fails :not_exact
  expect sum(space, [(2, ""), (1, "x w")]).logarithm() fails NotWhole {}
  expect space.axis("x").logarithm() fails :reflection
  expect sum(space, [(1, ""), (1, "x")]).logarithm() fails :not_a_versor
  expect space.term(1, ["x", "w"]).logarithm() fails :not_invertible

  boost: List<Square> = [:one, :minus_one]
  expect samples.with_squares<Int>(boost).pseudoscalar().logarithm() fails :no_logarithm
  expect samples.with_squares<Integer>(boost).pseudoscalar().logarithm() fails :no_logarithm
  expect samples.with_squares<Fraction>(boost).pseudoscalar().logarithm() fails :no_logarithm

  // This can be applied, and moves nothing, but it's no multiple of one.
  null = samples.with_squares<Int>([:zero; 6])
  expect null.one().plus(null.pseudoscalar()).logarithm() fails :no_logarithm
}

test "the logarithm of any multiple of an exact exponential gives it back" (seed: u64) {
  area = draw_area<Fraction>(seed)
  rotation = area.exponential() catch :not_exact { return }
  expect rotation.scaled(Fraction(each(1, -7), 3)).logarithm() == area
}

test "a user's scalars get the logarithms of their exponentials" (seed: u64) {
  area = draw_area<Mod5>(seed)
  rotation = area.exponential() catch :not_exact { return }
  expect rotation.scaled(Mod5 { residue: 2 }).logarithm() == area
}

test "an exact logarithm of any product leads back to it" (
  signature: Signature,
  rows: List<Coordinates>,
) {
  space = samples.algebra<Fraction>(signature)
  product = samples.geometric_product(space, samples.vectors(space, rows))
  area = product.logarithm() catch _ { return }
  expect area.exponential().scaled(product.scalar_part()) == product
}
