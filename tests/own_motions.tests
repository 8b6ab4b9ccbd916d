// Exponentials, logarithms and blends with a user's own scalars that round.

import multivector { Multivector, Versor }
import random
import ./accuracy { error, error_of_multiple, promised_error }
import ./conversions { converted }
import ./motions
import ./notation { floats, sum }
import ./rounded_scalar { Rounded }
import ./samples

fn own(value: Multivector<F64>) -> Multivector<Rounded> {
  converted(value, number => Rounded { value: number })
}

fn plain(value: Multivector<Rounded>) -> Multivector<F64> {
  converted(value, number => number.value)
}

fn halfway(first: Multivector<F64>, second: Multivector<F64>) -> Multivector<F64> {
  plain(Versor.new(own(first)).blend(Versor.new(own(second)), Rounded { value: 0.5 }).value)
}

test "a conformal translation has an exponential, a logarithm and a blend" {
  area = floats([(0.3, "x"), (0.1, "y")]).outer(floats([(1.0, "u"), (1.0, "v")]))
  one = area.algebra.one()
  expect plain(own(area).exponential()) == one.plus(area)
  expect error(plain(own(one.plus(area)).logarithm()), area) <= promised_error
  expect error_of_multiple(halfway(one, one.plus(area)), one.plus(area.scaled(0.5)))
    <= promised_error
}

test "a rotation blends with itself" {
  rotation = floats([(1.0, ""), (0.1, "x y"), (0.1, "x z"), (0.1, "y z")])
  expect error_of_multiple(halfway(rotation, rotation), rotation) <= promised_error
}

test "a turn by an angle isn't exact, however small it is" {
  area = floats([(each(0.5, 1e-6, 1e-20), "x y")])
  one = area.algebra.one()
  expect own(area).exponential() fails :not_exact
  expect own(one.plus(area)).logarithm() fails :not_exact
  expect halfway(one, one.plus(area)) fails :not_exact
}

test "a translation doesn't hide a small turn" {
  area = floats([(0.3, "x u"), (0.3, "x v"), (1e-6, each("x y", "y z"))])
  expect own(area).exponential() fails :not_exact
}

test "a turn that's only a speck beside a translation isn't refused" {
  shift = floats([(0.3, "x u"), (0.3, "x v")])
  exponential = own(shift.plus(floats([(1e-20, "y z")]))).exponential()
  expect error(plain(exponential), shift.algebra.one().plus(shift)) <= promised_error
}

fn draw_direction(edit rng: random.Rng) -> Multivector<F64> {
  floats(["x", "y", "z"].map(axis => (rng.float() - 0.5, axis)))
}

test "any translation's series ends, whatever rounding went into it" (seed: u64) {
  var rng = random.new(seed)
  null = each(floats([(1.0, "u"), (1.0, "v")]), floats([(1.0, "w")]))
  length = F64(10.0).powi(rng.below(6) - 3)
  area = draw_direction(edit rng).outer(null).scaled(length)
  rotor = draw_direction(edit rng).times(draw_direction(edit rng))
  one = area.algebra.one()

  // Multiplying out leaves specks.
  inverse = rotor.inverse() else panic("a rotation has an inverse")
  turned = rotor.apply(area)
  exponential = own(rotor.times(area).times(inverse)).exponential()
  expect error(plain(exponential), one.plus(turned)) <= promised_error
  logarithm = own(rotor.times(one.plus(area)).times(inverse)).logarithm()
  expect error(plain(logarithm), turned) <= promised_error

  pose = one.plus(draw_direction(edit rng).outer(null)).times(rotor)
  moved = one.plus(area).times(pose).scaled(rng.float() - 1.5)
  expected = one.plus(area.scaled(0.5)).times(pose)
  expect error_of_multiple(halfway(pose, moved), expected) <= promised_error
  expect error_of_multiple(halfway(pose, pose.scaled(0.7)), pose) <= promised_error
}

test "so does a series that ends with its cube" (seed: u64) {
  var rng = random.new(seed)
  space = samples.with_squares<F64>([:one, :minus_one, :one, :minus_one, :one])
  (first, second) = (0.1 + rng.float(), 0.1 + rng.float())
  straight = sum(space, ["a c", "d a", "b c", "d b"].map(axes => (first, axes)))
    .plus(sum(space, [(second, "c e"), (second, "d e")]))
  area = space.axis("a").scaled(2.0).plus(samples.draw_vector(space, edit rng)).apply(straight)
  expect error(plain(own(area).exponential()), motions.series(area, 4)) <= promised_error
  expect error(plain(own(area).exponential().logarithm()), area) <= promised_error
}
