// Exponentials and logarithms of what a user isn't likely to give.

import multivector { Algebra, Square, Versor }
import random
import multivector/fraction { Fraction }
import multivector/scalar { Scalar }
import ./accuracy { error_of_multiple, largest, promised_error }
import ./motions
import ./notation { rigid, sum }
import ./samples
import ./wide_samples

// A user's scalar that rounds. Its own methods have the names that Scalar has for motions.
data Measured { amount: F64 }

fn Measured.is_known_negative(self) -> Bool { @amount < 0.0 }
fn Measured.float_to_f64(self) -> F64 { @amount }

Measured is Scalar {
  fn zero() -> Measured { Measured { amount: 0.0 } }
  fn one() -> Measured { Measured { amount: 1.0 } }
  fn plus(self, other: Measured) -> Measured { Measured { amount: @amount + other.amount } }
  fn minus(self, other: Measured) -> Measured { Measured { amount: @amount - other.amount } }
  fn times(self, other: Measured) -> Measured { Measured { amount: @amount * other.amount } }

  fn divided_by(self, divisor: Measured) -> (Measured, Measured) {
    (Measured { amount: @amount / divisor.amount }, Measured.zero())
  }

  fn is_larger(self, other: Measured) -> Bool { @amount.is_larger(other.amount) }
  fn is_negligible(self, scale: Measured) -> Bool { @amount.is_negligible(scale.amount) }
}

test "a user's scalars that round get only the series that end" {
  space = rigid<Measured>()
  shift = space.term(Measured { amount: -0.1 }, ["x", "w"]).exponential()
  length = shift.scaled(Measured { amount: 0.3 }).logarithm().coefficient(["x", "w"])
  expect length.is_known_negative() and length.float_to_f64().is_near(-0.1, 1e-16)
  expect space.term(Measured.one(), ["x", "y"]).exponential() fails :not_exact
}

test "a series may end later than there are axes" {
  space = wide_samples.algebra<Fraction>(List.filled_by(9, at => Square.all[at % 2]))
  axes = wide_samples.names[..9].map(name => space.axis(name))
  var area = axes[6].plus(axes[7]).outer(axes[8])
  for at in 0..6 by 2 {
    area = area.plus(axes[at].plus(axes[at + 1]).outer(axes[at + 2].minus(axes[at + 3])))
  }

  expect motions.series(area, 10) != motions.series(area, 11)
  expect area.exponential() == motions.series(area, 11) and area.exponential().logarithm() == area
}

test "terms of very different sizes make a rotation that has a logarithm" (seed: u64) {
  var rng = random.new(seed)
  var squares = List.filled(3 + rng.below(4), Square.all[rng.below(2)])
  for at in 0..rng.below(4) { squares[at] = :zero }
  space = samples.with_squares<F64>(squares)
  var area = space.zero()
  for _ in 0..=rng.below(6) {
    places = wide_samples.places(squares.size, 2, edit rng)
    digits = if places.any(at => squares[at] == :zero) {
      rng.below(60) - 30
    } else {
      2 - rng.below(1 + rng.below(40))
    }

    area = area.plus(
      space.term((rng.float() - 0.5) * F64(10.0).powi(digits), places.map(at => samples.names[at]))
    )
  }

  rotation = area.exponential()
  expect rotation.scalar_product(rotation.reversed()).is_near(1.0, promised_error)

  // Long translations on two null axes multiply each other's rounding, so those may be refused.
  may_refuse = squares.count(square => square == :zero) >= 2 and largest(area) > 1e4
  logarithm = some(rotation.logarithm()) catch :logarithm_not_found { none }
  expect logarithm.map(found => error_of_multiple(found.exponential(), rotation) <= promised_error)
    else may_refuse
}

test "an enormous angle still makes a rotation" {
  angle = each(1e15, 1e25, 1e33, 1e40, 1e300)
  area = sum(rigid<F64>(), [(angle, "x y"), (each(0.0, angle), "z w")])
  expect Versor.new(area.exponential()) succeeds
}

test "a logarithm is refused if two long translations keep it from leading back" {
  space = samples.with_squares<F64>([:zero, :zero, :one, :one])
  value = sum(space, [(1.0, ""), (5e7, "a b"), (5e8, "a c"), (8e9, "b c"), (0.005, "c d")])
  expect Versor.new(value) succeeds
  expect value.logarithm() fails :logarithm_not_found
}
