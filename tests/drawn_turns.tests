// Compares float turns with a slow model, which reflects by two mirrors in fractions.

import big { Integer }
import multivector { Multivector, Square, Versor }
import random
import multivector/fraction { Fraction }
import multivector/scalar { Scalar }
import ./accuracy { error, error_of_multiple, promised_error, promised_f32_error }
import ./conversions { converted, to_f32, to_f64 }
import ./motions
import ./samples

fn to_fraction(number: F64) -> Fraction {
  (fraction, exponent) = number.frexp()
  mantissa = Integer.from_float(fraction.ldexp(53)) else panic("it's finite")
  Fraction.from_integers(mantissa.shl(max(exponent, 0)), Integer.one().shl(53 - min(exponent, 0)))
}

fn to_float(number: Fraction) -> F64 {
  number.numerator.divide_to_float(number.denominator) else panic("it fits")
}

// This is good to 60 digits.
fn square_root(number: Fraction) -> Fraction {
  root = number.numerator.mul(number.denominator).shl(400).magnitude.sqrt()
  Fraction.from_integers(root.to_integer(), number.denominator.shl(200))
}

// The turn with a squared norm of one, if there is one.
fn model_turn(from: Multivector<F64>, to: Multivector<F64>) -> Multivector<F64>? {
  (a, b) = (converted(from, to_fraction), converted(to, to_fraction))
  (a_square, b_square) = (a.scalar_product(a), b.scalar_product(b))
  if a_square.times(b_square).numerator.sign() <= 0 { return none }
  turn = a.plus(b.scaled(square_root(a_square.divided_by(b_square).0))).times(a)
  norm = turn.scalar_product(turn.reversed())
  if norm.numerator.sign() <= 0 { return none }
  converted(try turn.divided_by(square_root(norm)), to_float)
}

// Two thirds of the pairs are nearly parallel or nearly opposite, to at most this many digits.
fn draw_pair(digits: Int, edit rng: random.Rng) -> (Multivector<F64>, Multivector<F64>) {
  // Two axes that aren't null keep a pair from being parallel by chance.
  space = samples.with_squares<F64>(
    List.filled_by(2 + rng.below(5), at => Square.all[rng.below(if at < 2 { 2 } else { 3 })])
  )
  length = F64(10.0).powi(rng.below(digits))
  from = motions.draw_mirror(space, length, edit rng)
  aside = draw_aside(from, length, edit rng)
  sign = F64(rng.below(3) - 1)
  (from, from.scaled(sign).plus(aside.scaled(F64(0.1).powi(rng.below(digits + 1)))))
}

// A vector that's far from parallel to `from`.
fn draw_aside(from: Multivector<F64>, length: F64, edit rng: random.Rng) -> Multivector<F64> {
  loop {
    aside = motions.draw_mirror(from.algebra, length, edit rng)
    plane = from.outer(aside)
    if plane.scalar_product(plane).abs() > 0.1 { return aside }
  }
}

// The strength of a versor whose squared norm is one.
fn strength_of(turn: Multivector<F64>) -> F64 {
  null = turn.algebra.axes().filter(axis => axis.square == :zero)
  parts = turn.components().filter(part => not null.any(axis => part.axes.has(axis.name)))
  parts.map(part => part.coefficient.powi(2)).max() else panic("a motion has such a term")
}

// A turn has no higher grades, so it gives no scale for the rounding that `then` leaves in them.
fn in_two_halves<S: Scalar>(turn: Versor<S>) -> Multivector<S> {
  half =
    Versor.new(turn.value.algebra.one()).blend(turn, S.one().divided_by(samples.number<S>(2)).0)
  half.then(half).value.select(grade => grade <= 2)
}

test "a 64-bit turn is the model's, at any length" (seed: u64) {
  var rng = random.new(seed)
  (a, b) = draw_pair(9, edit rng)
  from = a.scaled(F64(1.0).ldexp(rng.below(1800) - 900))
  to = b.scaled(F64(1.0).ldexp(rng.below(1800) - 900))
  expected = model_turn(a, b) else {
    if a.scalar_product(a) * b.scalar_product(b) < 0.0 {
      expect from.turn_to(to) fails :unlike_squares
    } else {
      expect from.turn_to(to) fails :no_turn
    }

    return
  }

  turn = from.turn_to(to)
  expect error_of_multiple(turn.value, expected) <= 1e-15
  expect Versor.new(turn.value) succeeds

  // Nearly opposite planes meet far away. Adding the turn to both sides makes the error relative to
  // that distance, which is the largest number involved.
  image = b.scaled((a.scalar_product(a) / b.scalar_product(b)).sqrt())
  allowed = max(promised_error, 1e-14 * strength_of(expected))
  expect error(turn.apply(a).plus(turn.value), image.plus(turn.value)) <= allowed

  expect error_of_multiple(in_two_halves(turn), expected) <= allowed
}

test "a 32-bit turn is the model's, at any length" (seed: u64) {
  var rng = random.new(seed)
  (a, b) = draw_pair(3, edit rng)
  from = to_f32(a.scaled(F64(10.0).powi(rng.below(60) - 30)))
  to = to_f32(b.scaled(F64(10.0).powi(rng.below(60) - 30)))
  expected = model_turn(to_f64(from), to_f64(to)) else {
    expect from.turn_to(to) fails :unlike_squares | :no_turn
    return
  }

  turn = from.turn_to(to)
  expect error_of_multiple(to_f64(turn.value), expected) <= 2e-7
  expect error_of_multiple(to_f64(in_two_halves(turn)), expected)
    <= max(promised_f32_error, 1e-5 * strength_of(expected))
}
