import math { pi }
import multivector { Algebra, Multivector, Square }
import random
import ./accuracy { error, promised_error, promised_f32_error }
import ./conversions { to_f32, to_f64 }
import ./notation { floats, sum }
import ./samples
import ./wide_samples

fn along(axis: Str, length: F64 = 1.0) -> Multivector<F64> { floats([(length, axis)]) }

test "a quarter turn is the same at any length, and with specks" {
  from = each(
    along("x"),
    along("x", 1e-200),
    along("x", 5e-324),
    floats([(1e-17, ""), (1.0, "x")]),
    floats([(1e300, "x"), (1e285, "x y z")]),
  )
  turn = from.turn_to(along("y", each(1.0, 1e200, F64.max_value())))
  moved = turn.apply(floats([(1.0, "x"), (2.0, "y"), (3.0, "z")]))
  expect error(moved, floats([(-2.0, "x"), (1.0, "y"), (3.0, "z")])) <= promised_error
}

test "a turn has a logarithm, and can be chained and blended" {
  turn = along("x", 3.0).turn_to(floats([(1.0, "x"), (1.0, "y")]))
  expect error(turn.logarithm(), floats([(-pi / 8.0, "x y")])) <= promised_error
  expect error(turn.then(turn).apply(along("x")), along("y")) <= promised_error
  expect error(turn.inverse().blend(turn, 1.5).apply(along("x")), along("y")) <= promised_error
}

test "32-bit floats turn, stay still or are refused" {
  x = to_f32(along("x"))
  turn = x.scaled(each(1e-45, 1.0, 3e38)).turn_to(to_f32(floats([(3e37, "x"), (4e37, "y")])))
  expect error(to_f64(turn.apply(x)), floats([(0.6, "x"), (0.8, "y")])) <= promised_f32_error
  expect x.turn_to(x.scaled(7.0)).value == x.algebra.one()
  expect x.turn_to(x.scaled(-2.0)) fails :opposite
  expect x.algebra.zero().turn_to(x) fails :zero_vector
  expect x.turn_to(to_f32(along("x y"))) fails :not_a_vector
  expect x.algebra.one().plus(x).turn_to(to_f32(along("y"))) fails :not_a_vector
}

test "nearly opposite vectors turn accurately" {
  from = floats([(3.0, "x"), (4.0, "y")])
  to = floats([(-2.99999996, "x"), (-4.00000003, "y")])
  expect error(from.turn_to(to).apply(from), to) <= 1e-15
  expect error(from.turn_to(to).apply(along("z")), along("z")) <= 1e-15
}

test "a very small turn isn't lost" {
  angle = each(1e-20, 1e-300)
  area = along("x").turn_to(floats([(1.0, "x"), (angle, "y")])).logarithm()
  expect error(area, floats([(-angle / 2.0, "x y")])) <= 1e-10

  last_bit = floats([(1.0, "x"), (1.0 + F64.epsilon(), "y")])
  nudge = floats([(1.0, "x"), (1.0, "y")]).turn_to(last_bit).logarithm()
  expect error(nudge, floats([(-F64.epsilon() / 4.0, "x y")])) <= 1e-10
}

test "rounding doesn't make a plane of parallel vectors" {
  squares = each([Square.one, :one, :one], [Square.one, :one, :minus_one], [Square.zero; 3])
  from = samples.with_squares<F64>(squares).vector([0.33, 0.44, 0.55])
  to = from.scaled(each(0.7, 1e200))
  expect error(from.turn_to(to).value, from.algebra.one()) <= 1e-15
  expect from.turn_to(to.negated()) fails :opposite

  narrow = to_f32(from)
  expect error(to_f64(narrow.turn_to(narrow.scaled(0.7)).value), from.algebra.one()) <= 1e-6
  expect narrow.turn_to(narrow.scaled(-0.7)) fails :opposite
}

test "two planes that face each other have no turn, though rounding makes them meet" {
  from = floats([(0.33, "x"), (0.44, "y"), (0.55, "z")])
  expect from.turn_to(from.scaled(-0.7).plus(along("w"))) fails :no_turn
}

test "a long translation doesn't hide a turn, or a stray term" {
  (from, to) =
    (floats([(1.0, "x"), (1e200, "w")]), floats([(1.0, "y"), (each(1e200, -1e200), "w")]))
  expect error(from.turn_to(to).apply(from), to) <= promised_error
  expect from.plus(along("", 1e-5)).turn_to(to) fails :not_a_vector
}

test "a turn refuses an infinity or a NaN, given or resulting" {
  bad = floats([(1.0, "y"), (each(F64.nan(), F64.infinity()), each("", "x", "w"))])
  expect bad.turn_to(along("x")) fails :not_finite
  expect along("x").turn_to(bad) fails :not_finite

  far = floats([(1e-200, "x"), (1e200, "w")])
  expect along("x").turn_to(far) fails :not_finite
  expect far.turn_to(far).value == far.algebra.one()
  expect to_f32(along("x")).turn_to(to_f32(floats([(1e-30, "x"), (1e30, "w")]))) fails :not_finite
}

test "a turn is refused once its boost is too strong to apply" {
  // This is a conformal translation.
  (x, light) = (along("x"), floats([(1.0, "u"), (1.0, "v")]))
  expect x.turn_to(x.plus(light.scaled(199_000.0))) succeeds
  expect x.plus(light.scaled(199_000.0)).turn_to(x) succeeds
  expect x.turn_to(x.plus(light.scaled(201_000.0))) fails :not_invertible
  expect to_f32(x).turn_to(to_f32(x.plus(light.scaled(199.0)))) succeeds
  expect to_f32(x).turn_to(to_f32(x.plus(light.scaled(201.0)))) fails :not_invertible
}

test "a boost is refused before rounding can send its vector the wrong way" (seed: u64) {
  var rng = random.new(seed)
  (rapidity, heading) = (7.0 + 3.0 * rng.float(), pi * rng.float())
  speed = rapidity.sinh()
  from = to_f32(floats([
    (rapidity.cosh(), "v"),
    (speed * heading.cos(), "x"),
    (speed * heading.sin(), "y"),
  ]))
  turn = from.turn_to(to_f32(along("v"))) catch _ {
    expect rapidity > 8.0
    return
  }

  expect turn.apply(from).coefficient(["v"]) > 0.0
}

test "a weak boost is found between vectors that are nearly null" {
  from = floats([(1e12 + 1.0, "u"), (1e12 - 1.0, "v")])
  turn = from.turn_to(floats([(4e12 + 1.0, "u"), (4e12 - 1.0, "v")]))
  expect error(turn.apply(along("u", 4.0)), floats([(5.0, "u"), (3.0, "v")])) <= 1e-15
}

test "rounding in 64 axes doesn't pass for a turn between null vectors" {
  var rng = random.new(1)
  space = wide_samples.algebra<F32>(List.filled_by(64, at => Square.all[at / 32]))
  for _ in 0..60 {
    (from, to) = (draw_null_vector(space, edit rng), draw_null_vector(space, edit rng))
    expect from.turn_to(to) fails :unlike_squares | :no_turn | :not_invertible
  }
}

// Its coordinates are all about as large, so a turn has 2,016 terms that nearly cancel in its norm.
fn draw_null_vector(space: Algebra<F32>, edit rng: random.Rng) -> Multivector<F32> {
  drawn = List.filled_by(64, _ => (1.0 + rng.float() / 100.0).copysign(rng.float() - 0.5))
  balance = (drawn[..32].sum(n => n * n) / drawn[32..].sum(n => n * n)).sqrt()
  space.vector(drawn[..32].map(n => F32(n)) + drawn[32..].map(n => F32(n * balance)))
}

test "directions just past the promised error of opposite have a turn" {
  space = wide_samples.algebra<F64>(List.filled(each(2, 64), Square.one))
  from = space.axis("e0")
  aside = space.vector(List.filled(space.dimension(), 1.0)).minus(from)
  gap = aside.scaled(1.01 / F64(space.dimension() - 1).sqrt())
  expect from.turn_to(gap.scaled(promised_error).minus(from)) succeeds
  expect to_f32(from).turn_to(to_f32(gap.scaled(promised_f32_error).minus(from))) succeeds
}
