import math { pi }
import multivector { Algebra, Multivector, Square, Versor }
import random
import ./accuracy { error, error_of_multiple, largest, promised_error, promised_f32_error }
import ./conversions { to_f32, to_f64 }
import ./motions
import ./notation { rigid, rounds_to, sum }
import ./samples { Coordinates, Signature, Sum }
import ./wide_samples

// Half angles that are often equal, or at or near a half turn, a quarter turn or none.
fn draw_hard_angle(edit rng: random.Rng) -> F64 {
  offset = if rng.below(3) == 0 { 0.0 } else { rng.float() * F64(10.0).powi(-rng.below(18)) }
  [pi / 2.0 - offset, pi / 2.0 - offset, 1.2 - offset, pi / 4.0 - offset, offset][rng.below(5)]
}

fn square(area: Multivector<F64>) -> F64 { area.scalar_product(area) }

test "every multiple of a rotation has the same logarithm" {
  space = rigid<F64>()
  scale = each(1.0, -3.0, 1e300, -1e-300)
  expect sum(space, [(scale, ""), (-scale, "x y")]).logarithm() == space.term(-pi / 4.0, ["x", "y"])
  expect space.scalar(-5.0).logarithm().is_zero()
  half_turn = space.term(pi / 2.0, ["x", "y"])
  expect [copy half_turn, half_turn.negated()].has(space.term(scale, ["x", "y"]).logarithm())
}

test "a very small turn has a logarithm as small" {
  space = rigid<F64>()
  expect sum(space, [(1.0, ""), (1e-20, "x y")]).logarithm() == space.term(1e-20, ["x", "y"])
  small = each(1e-9, 1e-20, 1e-300)
  area = sum(space, [(small, "x y"), (each(1.0, 1e12), "z w")])
  expect (area.exponential().logarithm().coefficient(["x", "y"]) / small - 1.0).abs() <= 1e-15
}

test "a logarithm that's refused says why" {
  space = rigid<F64>()
  expect space.axis("x").logarithm() fails :reflection
  expect sum(space, [(1.0, ""), (1.0, "x")]).logarithm() fails :not_a_versor
  expect sum(space, [(1.0, ""), (each(F64.nan(), F64.infinity()), "x w")])
    .logarithm() fails :not_a_versor
  expect space.zero().logarithm() fails :not_invertible
  far = Versor.new(sum(space, [(1.0, ""), (6e307, "x w")]))
  half_turn = Versor.new(space.term(1.0, ["x", "y"]))
  expect far.then(far).then(half_turn).logarithm() fails :not_finite

  wide = wide_samples.algebra<F64>([:one; 8])
  expect wide.pseudoscalar().logarithm() fails :logarithm_not_found
}

test "a long screw gives back its angle and its length" {
  screw = sum(rigid<F64>(), [(pi / 4.0, "x y"), (1e12, "z w")])
  expect error(screw.exponential().logarithm(), screw) <= 1e-15
}

test "equal angles and double half turns have logarithms, among any 64 axes" (seed: u64) {
  var rng = random.new(seed), squares = List.filled_by(64, _ => Square.all[rng.below(3)])
  places = wide_samples.places(64, 4, edit rng)
  for place in places { squares[place] = :one }
  (space, names) = (wide_samples.algebra<F64>(squares), wide_samples.names_at(places))
  (first, second) = (space.term(1.0, names[..2]), space.term(1.0, names[2..]))
  both = first.times(second)
  quarter_turns = space.one().plus(first).plus(second).plus(both)
  expect error(quarter_turns.logarithm(), first.plus(second).scaled(pi / 4.0)) <= 1e-15
  expect error_of_multiple(both.logarithm().exponential(), both) <= 1e-15
  expect square(both.logarithm()).is_near(-pi * pi / 2.0, 1e-14)
}

test "a boost has a logarithm, unless it turns time around" {
  plane = Algebra<F64>.new([("u", :one), ("v", :minus_one)]).pseudoscalar()
  expect rounds_to(plane.scaled(0.5).exponential().logarithm(), [(0.5, "u v")])
  expect Versor.new(plane) succeeds
  expect plane.logarithm() fails :no_logarithm
  expect to_f32(plane).logarithm() fails :no_logarithm
}

test "hard angles have a logarithm that's shortest and leads back" (seed: u64) {
  var rng = random.new(seed)
  space = motions.draw_usual_space(edit rng)
  known = motions.draw_known(space, F64(10.0).powi(rng.below(30)), edit rng, draw_hard_angle)
  area = known.rotation.scaled(rng.float() - 0.5).logarithm()
  expect area == area.grade(2)
  expect error_of_multiple(area.exponential(), known.rotation) <= promised_error

  // Going the long way in any plane would change the square.
  expect square(area).is_near(square(known.area), 1e-8)

  narrow = Versor.new(to_f32(known.rotation)) catch :not_invertible { return }
  back = to_f64(narrow.logarithm().exponential())
  expect error_of_multiple(back, known.rotation) <= promised_f32_error
}

test "two half turns beside a third that's just short have a logarithm" {
  space = samples.with_squares<F64>([:one; 6])
  area = sum(space, [(pi / 2.0, "a b"), (pi / 2.0 - 1e-14, "c d"), (pi / 2.0 - 1e-7, "e f")])
  rotation = space.vector([1.0, 2.0, 3.0, 4.0, 5.0, 6.0]).apply(area).exponential()
  expect error_of_multiple(rotation.logarithm().exponential(), rotation) <= 1e-13
}

test "whole revolutions are left out of a logarithm" (seed: u64) {
  [short, long] = [0.0, pi].map(period => {
    var rng = random.new(seed)
    space = motions.draw_usual_space(edit rng)
    motions.draw_known(
      space,
      1e12,
      edit rng,
      r => 3.0 * r.float() - 1.5 + period * F64(r.below(10)),
    )
  }) else panic("there are two")

  expect square(long.rotation.logarithm()).is_near(square(short.area), 1e-8)
  expect error(short.rotation.negated().logarithm(), short.area) <= 1e-8
}

test "a logarithm forgives the specks that applying does" (seed: u64) {
  var rng = random.new(seed)
  space = motions.draw_usual_space(edit rng)
  var value = motions.draw_known(space, 0.1, edit rng, draw_hard_angle).rotation
  size = promised_error * largest(value) * rng.float()
  for _ in 0..rng.below(20) {
    axes = samples.value(space, Sum { terms: [(u8(rng.below(64)), 1)] })
    value = value.plus(axes.scaled(size * (rng.float() * 2.0 - 1.0)))
  }

  versor = Versor.new(value) catch :not_a_versor {
    expect value.logarithm() fails :not_a_versor
    return
  }

  expect error_of_multiple(value.logarithm().exponential(), versor.value) <= promised_error
}

test "a boost doesn't magnify a speck beside one plane" {
  space = samples.with_squares<F64>([:one, :one, :one, :minus_one])
  value = sum(space, [(0.1, ""), (1.0, "a b"), (0.99, "b d"), (4e-11, "c d")])
  expect error_of_multiple(value.logarithm().exponential(), value) <= promised_error
}

test "specks on the rest of 64 axes don't count as using them" {
  space = wide_samples.algebra<F64>(List.filled_by(64, at => if at < 4 {
    Square.one
  } else {
    Square.all[at % 3]
  }))

  area = sum(space, [(0.5, "e0 e1"), (each(0.0, 1.5), "e2 e3")])
  var value = area.exponential()
  for at in 4..63 {
    value = value.plus(space.term(1e-12, wide_samples.names_at([at, at + 1])))
  }

  expect error(value.logarithm(), area) <= promised_error
}

test "in any signature, a product's logarithm leads back or is refused for cause" (
  signature: Signature,
  rows: List<Coordinates>,
) {
  space = samples.algebra<F64>(signature)
  mirrors = samples.vectors(space, rows).filter(mirror => square(mirror) != 0.0)
  product = samples.geometric_product(space, mirrors)
  if mirrors.size % 2 == 1 {
    expect product.logarithm() fails :reflection
  } else if mirrors.count(mirror => square(mirror) < 0.0) % 2 == 1 {
    expect product.logarithm() fails :no_logarithm
  } else {
    area = product.logarithm() catch :logarithm_not_found {
      expect mirrors.size > 2
      expect [Square.one, Square.minus_one].all(
        sign => space.axes().count(axis => axis.square == sign) >= 2
      )
      return
    }

    expect error_of_multiple(area.exponential(), product) <= promised_error
  }
}

// Each is just short of the distance at which its size refuses a translation.
test "a conformal screw has a logarithm for as long as it can be applied" {
  space = samples.with_squares<F64>([:one, :one, :one, :one, :minus_one])
  angle = each(0.0, 1e-9, 0.7, pi / 2.0 - 1e-3)
  long = sum(space, [(angle, "a b"), (99_000.0, "c d"), (99_000.0, "c e")])
  expect error(long.exponential().logarithm(), long) <= promised_error
  short = sum(space, [(angle, "a b"), (99.0, "c d"), (99.0, "c e")])
  expect error(to_f64(to_f32(short).exponential().logarithm()), short) <= promised_f32_error
}

test "a strong boost costs a logarithm only as many digits as its strength has" (seed: u64) {
  var rng = random.new(seed)
  sign = rng.below(2)
  var squares = List.filled(3 + rng.below(4), Square.all[sign])
  squares[0] = Square.all[1 - sign]
  space = samples.with_squares<F64>(squares)
  boost = space.term(6.0 * rng.float(), ["a", "b"]).exponential()
  near = motions.draw_known(space, 1.0, edit rng, draw_hard_angle).rotation
  far = motions.draw_mirror(space, 1.0, edit rng).apply(boost.apply(near))
  strength = largest(far).powi(2)
  area = far.logarithm() catch :not_invertible {
    expect strength > 0.999e10
    return
  }

  expect error_of_multiple(area.exponential(), far) <= max(promised_error, 3e-14 * strength)
}
