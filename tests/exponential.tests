import math { pi }
import multivector { Algebra, Square, Versor }
import random
import ./accuracy { error, promised_error, promised_f32_error }
import ./conversions { to_f32, to_f64 }
import ./motions
import ./notation { rigid, rounds_to, sum }
import ./samples
import ./wide_samples

test "the exponential of an area turns" {
  space = rigid<F64>()
  turn = space.term(-pi / 6.0, ["x", "y"]).exponential()
  expect rounds_to(turn, [(0.8660254, ""), (-0.5, "x y")])
  expect rounds_to(turn.apply(sum(space, [(2.0, "x"), (1.0, "z")])), [
    (1.0, "x"),
    (1.7320508, "y"),
    (1.0, "z"),
  ])
  expect space.zero().exponential() == space.one()
}

test "a term of another grade is refused, unless it's a speck" {
  space = rigid<F64>()
  expect rounds_to(sum(space, [(1e-17, ""), (1.0, "x y")]).exponential(), [
    (0.5403023, ""),
    (0.8414710, "x y"),
  ])
  expect sum(space, [(1e-6, ""), (1.0, "x y")]).exponential() fails :not_grade_two
  expect sum(space, [(1e-17, ""), (1.0, "x w")]).exponential() fails :not_grade_two
  expect space.axis("x").exponential() fails :not_grade_two
}

test "a long screw keeps its term of grade four, though it passes as a blade" {
  space = rigid<F64>()
  screw = sum(space, [(pi / 4.0, "x y"), (1e12, "z w")])
  expected = sum(space, [(1.0, ""), (1.0, "x y"), (1e12, "z w"), (1e12, "x y z w")])
  expect screw.is_blade()
  expect error(screw.exponential(), expected.scaled(F64(0.5).sqrt())) <= 1e-15
}

test "ten revolutions don't hide a fine pitch" {
  screw = sum(rigid<F32>(), [(31.0, "x y"), (0.001, "z w")])
  expect screw.is_blade()
  expect error(to_f64(screw.exponential()), to_f64(screw).exponential()) <= 1e-7
}

test "a boost is refused once it's too strong to apply" {
  plane = Algebra<F64>.new([("u", :one), ("v", :minus_one)]).pseudoscalar()
  expect rounds_to(plane.scaled(0.5).exponential(), [(1.1276260, ""), (0.5210953, "u v")])
  expect Versor.new(plane.scaled(12.2).exponential()) succeeds
  expect plane.scaled(12.3).exponential() fails :not_invertible
  expect Versor.new(to_f32(plane).scaled(5.2).exponential()) succeeds
  expect to_f32(plane).scaled(5.3).exponential() fails :not_invertible
  expect plane.scaled(1000.0).exponential() fails :not_finite
}

test "an infinity or a NaN is refused, given or resulting" {
  bad = each(F64.infinity(), F64.nan())
  expect sum(rigid<F64>(), [(bad, each("", "x y", "x w"))]).exponential() fails :not_finite
  null = samples.with_squares<F64>([:zero; 4])
  expect sum(null, [(1e200, "a b"), (1e200, "c d")]).exponential() fails :not_finite
  expect to_f32(sum(null, [(1e30, "a b"), (1e30, "c d")])).exponential() fails :not_finite
  spacetime = samples.with_squares<F64>([:one, :one, :one, :minus_one])
  expect sum(spacetime, [(1.0, "a b"), (1000.0, "c d")]).exponential() fails :not_finite
}

test "a very small turn isn't lost" {
  space = rigid<F64>()
  small = each(1e-9, 1e-20, 1e-300)
  area = sum(space, [(small, "x y"), (each(0.0, 1.0, 1e12), "z w")])
  expect (area.exponential().coefficient(["x", "y"]) / small - 1.0).abs() <= 1e-15
}

test "both sizes keep their accuracy for ten revolutions and any translation" (seed: u64) {
  var rng = random.new(seed)
  space = motions.draw_usual_space(edit rng)
  length = F64(10.0).powi(rng.below(30))
  known = motions.draw_known(space, length, edit rng, r => 10.0 * pi * r.float())
  expect error(known.area.exponential(), known.rotation) <= promised_error
  narrow = to_f32(known.area)
  expect error(to_f64(narrow.exponential()), to_f64(narrow).exponential()) <= promised_f32_error
  expect Versor.new(narrow.exponential()) succeeds
}

test "in any signature, it's the series and works as any rotation does" (seed: u64) {
  var rng = random.new(seed)
  space = samples.with_squares<F64>(List.filled_by(2 + rng.below(5), _ => Square.all[rng.below(3)]))
  var area = space.zero()
  for _ in 0..=rng.below(3) {
    area = area.plus(
      samples.draw_vector(space, edit rng).outer(samples.draw_vector(space, edit rng)).scaled(3.0)
    )
  }

  rotation = area.exponential()
  expect error(rotation, motions.series(area, 40)) <= 1e-13

  // Where every axis is null, every product of vectors is a blade.
  expect rotation.is_product_of_vectors() == space.axes().any(axis => axis.square != :zero)
  expect rotation.inverse() is some(inverse)
    and error(inverse, area.negated().exponential()) <= promised_error

  (half, point) = (Versor.new(area.scaled(0.5).exponential()), samples.draw_vector(space, edit rng))
  expect samples.is_close(half.then(half).apply(point), rotation.apply(point), promised_error)
}

test "a blade's exponential has only grades zero and two" (seed: u64) {
  var rng = random.new(seed)
  var squares = List.filled(4 + rng.below(3), Square.all[rng.below(2)])
  for at in 0..rng.below(3) { squares[at] = :zero }
  space = samples.with_squares<F64>(squares)
  length = F64(10.0).powi(rng.below(13))
  [a, b] =
    List.filled_by(2, _ => motions.draw_mirror(space, length, edit rng)) else panic("there are two")
  long = a.scaled(F64(10.0).powi(rng.below(16) - 8))
  for rotation in [
    long.outer(b).exponential(),
    to_f64(to_f32(long).outer(to_f32(b)).exponential()),
  ] {
    expect rotation.grades() == [0, 2]
  }
}

test "a blade's specks bring no higher grade" {
  space = samples.with_squares<F64>([:one, :one, :one, each(Square.one, Square.zero)])
  expect sum(space, [(each(1e-17, 1e-11), "a b"), (1.0, "c d")]).exponential().grades() == [0, 2]
}

test "a blade's specks bring no higher grade, however many times it turns" {
  space = samples.with_squares<F32>([:one; 4])
  expect sum(space, [(3e5, "a b"), (2.0, "c d")]).exponential().grades() == [0, 2]
}

test "a distant axis doesn't magnify what a blade leaves out" {
  space = samples.with_squares<F64>([:one, :one, :one, :minus_one])
  boost = space.term(2.5, ["a", "d"]).exponential()
  area = sum(space, [(1.0, "a b"), (1e-11, "c d")])
  expect error(boost.apply(area).exponential(), boost.apply(motions.series(area, 30)))
    <= promised_error
}

test "specks on the rest of 64 axes add no work" {
  space = wide_samples.algebra<F64>([:one; 64])
  area = sum(space, [(1.0, "e0 e1"), (2.0, "e2 e3")])
  var specks = space.zero()
  for at in 4..63 {
    specks = specks.plus(space.term(1e-12, wide_samples.names_at([at, at + 1])))
  }

  expect area.plus(specks).exponential() == area.exponential()
  expect specks.exponential() == space.one().plus(specks)
}
