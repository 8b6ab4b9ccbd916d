import multivector { Algebra, Multivector, NotWhole, Versor }
import random
import multivector/fraction { Fraction }
import ./accuracy { error_of_multiple, promised_error, promised_f32_error }
import ./conversions { to_f32, to_f64 }
import ./motions
import ./notation { rigid, rounds_to, sum }
import ./samples

fn draw_pose(space: Algebra<F64>, mirrors: Size, length: F64, edit rng: random.Rng) -> Versor<F64> {
  var pose = Versor.new(space.one())
  for _ in 0..mirrors {
    pose = pose.then(Versor.new(motions.draw_mirror(space, length, edit rng)))
  }

  pose
}

test "a blend goes the short way" {
  space = rigid<F64>()
  three_quarters = Versor.new(sum(space, [(-1.0, ""), (-1.0, "x y")]))
  halfway = Versor.new(space.one()).blend(three_quarters, 0.5)
  expect rounds_to(halfway.apply(space.axis("x")), [(0.7071068, "x"), (-0.7071068, "y")])
}

test "two reflections blend, and the blend carries on beyond them" {
  space = rigid<F64>()
  diagonal = Versor.new(sum(space, [(1.0, "x"), (1.0, "y")]))
  mirror = Versor.new(space.axis("x")).blend(diagonal, 2.0)
  expect mirror.is_reflection() and error_of_multiple(mirror.value, space.axis("y")) <= 1e-15
}

test "a blend fails where its logarithm does, whatever t is" {
  t = each(0, 1, 2)
  space = Algebra<F64>.new([("u", :one), ("v", :minus_one)])
  rest = Versor.new(space.one())
  expect rest.blend(Versor.new(space.axis("u")), F64(t)) fails :reflection
  expect rest.blend(Versor.new(space.pseudoscalar()), F64(t)) fails :no_logarithm

  whole = rigid<Int>()
  still = Versor.new(whole.one())
  expect still.blend(Versor.new(sum(whole, [(2, ""), (1, "x w")])), t) fails NotWhole {}
  expect still.blend(Versor.new(sum(whole, [(1, ""), (1, "x y")])), t) fails :not_exact
}

test "a blend refuses an infinity or a NaN, given or resulting" {
  space = rigid<F64>()
  (near, far) = (
    Versor.new(sum(space, [(1.0, ""), (4e307, "x w")])),
    Versor.new(sum(space, [(1.0, ""), (8e307, "x w")])),
  )
  expect near.blend(each(near, far), each(F64.nan(), F64.infinity())) fails :not_finite
  expect near.blend(far, each(4.0, 10.0)) fails :not_finite
}

test "a blend is refused once its boost is too strong to apply" {
  space = Algebra<F64>.new([("u", :one), ("v", :minus_one)])
  (rest, boost) = (Versor.new(space.one()), Versor.new(space.pseudoscalar().exponential()))
  expect rest.blend(boost, 12.0) succeeds
  expect rest.blend(boost, 13.0) fails :not_invertible
}

test "translations blend exactly" {
  space = rigid<Fraction>()
  [start, end, third] = [2, 5, 3].map(n => sum(space, [(Fraction(1), ""), (Fraction(n), "x w")]))
    else panic("there are three")
  blend = Versor.new(start).blend(Versor.new(end), Fraction(1, 3)).value
  expect blend == third.scaled(blend.scalar_part())

  whole = rigid<Int>()
  mirror = Versor.new(whole.axis("x")).blend(Versor.new(whole.vector([1, 0, 0, 2])), -3)
  expect [whole.vector([1, 0, 0, -6]), whole.vector([-1, 0, 0, 6])].has(mirror.value)
}

test "a blend has both ends, and takes equal steps in equal times" (seed: u64) {
  var rng = random.new(seed)
  space = motions.draw_usual_space(edit rng)
  (length, count) = (F64(10.0).powi(rng.below(30)), 1 + rng.below(3))
  (first, second) =
    (draw_pose(space, count, length, edit rng), draw_pose(space, count, length, edit rng))
  start = first.blend(second, 0.0) catch :no_logarithm {
    expect first.inverse().then(second).logarithm() fails :no_logarithm
    return
  }

  expect error_of_multiple(start.value, first.value) <= promised_error
  expect error_of_multiple(first.blend(second, 1.0).value, second.value) <= promised_error

  narrow = Versor.new(to_f32(first.value)).blend(Versor.new(to_f32(second.value)), 1.0)
  expect error_of_multiple(to_f64(narrow.value), second.value) <= promised_f32_error

  // A quarter of the time, from anywhere, covers a quarter of the way. Far beyond the ends, a boost
  // grows strong enough to lose digits.
  t = 8.0 * rng.float() - 4.0
  (before, after) = (first.blend(second, t), first.blend(second, t + 0.25))
  strength = 1.0 / before.value.scalar_product(before.value.reversed()).abs()
  step = before.inverse().then(after)
  expect error_of_multiple(first.then(step).then(step).then(step).then(step).value, second.value)
    <= max(promised_error, 1e-13 * strength)
}

test "distant poses blend when only rounding is left of their translations" (seed: u64) {
  var rng = random.new(seed)
  space = rigid<F64>()
  first = draw_pose(space, 4, 1e12, edit rng)
  second = first.then(draw_pose(space, each(0, 2), 0.0, edit rng))
  expect error_of_multiple(first.blend(second, 1.0).value, second.value) <= promised_error
}

test "conformal poses blend up to the distance at which they're refused" {
  space = samples.with_squares<F64>([:one, :one, :one, :one, :minus_one])
  unit = sum(space, [(0.5, "a d"), (0.5, "a e")])
  turn = Versor.new(space.term(0.7, ["b", "c"]).exponential())
  far = Versor.new(unit.scaled(199_000.0).exponential())
  expect error_of_multiple(turn.blend(far, 1.0).value, far.value) <= promised_error
  expect turn.blend(far, 1.02) fails :not_invertible
  expect to_f32(unit).scaled(199.0).exponential() succeeds
  expect to_f32(unit).scaled(201.0).exponential() fails :not_invertible
}
