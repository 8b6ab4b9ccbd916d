import multivector { Square, Versor }
import random
import multivector/scalar { Scalar }
import ./accuracy { error, largest, promised_error, promised_f32_error }
import ./conversions { rounded, to_f64 }
import ./motions
import ./notation { mixed, sum }
import ./samples { Signature }
import ./wide_samples

test "any floats at all get an answer, and what's returned is finite" (
  signature: Signature,
  terms: [(u8, F64); 5],
) {
  space = samples.algebra<F64>(signature)
  var whole = space.zero()
  for (bits, coefficient) in terms {
    blade = samples.value(space, samples.Sum { terms: [(bits, 1)] })
    whole = whole.plus(blade.scaled(coefficient))
  }

  for value in [whole, whole.even_part(), whole.grade(1), whole.grade(2)] {
    answers = [
      value.inverse(),
      value.outer_factors().map(factors => factors.product(space)),
      value.geometric_factors().map(factors => factors.product(space)),
    ]

    for answer in answers {
      if answer is some(found) {
        expect found.components().all(part => part.coefficient.is_finite())
      }
    }
  }
}

test "a value that nearly divides zero is inverted as well as floats allow" {
  space = samples.with_squares<F64>([:one; 6])
  gap = F64(10.0).powi(-each(1..=8))
  nearly_singular = space.scalar(1.0 + gap).plus(space.vector([0.6, 0.0, 0.0, 0.8, 0.0, 0.0]))
  other = samples.value(space, samples.Sum { terms: [(0, 3), (3, 1), (22, -2), (45, 1), (56, 2)] })
  value = nearly_singular.times(other)
  inverse = value.inverse() else panic("it has an inverse")
  expect samples.is_close(value.times(inverse), space.one(), 1e-14 / gap)
}

test "an inverse isn't polished forever when its error creeps down" {
  space = samples.with_squares<F64>([:one, :minus_one])
  value = space.scalar(1e-9)
    .plus(space.term(1.6179437089717914e-10 + 134823.66952532332, ["a"]))
    .plus(space.pseudoscalar())
  expect value.inverse() is some(inverse)
    and samples.is_close(value.times(inverse), space.one(), 1e-15)
}

test "an infinity or a NaN has no inverse or factors, and isn't a versor" {
  plane = samples.with_squares<F64>([:one, :one])
  value =
    plane.vector([each(F64.infinity(), -F64.infinity(), F64.infinity() * 0.0), each(0.0, 1.0)])
  expect value.inverse() is none and not value.is_blade() and not value.is_product_of_vectors()
  expect value.apply(plane.one()) fails :not_a_versor
}

test "a rotation at either end of the floats has an inverse only if that fits" {
  rotation = sum(mixed<F64>(), [(1.0, ""), (1.0, "x y")])
  expect rotation.scaled(1e308).inverse() is some(inverse)
    and error(inverse, rotation.reversed().scaled(5e-309)) <= promised_error
  expect rotation.scaled(1e-310).inverse() is none
}

test "a vector near the largest float is turned" {
  space = mixed<F64>()
  moved = sum(space, [(1.0, ""), (1.0, "x y")]).apply(sum(space, [(1e308, "x"), (1e308, "y")]))
  expect moved == sum(space, [(1e308, "x"), (-1e308, "y")])

  long = sum(mixed<F32>(), [(2e38, "x")])
  turned = long.turn_to(long.algebra.axis("y")).apply(long)
  expect error(to_f64(turned), sum(space, [(2e38, "y")])) <= promised_f32_error
}

// Scales a drawn target until it or its image nearly reaches `top`.
fn expect_large_image<S: Scalar>(seed: u64, top: F64, allowed: F64) {
  var rng = random.new(seed), squares = List.filled(3 + rng.below(6), Square.one)
  squares[0] = Square.all[rng.below(3)]
  space = wide_samples.algebra<F64>(squares)
  var vectors = List.filled_by(1 + rng.below(2), _ => samples.draw_vector(space, edit rng))
  target = samples.outer_product(space, vectors)
  var versor = Versor.new(rounded<S>(space.one()))
  for _ in 0..=rng.below(4) {
    mirror = motions.draw_mirror(space, 1.0, edit rng)
    versor = versor.then(Versor.new(rounded<S>(mirror)))
    vectors = vectors.map(vector => motions.reflected(vector, mirror))
  }

  image = samples.outer_product(space, vectors)
  size = 1.001 * max(largest(target), largest(image))
  moved = versor.apply(rounded<S>(target.scaled(1.0 / size).scaled(top)))
  expect samples.is_close(to_f64(moved), image.scaled(1.0 / size).scaled(top), allowed * top)
}

test "any image that fits is returned" (seed: u64) {
  expect_large_image<F64>(seed, F64.max_value(), promised_error)
  expect_large_image<F32>(seed, F64(F32.max_value()), promised_f32_error)
}

test "the largest float of all is left alone by a turn at right angles to it" {
  space = mixed<F64>()
  long = sum(space, [(F64.max_value(), "z")])
  turn = sum(space, [(1.0, ""), (F64(each(1..40)) / 37.0, "x y"), (0.3, "x u")])
  expect error(turn.apply(long), long) <= promised_error
}

test "only what doesn't fit is infinite, and a small coordinate beside it is kept" {
  space = mixed<F64>()
  target = sum(space, [(1.7e308, "x"), (1.7e308, "y"), (1e-300, "z")])
  moved = sum(space, [(1.0, ""), (0.5, "x y")]).apply(target)
  expect moved.coefficient(["x"]) == F64.infinity()
  expect moved.coefficient(["y"]).is_near(-3.4e307, 1e297)
  expect moved.coefficient(["z"]).is_near(1e-300, 1e-310)
}
