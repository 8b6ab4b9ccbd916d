import ./motions { error, mixed, promised_f32_error, sum, to_f64 }
import ./samples { Signature }

test "any floats at all get an answer, and what's returned is finite" (
  signature: Signature,
  terms: [(u8, F64); 5],
) {
  space = samples.algebra<F64>(signature)
  var whole = space.zero()
  for (bits, coefficient) in terms {
    blade = samples.value(space, samples.Sum { terms: [(bits, 1)] })
    whole = whole.plus(blade.scaled(coefficient))
  }

  for value in [whole, whole.even_part(), whole.grade(1), whole.grade(2)] {
    answers = [
      value.inverse(),
      value.outer_factors().map(factors => factors.product(space)),
      value.geometric_factors().map(factors => factors.product(space)),
    ]

    for answer in answers {
      if answer is some(found) {
        expect found.components().all(part => part.coefficient.is_finite())
      }
    }
  }
}

test "a value that nearly divides zero is inverted as well as floats allow" {
  space = samples.with_squares<F64>([:one; 6])
  gap = F64(10.0).powi(-each(1..=8))
  nearly_singular = space.scalar(1.0 + gap).plus(space.vector([0.6, 0.0, 0.0, 0.8, 0.0, 0.0]))
  other = samples.value(space, samples.Sum { terms: [(0, 3), (3, 1), (22, -2), (45, 1), (56, 2)] })
  value = nearly_singular.times(other)
  inverse = value.inverse() else panic("it has an inverse")
  expect samples.is_close(value.times(inverse), space.one(), 1e-14 / gap)
}

test "an inverse isn't polished forever when its error creeps down" {
  space = samples.with_squares<F64>([:one, :minus_one])
  value = space.scalar(1e-9)
    .plus(space.term(1.6179437089717914e-10 + 134823.66952532332, ["a"]))
    .plus(space.pseudoscalar())
  expect value.inverse() is some(inverse)
    and samples.is_close(value.times(inverse), space.one(), 1e-15)
}

test "an infinity or a NaN has no inverse or factors, and isn't a versor" {
  plane = samples.with_squares<F64>([:one, :one])
  value =
    plane.vector([each(F64.infinity(), -F64.infinity(), F64.infinity() * 0.0), each(0.0, 1.0)])
  expect value.inverse() is none and not value.is_blade() and not value.is_product_of_vectors()
  expect value.apply(plane.one()) fails :not_a_versor
}

test "a vector near the largest float is turned" {
  space = mixed<F64>()
  moved = sum(space, [(1.0, ""), (1.0, "x y")]).apply(sum(space, [(1e308, "x"), (1e308, "y")]))
  expect moved == sum(space, [(1e308, "x"), (-1e308, "y")])

  long = sum(mixed<F32>(), [(2e38, "x")])
  turned = long.turn_to(long.algebra.axis("y")).apply(long)
  expect error(to_f64(turned), sum(space, [(2e38, "y")])) <= promised_f32_error
}
