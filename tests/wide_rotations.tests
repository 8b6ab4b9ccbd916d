// Rotations of floats with hundreds of terms, where every axis squares to one.

import multivector { Multivector }
import ./accuracy { error, promised_f32_error }
import ./conversions { to_f32, to_f64 }
import ./notation { sum }
import ./wide_samples { euclidean, plane, vector_of }

// The product of 1 + 0.9 e0^e1, 1 + 0.9 e2^e3 and so on.
fn in_separate_planes(count: Size) -> Multivector<F32> {
  space = euclidean<F32>(2 * count)
  var rotation = space.one()
  for at in 0..count {
    rotation = rotation.times(space.one().plus(plane(space, 0.9, 2 * at)))
  }

  rotation
}

test "a 32-bit rotation in seven planes has an inverse" {
  rotation = in_separate_planes(7)
  expected = to_f64(rotation).reversed().scaled(0.0157127)
  expect rotation.inverse() is some(found) and error(to_f64(found), expected) <= promised_f32_error
}

test "a 32-bit product of two vectors in 22 axes has an inverse" {
  space = euclidean<F64>(22)
  (a, c) = (vector_of(space, _ => 1.0), vector_of(space, at => F64(1 - 2 * (at % 2))))
  expect to_f32(a.times(c)).inverse() is some(found)
    and error(to_f64(found).scaled(484.0), c.times(a)) <= promised_f32_error
  expect to_f32(space.one().plus(space.axis("e0"))).inverse() is none
}

test "a 32-bit rotation in nine planes is applied and factored" {
  set_time_limit(120s)
  rotation = in_separate_planes(9)
  space = rotation.algebra
  expected = sum(euclidean<F64>(18), [(0.10497, "e0"), (-0.99448, "e1")])
  expect error(to_f64(rotation.apply(space.axis("e0"))), expected) <= promised_f32_error
  expect rotation.geometric_factors() is some(factors)
    and error(to_f64(factors.product(space)), to_f64(rotation)) <= promised_f32_error
}

test "a 32-bit reflection in 14 axes moves a scalar and an area" {
  space = euclidean<F64>(14)
  reflection = to_f32(space.axis("e0")).times(in_separate_planes(7))
  moved = reflection.apply(to_f32(sum(space, [(2.0, ""), (1.0, "e0 e2")])))
  expected = sum(space, [
    (2.0, ""),
    (-0.011019, "e0 e2"),
    (-0.104392, "e1 e2"),
    (0.104392, "e0 e3"),
    (0.988981, "e1 e3"),
  ])
  expect error(to_f64(moved), expected) <= promised_f32_error
}

test "many terms don't hide a stray one" {
  rotation = in_separate_planes(9)
  faulty = rotation.plus(sum(rotation.algebra, [(each(0.5, 0.001), "e0 e2 e4 e6")]))
  expect not faulty.is_product_of_vectors()
  expect faulty.apply(rotation.algebra.axis("e0")) fails :not_a_versor
}

test "a 32-bit exponential in nine planes can be applied" {
  set_time_limit(120s)
  space = euclidean<F32>(18)
  var area = space.zero()
  for at in 0..18 by 2 { area = area.plus(plane(space, 0.7, at)) }
  expected = sum(euclidean<F64>(18), [(0.16997, "e0"), (-0.98545, "e1")])
  expect error(to_f64(area.exponential().apply(space.axis("e0"))), expected) <= promised_f32_error
}
