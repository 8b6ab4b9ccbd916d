// Boosts of floats in many axes, whose norms are what's left of hundreds of squares that cancel.

import multivector { Multivector, Square, Versor }
import random
import multivector/scalar { Scalar }
import ./accuracy { error, largest, promised_error, promised_f32_error }
import ./conversions { rounded, to_f32, to_f64 }
import ./motions
import ./notation { sum }
import ./wide_samples { vector_of }

// Both are 1 on the axes that square to one, and `speed` on as many that square to minus one, but
// the second has every other coordinate negated.
fn crossed_mirrors(half: Size, speed: F64) -> (Multivector<F64>, Multivector<F64>) {
  space = wide_samples.algebra<F64>(List.filled_by(2 * half, at => Square.all[at / half]))
  sizes = List.filled(half, 1.0) + List.filled(half, speed)
  (vector_of(space, at => sizes[at]), vector_of(space, at => sizes[at] * F64(1 - 2 * (at % 2))))
}

test "a 32-bit boost that's far past the limit is refused in 44 axes" {
  (first, second) = crossed_mirrors(22, each(0.99999, 0.9999))
  (m, p) = (to_f32(first), to_f32(second))
  expect p.times(m).apply(sum(m.algebra, [(1.0, "e0"), (-1.0, "e2")])) fails :not_invertible
  expect Versor.new(m).then(Versor.new(p)) fails :not_invertible
  expect p.times(m).inverse() is none
}

test "a weaker one leaves alone what's at right angles to it" {
  (first, second) = crossed_mirrors(22, each(0.9, 0.999))
  (m, p) = (to_f32(first), to_f32(second))
  across = sum(first.algebra, [(1.0, "e0"), (-1.0, "e2")])
  for boost in [Versor.new(p.times(m)), Versor.new(m).then(Versor.new(p))] {
    expect error(to_f64(boost.apply(to_f32(across))), across) <= promised_f32_error
  }
}

// The limit on a boost's strength is one over the promised error.
fn expect_limit<S: Scalar>(seed: u64, allowed: F64, epsilon: F64) {
  var rng = random.new(seed)
  half = 2 + rng.below(31)
  gap = allowed.sqrt() / F64(half) * F64(10.0).pow(2.0 * rng.float() - 1.0)
  (first, second) = crossed_mirrors(half, 1.0 - gap)
  (m, p) = (rounded<S>(first), rounded<S>(second.scaled(1.0 + rng.float())))

  // The mirrors' own squares give the norm with far less cancelling.
  (wide_m, wide_p) = (to_f64(m), to_f64(p))
  norm = wide_m.scalar_product(wide_m) * wide_p.scalar_product(wide_p)
  share_of_limit = largest(wide_p.times(wide_m)).powi(2) / norm * allowed
  if share_of_limit > 1.01 {
    expect Versor.new(m).then(Versor.new(p)) fails :not_invertible
  } else if share_of_limit < 0.4 {
    boost = Versor.new(m).then(Versor.new(p))
    point = first.algebra.axis("e0")
    expected = motions.reflected(motions.reflected(point, wide_m), wide_p)

    // A boost loses as many digits as its strength has, and a few more for its many terms.
    lost = epsilon * share_of_limit / allowed * F64(half * half)
    expect error(to_f64(boost.apply(rounded<S>(point))), expected) <= max(allowed, 8.0 * lost)
  }
}

test "in any number of axes, a 32-bit boost is refused past the limit" (seed: u64) {
  expect_limit<F32>(seed, promised_f32_error, F64(F32.epsilon()))
}

test "in any number of axes, a 64-bit boost is refused past the limit" (seed: u64) {
  expect_limit<F64>(seed, promised_error, F64.epsilon())
}

test "a 32-bit boost is judged by the coefficients that it's given" (seed: u64) {
  var rng = random.new(seed)
  half = 2 + rng.below(8)
  (m, p) = crossed_mirrors(half, 1.0 - (0.0098 + 0.0004 * rng.float()) / F64(half))
  boost = to_f32(p.times(m).scaled(1.0 + rng.float()))
  wide = to_f64(boost)
  strength = largest(wide).powi(2) / wide.scalar_product(wide.reversed())
  if strength > 10_001.0 { expect Versor.new(boost) fails :not_invertible }
}
