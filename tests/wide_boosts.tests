// Boosts of floats in many axes, whose norms are what's left of hundreds of squares that cancel.

import multivector { Multivector, Square, Versor }
import ./motions { error, promised_f32_error, sum, to_f32, to_f64 }
import ./wide_samples { vector_of }

// Both are 1 on the axes that square to one, and `speed` on as many that square to minus one, but
// the second has every other coordinate negated.
fn crossed_mirrors(half: Size, speed: F64) -> (Multivector<F64>, Multivector<F64>) {
  space = wide_samples.algebra<F64>(List.filled_by(2 * half, at => Square.all[at / half]))
  sizes = List.filled(half, 1.0) + List.filled(half, speed)
  (vector_of(space, at => sizes[at]), vector_of(space, at => sizes[at] * F64(1 - 2 * (at % 2))))
}

test "a 32-bit boost that's far past the limit is refused in 44 axes" {
  (first, second) = crossed_mirrors(22, each(0.99999, 0.9999))
  (m, p) = (to_f32(first), to_f32(second))
  expect p.times(m).apply(sum(m.algebra, [(1.0, "e0"), (-1.0, "e2")])) fails :not_invertible
  expect Versor.new(m).then(Versor.new(p)) fails :not_invertible
}

test "a weaker one leaves alone what's at right angles to it" {
  (first, second) = crossed_mirrors(22, each(0.9, 0.999))
  (m, p) = (to_f32(first), to_f32(second))
  across = sum(first.algebra, [(1.0, "e0"), (-1.0, "e2")])
  for boost in [Versor.new(p.times(m)), Versor.new(m).then(Versor.new(p))] {
    expect error(to_f64(boost.apply(to_f32(across))), across) <= promised_f32_error
  }
}
