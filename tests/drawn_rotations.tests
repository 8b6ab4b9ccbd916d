// Draws rotations with hundreds of terms as products of mirrors, where every axis squares to
// one, and compares each call with what the mirrors say.

import multivector { Multivector }
import random
import multivector/scalar { Scalar }
import ./accuracy { error, largest, promised_error, promised_f32_error }
import ./conversions { rounded, to_f64 }
import ./motions
import ./samples
import ./wide_samples { euclidean, vector_of }

type Shape = separate_planes | even_coordinates | full

// Equal coefficients are the hardest, since their roundings all lean the same way.
fn draw_mirrors(shape: Shape, edit rng: random.Rng) -> List<Multivector<F64>> {
  match shape {
    :separate_planes => {
      (space, slope) = (euclidean<F64>(2 + 2 * rng.below(9)), 0.5 + rng.float())
      axes = space.axes().map(axis => space.axis(axis.name))
      List.filled_by(axes.size, at => axes[at - at % 2].plus(axes[at].scaled(slope * F64(at % 2))))
    }
    :even_coordinates => {
      space = euclidean<F64>(2 + rng.below(30))
      List.filled_by(2, _ => vector_of(space, _ => F64(1 - 2 * rng.below(2))))
    }
    :full => {
      space = euclidean<F64>(2 + rng.below(9))
      List.filled_by(2 + 2 * rng.below(6), _ => samples.draw_vector(space, edit rng))
    }
  }
}

fn expect_rotation<S: Scalar>(shape: Shape, seed: u64, sizes: [F64], allowed: F64) {
  var rng = random.new(seed)
  mirrors = draw_mirrors(shape, edit rng)
  space = mirrors[0].algebra
  product = samples.geometric_product(space, mirrors)
  unit = product.scaled(1.0 / largest(product))
  norm = unit.scalar_product(unit.reversed())

  // With many terms, the largest size would leave the inverse too small for a float.
  size = sizes[rng.below(sizes.size)] * min(1.0, 4.0 / norm)
  rotation = rounded<S>(unit.scaled(size))

  speck = rounded<S>(space.pseudoscalar().scaled(size * allowed * rng.float() / 4.0))
  for value in [rotation, rotation.plus(speck)] {
    expect value.inverse() is some(inverse)
      and error(to_f64(inverse).scaled(size).scaled(norm), unit.reversed()) <= allowed
  }

  point = samples.draw_vector(space, edit rng)
  var expected = point
  for mirror in mirrors.reversed() { expected = motions.reflected(expected, mirror) }
  expect error(to_f64(rotation.apply(rounded<S>(point))), expected) <= allowed

  expect rotation.geometric_factors() is some(factors)
    and error(to_f64(factors.product(rotation.algebra)), to_f64(rotation)) <= allowed
}

test "a 32-bit rotation of any size is inverted, applied and factored" (shape: Shape, seed: u64) {
  expect_rotation<F32>(shape, seed, [1.0, 3e38, 1e-35], promised_f32_error)
}

test "a 64-bit rotation of any size is inverted, applied and factored" (shape: Shape, seed: u64) {
  expect_rotation<F64>(shape, seed, [1.0, 1.7e308, 1e-305], promised_error)
}
