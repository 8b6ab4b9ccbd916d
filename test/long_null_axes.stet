// Factors float products whose vectors are long on the axes that square to zero, as the mirrors of
// a long translation are. Few of them are hard, so this draws more than a generated test could.

import multivector { Algebra, Multivector, Square }
import random
import ../tests/accuracy { largest, promised_error }

const names: [Str; 6] = ["a", "b", "c", "d", "e", "f"]

// Small whole coordinates often make null vectors. The length is a power of two, so the product is
// exact.
fn draw_product(edit rng: random.Rng, length: F64) -> Multivector<F64> {
  axes = List.filled_by(2 + rng.below(5), index => (names[index], Square.all[rng.below(3)]))
  space = Algebra<F64>.new(axes)
  var product = space.one()
  for _ in 0..=rng.below(6) {
    coordinates = axes.map(((_, square)) => {
      F64(rng.below(5) - 2) * if square == :zero { length } else { 1.0 }
    })

    product = product.times(space.vector(coordinates))
  }

  product
}

// These are the hardest: there are two null axes or more, and only some of the vectors are long.
fn draw_mixed_product(edit rng: random.Rng) -> Multivector<F64> {
  squares: List<Square> = [:one, :minus_one, :zero, :one, :zero, Square.all[rng.below(3)]]
  space = Algebra<F64>.new(List.filled_by(6, index => (names[index], squares[index])))
  var product = space.one()
  for _ in 0..=rng.below(6) {
    length = if rng.below(2) == 0 { 0.0 } else { F64(2.0).powi(30) }
    coordinates = squares.map(square => {
      F64(rng.below(7) - 3) * if square == :zero { length } else { 1.0 }
    })

    product = product.times(space.vector(coordinates))
  }

  product
}

fn has_factors(value: Multivector<F64>) -> Bool {
  factors = value.geometric_factors() else return false
  factors.vectors.all(vector => vector.grades() == [1])
    and largest(factors.product(value.algebra).minus(value)) <= promised_error * largest(value)
}

fn main() -> u8 {
  var rng = random.new(1), missed = 0
  for _ in 0..100_000 {
    length = F64(2.0).powi(rng.below(50))
    if not has_factors(draw_product(edit rng, length)) { missed += 1 }
  }

  for _ in 0..20_000 {
    if not has_factors(draw_mixed_product(edit rng)) { missed += 1 }
  }

  Console.print("{missed} products had no factors")
  if missed == 0 { 0 } else { 1 }
}
