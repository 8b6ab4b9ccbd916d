// Each product of floats leaves specks where terms should have cancelled. A call that multiplies
// those again soon has terms of every grade, and in a wide algebra it would never finish.

import multivector { Algebra, Multivector, Square }
import random
import ./samples
import ./wide_samples

// Nine axes leave room for grades that the values don't have.
fn draw_algebra(edit rng: random.Rng) -> Algebra<F64> {
  var squares = List.filled(9, Square.all[rng.below(2)])
  for place in wide_samples.places(9, rng.below(4), edit rng) { squares[place] = :zero }
  wide_samples.algebra<F64>(squares)
}

fn draw_vectors(space: Algebra<F64>, count: Size, edit rng: random.Rng) -> List<Multivector<F64>> {
  List.filled_by(count, _ => samples.draw_vector(space, edit rng))
}

// About one draw in 50,000 has more rounding than is taken for noise, and keeps its specks.
fn expect_seldom_specks<E>(has_specks: fn() -> Bool fails E) fails E {
  var count = 0
  for _ in 0..6 {
    if has_specks() { count += 1 }
  }

  expect count <= 1
}

test "an inverse has only the grades that it has with exact scalars" (seed: u64) {
  var rng = random.new(seed)
  expect_seldom_specks(() => {
    space = draw_algebra(edit rng)
    vectors = draw_vectors(space, 1 + rng.below(3), edit rng)
    [samples.geometric_product(space, vectors), space.scalar(2.0).plus(vectors[0])].any(value => {
      (value.inverse() else panic("it has an inverse")).grades() != value.grades()
    })
  })
}

test "the dual of a float vector in 24 axes has geometric factors" {
  var rng = random.new(1)
  space = wide_samples.algebra<F64>([:one; 24])
  value = samples.draw_vector(space, edit rng).dual()
  factors = value.geometric_factors() else panic("a blade is a product")
  expect factors.vectors.size == 23 and samples.is_close(factors.product(space), value, 1e-11)
}

test "a blade's geometric factors multiply back to its one grade" (seed: u64) {
  var rng = random.new(seed)
  expect_seldom_specks(() => {
    space = draw_algebra(edit rng)
    blade = samples.outer_product(space, draw_vectors(space, 1 + rng.below(2), edit rng)).dual()
    factors = blade.geometric_factors() else panic("a blade is a product")
    factors.product(space).grades() != blade.grades()
  })
}
