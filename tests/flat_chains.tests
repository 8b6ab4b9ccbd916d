// Chains and blends of floats that stay in one plane, among many axes. Applying one takes time for
// each pair of its terms, so it mustn't have more than a single turn does.

import multivector { Multivector, Versor }
import ./motions { error, promised_error, sum }
import ./wide_samples { euclidean, plane, vector_of }

// The vectors (1, 1, 1, ...) and (1, 2, 3, ...), which leave the last two axes unused.
fn ones_and_counts(count: Size) -> (Multivector<F64>, Multivector<F64>) {
  space = euclidean<F64>(count + 2)
  ones = vector_of(space, at => if at < count { 1.0 } else { 0.0 })
  (ones, vector_of(space, at => if at < count { F64(at + 1) } else { 0.0 }))
}

fn with_length_of(model: Multivector<F64>, vector: Multivector<F64>) -> Multivector<F64> {
  vector.scaled((model.scalar_product(model) / vector.scalar_product(vector)).sqrt())
}

test "a turn in 28 axes that's chained with itself is one turn" {
  (a, b) = ones_and_counts(28)
  twice = a.turn_to(b).then(a.turn_to(b))
  expect twice.value.grades() == [0, 2]
  expect error(twice.apply(a), b.scaled(2.0 / 19.0).minus(a)) <= promised_error
}

test "so is its blend with its inverse" {
  (a, b) = ones_and_counts(28)
  blend = a.turn_to(b).blend(a.turn_to(b).inverse(), 0.25)
  expect blend.value.grades() == [0, 2]
  expect error(blend.apply(a), with_length_of(a, a.plus(with_length_of(a, b)))) <= promised_error
}

test "a very small turn in another plane is kept" {
  count = each(2, 10)
  (a, b) = ones_and_counts(count)
  space = a.algebra
  turn = each(a.turn_to(b), Versor.new(space.one().plus(plane(space, 1.0, 0))))
  small = Versor.new(space.one().plus(plane(space, 1e-20, count)))
  [z, u] = wide_samples.names_at([count, count + 1]) else panic("there are two")
  for chain in [turn.then(small), small.then(turn), turn.then(turn).then(small).then(turn)] {
    moved = chain.apply(space.axis(z))
    expect error(moved, space.axis(z)) <= promised_error
    expect moved.coefficient([u]).is_near(-2e-20, 2e-30)
  }
}
