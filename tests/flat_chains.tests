// Chains and blends of floats that stay in one plane, among many axes. Applying one takes time for
// each pair of its terms, so it mustn't have more than a single turn does.

import multivector { Multivector, Square, Versor }
import random
import multivector/scalar { Scalar }
import ./accuracy { error, promised_error, promised_f32_error }
import ./conversions { rounded, to_f32, to_f64 }
import ./samples
import ./wide_samples { euclidean, plane, vector_of }

// The vectors (1, 1, 1, ...) and (1, 2, 3, ...), which leave the last two axes unused.
fn ones_and_counts(count: Size) -> (Multivector<F64>, Multivector<F64>) {
  space = euclidean<F64>(count + 2)
  ones = vector_of(space, at => if at < count { 1.0 } else { 0.0 })
  (ones, vector_of(space, at => if at < count { F64(at + 1) } else { 0.0 }))
}

fn with_length_of(model: Multivector<F64>, vector: Multivector<F64>) -> Multivector<F64> {
  vector.scaled((model.scalar_product(model) / vector.scalar_product(vector)).sqrt())
}

test "a turn in 28 axes that's chained with itself is one turn" {
  (a, b) = ones_and_counts(28)
  twice = a.turn_to(b).then(a.turn_to(b))
  expect twice.value.grades() == [0, 2]
  expect error(twice.apply(a), b.scaled(2.0 / 19.0).minus(a)) <= promised_error
}

test "so is its blend with its inverse" {
  (a, b) = ones_and_counts(28)
  blend = a.turn_to(b).blend(a.turn_to(b).inverse(), 0.25)
  expect blend.value.grades() == [0, 2]
  expect error(blend.apply(a), with_length_of(a, a.plus(with_length_of(a, b)))) <= promised_error
}

test "a blend at -1 is one turn, which goes back" {
  space = euclidean<F64>(8)
  (a, b) = (vector_of(space, _ => 1.0), vector_of(space, at => F64(at + 1)))
  back = Versor.new(space.one()).blend(a.turn_to(b), -1.0)
  expect back.value.grades() == [0, 2]
  expect error(back.apply(b), a.scaled(F64(25.5).sqrt())) <= promised_error
}

test "a very small turn in another plane is kept" {
  count = each(2, 10)
  (a, b) = ones_and_counts(count)
  space = a.algebra
  turn = each(a.turn_to(b), Versor.new(space.one().plus(plane(space, 1.0, 0))))
  small = Versor.new(space.one().plus(plane(space, 1e-20, count)))
  [z, u] = wide_samples.names_at([count, count + 1]) else panic("there are two")
  for chain in [turn.then(small), small.then(turn), turn.then(turn).then(small).then(turn)] {
    moved = chain.apply(space.axis(z))
    expect error(moved, space.axis(z)) <= promised_error
    expect moved.coefficient([u]).is_near(-2e-20, 2e-30)
  }
}

test "so is a very small share of a large one" {
  (a, b) = ones_and_counts(10)
  one = a.algebra.one()
  small = Versor.new(one).blend(a.turn_to(b), 1e-20)
  chain = small.then(Versor.new(one.plus(plane(a.algebra, 1.0, 10))))
  axis = a.algebra.axis("e0")
  expect error(chain.apply(axis).outer(axis), small.apply(axis).outer(axis)) <= promised_error
}

test "small turns in another plane add up, though each is within the last bits of the chain" {
  (a, b) = ones_and_counts(8)
  (turn, area) = (a.turn_to(b), plane(a.algebra, 4e-7, 0))
  step = Versor.new(to_f32(area.exponential()))
  var chain = Versor.new(to_f32(turn.value))
  for _ in 0..500 { chain = chain.then(step) }
  expected = area.scaled(500.0).exponential().apply(turn.apply(a.algebra.axis("e0")))
  expect error(to_f64(chain.apply(chain.value.algebra.axis("e0"))), expected) <= promised_f32_error
}

type Link = turn | mirror | undo | blend
type Links = List<Link> where it.size <= 8

// Half of these are within a hair of `first`, so that turns to them nearly cancel.
fn draw_in_plane(
  first: Multivector<F64>,
  second: Multivector<F64>,
  edit rng: random.Rng,
) -> Multivector<F64> {
  angle = if rng.below(2) == 0 { 2.0 * rng.float() } else { F64(0.1).powi(rng.below(18)) }
  first.scaled(angle.cos()).plus(second.scaled(angle.sin()))
}

fn expect_flat<S: Scalar>(links: Links, seed: u64, allowed: F64) {
  var rng = random.new(seed), squares = List.filled(8 + rng.below(6), Square.all[rng.below(2)])
  if rng.below(3) == 0 { squares[0] = :zero }
  space = wide_samples.algebra<F64>(squares)
  first = samples.draw_vector(space, edit rng).plus(space.axis("e1"))
  second = samples.draw_vector(space, edit rng).plus(space.axis("e2"))
  from = rounded<S>(first.plus(second))
  start = rounded<S>(samples.draw_vector(space, edit rng))

  var chain = Versor.new(from.algebra.one()), point = start
  for link in links {
    to = rounded<S>(draw_in_plane(first, second, edit rng))
    other = from.turn_to(rounded<S>(draw_in_plane(first, second, edit rng)))
    next = match link {
      :turn => from.turn_to(to).then(other.inverse())
      :mirror => Versor.new(to)
      :undo => chain.inverse()
      :blend => from.turn_to(to).blend(other, S.float_from_f64(3.0 * rng.float() - 1.0))
    }

    (chain, point) = (chain.then(next), next.apply(point))
    expect chain.value.grades().all(grade => grade <= 2)
  }

  expect error(to_f64(chain.apply(start)), to_f64(point)) <= allowed
  expect Versor.new(chain.value) succeeds
}

test "any chain in one plane is one mirror or one turn" (links: Links, seed: u64) {
  expect_flat<F64>(links, seed, promised_error)
  expect_flat<F32>(links, seed, promised_f32_error)
}

test "a long chain stays one turn" {
  (a, b) = ones_and_counts(8)
  step = to_f32(a).turn_to(to_f32(b))
  var chain = step
  for _ in 0..1000 { chain = chain.then(step) }
  for _ in 0..60 { chain = chain.then(chain) }
  expect chain.value.grades() == [0, 2] and chain.value.is_product_of_vectors()
}

test "so does a small turn whose plane is blurred, since its mirrors are nearly parallel" {
  (ones, counts) = ones_and_counts(8)
  mirror = counts.scaled(0.1)
  step = Versor.new(mirror.plus(ones.scaled(each(1e-3, 1e-6, 1e-8))).times(mirror))
  expect step.then(step).then(step).value.grades() == [0, 2]
  expect error(step.then(step).apply(ones), step.apply(step.apply(ones))) <= 1e-15
}
