// Turns with a user's own scalars, which give no signs or square roots.

import multivector { Algebra }
import ./modular { Mod5 }
import ./notation { mixed }
import ./rounded_scalar { Rounded }
import ./samples { Coordinates, Signature }

test "a user's scalars turn a vector to another of its length" (
  signature: Signature,
  first: Coordinates,
  second: Coordinates,
) {
  space = samples.algebra<Mod5>(signature)
  from = samples.vector(space, first)
  to = each(samples.vector(space, second), from, from.negated())
  halfway = from.plus(to)
  if from.is_zero() or to.is_zero() {
    expect from.turn_to(to) fails :zero_vector
  } else if from == to {
    expect from.turn_to(to).value == space.one()
  } else if halfway.is_zero() {
    expect from.turn_to(to) fails :opposite
  } else if from.times(from) != to.times(to) {
    expect from.turn_to(to) fails :unequal_lengths
  } else if halfway.times(from).inverse() is none {
    expect from.turn_to(to) fails :no_turn
  } else {
    expect from.turn_to(to).apply(from) == to
    expect not from.turn_to(to).is_reflection()
  }
}

test "a user's scalars that round get a turn only if it arrives" {
  plane = Algebra<Rounded>.euclidean(["x", "y"])
  [x, slanted, behind] = [[1.0, 0.0], [0.6, 0.8 + 1e-12], [-1.0 - 1e-12, 1e-8]].map(
    row => plane.vector(row.map(value => Rounded { value }))
  ) else panic("there are three")
  error = x.turn_to(slanted).apply(x).minus(slanted)
  expect error.components().all(part => part.coefficient.value.abs() <= 1e-10)
  expect x.turn_to(behind) fails :unequal_lengths
}

test "a user's scalars turn between parallel vectors only if they're equal" {
  space = mixed<Rounded>()
  (x, w, two) = (space.axis("x"), space.axis("w"), Rounded { value: 2.0 })
  expect w.turn_to(w).value == space.one()
  expect w.turn_to(w.negated()) fails :opposite
  expect w.turn_to(w.scaled(two)) fails :no_turn
  expect x.turn_to(x.scaled(two)) fails :unequal_lengths
}

test "only vectors have a turn" {
  space = Algebra<Mod5>.euclidean(["x", "y"])
  x = space.axis("x")
  other = each(space.one(), space.pseudoscalar(), space.one().plus(x))
  expect x.turn_to(other) fails :not_a_vector
  expect other.turn_to(x) fails :not_a_vector
}
