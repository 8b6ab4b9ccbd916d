import big { Integer }
import multivector { Algebra, Multivector, Square, Versor }
import multivector/fraction { Fraction }
import multivector/scalar { Overflow, Scalar }
import ./notation { mixed, sum }
import ./samples { Coordinates, Signature }

fn ints(terms: [(Int, Str)]) -> Multivector<Int> { sum(mixed<Int>(), terms) }

fn fractions(terms: [(Int, Str)]) -> Multivector<Fraction> {
  sum(mixed<Fraction>(), terms.map(term => (Fraction(term.0), term.1)))
}

fn is_multiple<S: Scalar>(turn: Versor<S>, expected: Multivector<S>) -> Bool {
  turn.value.scaled(expected.scalar_part()) == expected.scaled(turn.value.scalar_part())
}

test "integers turn between vectors of different lengths" {
  turn = ints([(2, "x")]).turn_to(ints([(3, "x"), (4, "y")]))
  expect is_multiple(turn, ints([(2, ""), (-1, "x y")]))
  expect "{turn.apply(ints([(5, "x"), (1, "z")]))}" == "3 x + 4 y + z"
}

test "lengths needn't be rational if their ratio is" {
  (from, to) = (ints([(1, "x"), (1, "y")]), ints([(1, "y"), (1, "z")]))
  turn = from.turn_to(to)
  expect is_multiple(turn, ints([(3, ""), (-1, "x y"), (-1, "x z"), (-1, "y z")]))
  expect turn.apply(from) == to
  pole = ints([(1, "x"), (-1, "y"), (1, "z")])
  expect turn.apply(pole) == pole
  expect from.turn_to(pole) fails :irrational
}

test "a turn may translate, boost, or move axes that square to minus one" {
  shift = fractions([(1, "x")]).turn_to(fractions([(1, "x"), (3, "w")]))
  expect is_multiple(shift, fractions([(2, ""), (-3, "x w")]))
  third = Versor.new(fractions([(1, "")])).blend(shift, Fraction(1, 3))
  expect "{third.apply(fractions([(1, "x")]))}" == "x + w"

  boost = fractions([(1, "u")]).turn_to(fractions([(5, "u"), (3, "v")]))
  expect is_multiple(boost, fractions([(3, ""), (-1, "u v")]))
  expect "{boost.apply(fractions([(4, "u")]))}" == "5 u + 3 v"

  (p, q) = (fractions([(1, "p")]), fractions([(1, "q")]))
  expect p.turn_to(q).apply(p) == q and p.turn_to(q).apply(q) == p.negated()
}

test "parallel vectors give no motion or are opposite, whatever they square to" {
  from = each(ints([(1, "x")]), ints([(-1, "p")]), ints([(1, "w")]), ints([(1, "u"), (-1, "v")]))
  expect from.turn_to(from.scaled(7)).value == from.algebra.one()
  expect from.turn_to(from.scaled(-2)) fails :opposite
}

test "integers that aren't directions are refused" {
  expect ints([]).turn_to(ints([(1, "x")])) fails :zero_vector
  expect ints([(1, "x")]).turn_to(ints([(1, "x y")])) fails :not_a_vector
  expect ints([(1, ""), (1, "x")]).turn_to(ints([(1, "y")])) fails :not_a_vector
}

test "a pair with no turn says why" {
  (u, light) = (ints([(1, "u")]), ints([(1, "u"), (1, "v")]))
  expect u.turn_to(ints([(1, "v")])) fails :unlike_squares
  expect u.turn_to(light) fails :unlike_squares
  expect light.turn_to(u) fails :unlike_squares
  expect light.turn_to(ints([(1, "x"), (1, "v")])) fails :no_turn
  expect light.turn_to(ints([(1, "w")])) fails :no_turn
  expect u.turn_to(ints([(-1, "u"), (1, "w")])) fails :no_turn
  expect u.turn_to(ints([(-2, "u"), (1, "v")])) fails :no_turn
}

test "a rotation that can't be blended isn't a turn" {
  (from, to) = (ints([(4, "u")]), ints([(-5, "u"), (3, "v")]))
  jump = ints([(1, ""), (3, "u v")])
  expect jump.apply(from) == to
  expect jump.logarithm() fails :no_logarithm
  expect from.turn_to(to) fails :no_turn
}

test "Ints overflow only if the turn itself is too large" {
  (least, most) = (Int.min_value(), Int.max_value())
  expect is_multiple(ints([(least, "x")]).turn_to(ints([(most, "y")])), ints([(1, ""), (1, "x y")]))
  (from, to) = (ints([(1 << 30, "x"), (1, "y")]), ints([(1, "x"), (1 << 30, "y")]))
  expect is_multiple(from.turn_to(to), ints([((1 << 30) + 1, ""), (1 - (1 << 30), "x y")]))
  expect ints([(most, "x"), (1, "y")]).turn_to(ints([(most, "x"), (1, "z")])) fails Overflow {}

  space = Algebra<Integer>.euclidean(["x", "y", "z"])
  long = space.vector([most, 1, 0].map(n => Integer.from_int(n)))
  other = space.vector([most, 0, 1].map(n => Integer.from_int(n)))
  expect long.turn_to(other).apply(long) == other
}

// Reflecting by a vector, and then by the one halfway to another of its length, is the same turn.
test "an exact turn is what two mirrors give" (
  signature: Signature,
  first: Coordinates,
  second: Coordinates,
  third: Coordinates,
) {
  space = samples.algebra<Fraction>(signature)
  (from, mirror) = (samples.vector(space, first), samples.vector(space, second))
  if from.times(mirror).inverse() is none { return }
  to = mirror.apply(from).scaled(Fraction(each(1, -1)))
  plane = from.outer(to)
  if plane.is_zero() { return }

  (short, long) = (from.scaled(Fraction(5, 6)), to.scaled(Fraction(7, 4)))
  expected = from.plus(to).times(from)
  if expected.scalar_product(expected.reversed()).numerator.sign() <= 0 {
    expect short.turn_to(long) fails :no_turn
    return
  }

  turn = short.turn_to(long)
  expect is_multiple(turn, expected) and turn.apply(from) == to
  aside = plane.left_contraction(plane.outer(samples.vector(space, third)))
  expect turn.apply(aside) == aside
}
