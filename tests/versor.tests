import math { pi }
import multivector { Algebra, NotWhole, Square, Versor }
import random
import multivector/fraction { Fraction }
import ./modular { Mod5 }
import ./samples { Coordinates, Signature, Sum }

test "a vector reflects, and a product of two rotates" {
  space = Algebra<Int>.euclidean(["x", "y", "z"])
  (x, point) = (space.axis("x"), space.vector([1, 2, 3]))
  expect x.apply(point) == space.vector([-1, 2, 3])
  expect x.apply(space.pseudoscalar()) == space.pseudoscalar().negated()
  quarter_turn = space.vector([1, 1, 0]).times(x)
  expect quarter_turn.apply(point) == space.vector([-2, 1, 3])
  expect Versor.new(x).is_reflection() and not Versor.new(quarter_turn).is_reflection()
}

test "integers aren't rounded" {
  plane = Algebra<Int>.euclidean(["x", "y"])
  expect plane.vector([1, 2]).apply(plane.vector([5, 0])) == plane.vector([3, -4])
  expect plane.vector([1, 2]).apply(plane.axis("x")) fails NotWhole {}
}

test "two parallel mirrors translate" {
  plane = Algebra<Int>.new([("x", :one), ("y", :one), ("w", :zero)])
  shift = plane.vector([1, 0, -5]).times(plane.axis("x"))
  expect shift.apply(plane.vector([2, 3, 1]).undual()).dual() == plane.vector([12, 3, 1])
}

test "a value that can't reflect or rotate is refused" {
  space = samples.with_squares<Int>([:one; 6])
  a = space.axis("a")
  expect space.scalar(2).plus(a).apply(a) fails :not_a_versor
  expect space.one().plus(space.term(2, ["a", "b", "c", "d"])).apply(a) fails :not_a_versor

  // This one is even, and gives a scalar when it's multiplied by its reverse.
  expect space.one().plus(space.pseudoscalar()).apply(a) fails :not_a_versor
  expect space.zero().apply(a) fails :not_invertible
  light = samples.with_squares<Int>([:one, :minus_one]).vector([1, 1])
  expect light.apply(light) fails :not_invertible
}

test "a long translation neither hides a fault nor counts as one" {
  space = Algebra<F32>.new([("x", :one), ("y", :one), ("z", :one), ("w", :zero)])
  shift = space.one().plus(space.term(1000.0, ["x", "w"]))
  expect shift.apply(space.axis("y")) == space.axis("y")
  expect shift.plus(space.pseudoscalar()).apply(shift) fails :not_a_versor
}

test "a versor does what its mirrors do in turn" (
  signature: Signature,
  rows: List<Coordinates>,
  start: Coordinates,
) {
  space = samples.algebra<Fraction>(signature)
  point = samples.vector(space, start)
  mirrors = samples.vectors(space, rows).filter(v => v.scalar_product(v) != Fraction(0))
  var expected = point, chain = Versor.new(space.one())
  for mirror in mirrors {
    depth = expected.scalar_product(mirror).divided_by(mirror.scalar_product(mirror)).0
    expected = expected.minus(mirror.scaled(depth.plus(depth)))
    chain = chain.then(Versor.new(mirror))
  }

  expect samples.geometric_product(space, mirrors.reversed()).apply(point) == expected
  expect chain.apply(point) == expected and chain.inverse().apply(expected) == point
}

test "whatever is accepted keeps products and grades" (
  signature: Signature,
  rows: List<Coordinates>,
  sums: [Sum; 3],
) {
  space = samples.algebra<Fraction>(signature)
  [a, b, c] = sums.map(sum => samples.value(space, sum)) else panic("there are three")
  for value in [c, samples.geometric_product(space, samples.vectors(space, rows))] {
    versor = Versor.new(value) catch _ { continue }
    expect versor.apply(a.times(b)) == versor.apply(a).times(versor.apply(b))
    expect versor.apply(a).scalar_product(versor.apply(b)) == a.scalar_product(b)
    expect versor.apply(a).grades() == a.grades()
  }
}

test "a thousand small turns in floats make a whole one" {
  space = Algebra<F64>.euclidean(["x", "y", "z", "w"])
  plane = space.vector([0.6, 0.8, 0.0, 0.0]).outer(space.vector([0.0, 0.0, 0.28, 0.96]))
  half_angle = pi / 1000.0
  rotor = space.scalar(half_angle.cos()).minus(plane.scaled(half_angle.sin()))
  step = Versor.new(rotor.scaled(each(1.0, 1e200, 1e-200)))
  var turn = step
  for _ in 1..1000 { turn = turn.then(step) }
  point = space.vector([1.0, 2.0, 3.0, 4.0])
  expect samples.is_close(turn.apply(point), point, 1e-11) and step.apply(point).grades() == [1]
}

test "a very long translation doesn't change a length" {
  space = Algebra<F32>.new([("x", :one), ("y", :one), ("z", :one), ("w", :zero)])
  shift = space.one().plus(space.term(2e22, ["x", "w"]))
  across = space.vector([0.0, 0.6, 0.8, 0.0])
  expect shift.apply(across) == across
}

test "how far a versor translates has no say in how it turns" (seed: u64) {
  var rng = random.new(seed)
  space = samples.with_squares<F64>([:one, :one, :one, :zero])
  null = space.axis("d")
  distance = F64(10.0).powi(rng.below(290))
  var near = space.one(), far = space.one(), chain = Versor.new(space.one())
  for _ in 0..=rng.below(4) {
    mirror = samples.draw_vector(space, edit rng)
    shifted = mirror.plus(null.scaled(distance))
    (near, far) = (mirror.times(near), shifted.times(far))
    chain = chain.then(Versor.new(shifted))
  }

  // An outer product with the null axis leaves out the terms that a translation changes.
  size = F64(10.0).powi(-rng.below(290))
  target = samples.draw_vector(space, edit rng).scaled(size)
  for moved in [far.apply(target), chain.apply(target)] {
    expect samples.is_close(moved.outer(null), near.apply(target).outer(null), 1e-10 * size)
  }
}

test "a long chain of turns doesn't change a length" {
  space = Algebra<F32>.euclidean(["x", "y", "z", "w"])
  turn = space.one().plus(space.term(0.01, ["x", "y"]))
  step = Versor.new(turn.plus(space.pseudoscalar().scaled(1e-5)))
  var chain = step
  for _ in 0..20_000 { chain = chain.then(step) }
  moved = chain.apply(space.axis("x"))
  expect (moved.scalar_product(moved) - 1.0).abs() <= 1e-5
}

test "a turn that's doubled again and again is still a versor" (seed: u64) {
  var rng = random.new(seed)
  var squares = List.filled(4 + rng.below(3), Square.all[rng.below(2)])
  for _ in 0..rng.below(2) { squares[rng.below(squares.size)] = :zero }
  space = samples.with_squares<F64>(squares)
  mirrors = List.filled_by(1 + rng.below(6), _ => samples.draw_vector(space, edit rng))
  var chain = Versor.new(samples.geometric_product(space, mirrors))
  for _ in 0..60 { chain = chain.then(chain) }
  chain = chain.then(Versor.new(mirrors[0]))

  (a, b) = (samples.draw_vector(space, edit rng), samples.draw_vector(space, edit rng))
  expect (chain.apply(a).scalar_product(chain.apply(b)) - a.scalar_product(b)).abs() <= 1e-13
  expect Versor.new(chain.value) succeeds
}

test "a chain of floats is the product of its mirrors" (
  signature: Signature,
  rows: List<Coordinates>,
) {
  space = samples.algebra<F64>(signature)
  mirrors = samples.vectors(space, rows).filter(v => v.scalar_product(v) != 0.0)

  // Small whole coordinates make this product exact.
  whole = Versor.new(samples.geometric_product(space, mirrors.reversed()))
  var chain = Versor.new(space.one())
  for mirror in mirrors { chain = chain.then(Versor.new(mirror)) }
  expect [whole.value, whole.value.negated()].any(
    value => samples.is_close(chain.value, value, 1e-10)
  )
}

test "a chain is exact with scalars that don't say they are" (
  signature: Signature,
  rows: List<Coordinates>,
  start: Coordinates,
) {
  space = samples.algebra<Mod5>(signature)
  point = samples.vector(space, start)
  var expected = point, chain = Versor.new(space.one())
  for mirror in samples.vectors(space, rows).filter(v => not v.times(v).is_zero()) {
    (expected, chain) = (mirror.apply(expected), chain.then(Versor.new(mirror)))
  }

  expect chain.apply(point) == expected
}
