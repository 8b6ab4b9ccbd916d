import big { Integer }
import multivector { Algebra, Multivector, Square }
import random
import multivector/fraction { Fraction }
import ./modular { Mod5 }
import ./samples { Signature, Sum }

test "integers divide only when nothing is left over" {
  plane = Algebra<Int>.euclidean(["x", "y"])
  expect plane.vector([4, -6]).divided_by(-2) == plane.vector([-2, 3])
  expect plane.vector([4, -6]).divided_by(each(0, 4)) is none
  expect plane.vector([3, 4]).inverse() is none
  expect plane.pseudoscalar().inverse() == plane.term(1, ["y", "x"])
}

test "inverses that are known" {
  space = Algebra<Fraction>.new([("x", :one), ("t", :minus_one), ("n", :zero)])
  (x, t, n) = (space.axis("x"), space.axis("t"), space.axis("n"))
  expect space.scalar(Fraction(2)).plus(x).inverse().map(found => "{found}") == "2/3 - 1/3 x"
  expect space.one().plus(n).inverse() == space.one().minus(n)
  expect each(space.zero(), n, x.plus(t), x.plus(space.one())).inverse() is none
}

test "an exact inverse multiplies back to one from both sides" (signature: Signature, sum: Sum) {
  space = samples.algebra<Fraction>(signature)
  value = samples.value(space, sum)
  inverse = value.inverse() else return
  expect value.times(inverse) == space.one() and inverse.times(value) == space.one()
}

test "integers have an inverse just when the fractions' is whole" (signature: Signature, sum: Sum) {
  exact = samples.value(samples.algebra<Fraction>(signature), sum).inverse().map(v => "{v}")
  whole = samples.value(samples.algebra<Integer>(signature), sum).inverse().map(v => "{v}")
  if exact is some(text) and not text.contains("/") {
    expect whole == exact
  } else {
    expect whole is none
  }
}

// A value has an inverse just when its products with all the basis blades are independent.
fn has_full_rank(value: Multivector<Mod5>) -> Bool {
  var rows = List<Multivector<Mod5>>()
  for bits in 0..(1 << value.algebra.dimension()) {
    var row = value.times(samples.value(value.algebra, Sum { terms: [(u8(bits), 1)] }))
    for earlier in rows {
      pivot = earlier.components()[0]
      found = row.coefficient(pivot.axes.map(name => name[..]))
      row = row.scaled(pivot.coefficient).minus(earlier.scaled(found))
    }

    if row.is_zero() { return false }
    rows.push(row)
  }

  true
}

test "an inverse is found whenever there is one" (signature: Signature, sum: Sum) {
  value = samples.value(samples.algebra<Mod5>(signature), sum)
  expect (value.inverse() is not none) == has_full_rank(value)
}

test "floats of any size have an inverse just when fractions do" (signature: Signature, sum: Sum) {
  exact = samples.value(samples.algebra<Fraction>(signature), sum).inverse()
  space = samples.algebra<F64>(signature)
  for scale in [1.0, 0.1, 1e-200, 1e200] {
    value = samples.value(space, sum).scaled(scale)
    found = value.inverse()
    expect (found is none) == (exact is none)
    if found is some(inverse) {
      expect samples.is_close(value.times(inverse), space.one(), 1e-9)
    }
  }
}

test "floats that aren't finite, or are null but for rounding, have no inverse" {
  space = Algebra<F64>.new([("x", :one), ("y", :one), ("t", :minus_one)])
  expect space.vector([1.0, each(F64.infinity(), 0.0 / 0.0), 0.0]).inverse() is none
  angle = F64(each(1..20))
  expect space.vector([angle.cos(), angle.sin(), 1.0]).inverse() is none
}

test "a long translation has an inverse" {
  line = Algebra<Int>.new([("x", :one), ("w", :zero)])
  shift = line.term(1 << 60, ["x", "w"])
  expect line.one().plus(shift).inverse() == line.one().minus(shift)
}

test "the inverse of a float vector is a vector" {
  space = samples.with_squares<F64>([:one; 6])
  value = space.vector([0.1, 0.2, 0.3, 0.5, 0.7, F64(each(1..=20)) / 10.0])
  expect value.inverse().map(inverse => inverse.grades()) == [1]
}

test "a float value with a boost and null axes has an inverse" {
  space = samples.with_squares<F64>([:one, :one, :minus_one, :zero, :zero, :zero])
  value = samples.geometric_product(space, [
    space.vector([0.6, 0.8, 0.9999, 0.1, 0.2, 0.3]),
    space.vector([0.7, -0.3, 0.1, 0.5, -0.4, 0.9]),
    space.scalar(2.0).plus(space.axis("a")),
  ])
  expect value.inverse() is some(inverse)
    and samples.is_close(value.times(inverse), space.one(), 1e-9)
}

test "a product of floats that have inverses has one, in any signature" (seed: u64) {
  var rng = random.new(seed)
  others =
    List.filled_by(4, _ => if rng.below(2) == 0 { Square.zero } else { Square.all[rng.below(2)] })
  space = samples.with_squares<F64>(others + [Square.one, Square.minus_one])
  (x, t) = (space.axis("e"), space.axis("f"))
  gap = F64(10.0).powi(-1 - rng.below(6))
  var value = space.scalar(2.0).plus(x).times(x.plus(t.scaled(1.0 - gap)))
  for _ in 0..rng.below(4) {
    value = value.times(x.scaled(2.0).plus(samples.draw_vector(space, edit rng)))
  }

  inverse = value.inverse() else panic("it has an inverse")
  expect samples.is_close(value.times(inverse), space.one(), 1e-10 / gap)
}
