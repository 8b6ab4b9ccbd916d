// Stray terms that are small enough to be rounding error, and those that aren't.

import multivector { Algebra, Multivector, Versor }
import multivector/fraction { Fraction }
import multivector/scalar { Scalar }
import ./samples

fn xyzw<S: Scalar>() -> Algebra<S> {
  Algebra<S>.new([("x", :one), ("y", :one), ("z", :one), ("w", :zero)])
}

// Adds up terms whose axes are letters, as in `[(1.0, ""), (-1.0, "xy")]` for 1 - x^y.
fn sum<S: Scalar>(terms: [(S, Str)]) -> Multivector<S> {
  space = xyzw<S>()
  var total = space.zero()
  for (coefficient, axes) in terms {
    total = total.plus(space.term(coefficient, List.filled_by(axes.size, at => axes[at..at + 1])))
  }

  total
}

fn vector(x: F64, y: F64, z: F64) -> Multivector<F64> { xyzw<F64>().vector([x, y, z, 0.0]) }

test "a vector that's reflected by multiplying out is a blade" {
  mirror = vector(0.1, 0.2, 0.3)
  value = mirror.times(vector(0.4, 0.5, 0.7)).times(mirror)
  expect value.grades() == [1, 3] and value.is_blade()
  factors = value.outer_factors() else panic("it's a blade")
  expect factors.vectors.size == 1
  expect samples.is_close(factors.product(value.algebra), vector(0.014, 0.07, 0.112), 1e-11)
}

test "an area with a speck is a blade at any scale, and keeps the speck" {
  value = sum<F64>([(1e-17, ""), (1.0, "xy")])
  expect value.scaled(each(1.0, 1e200, 1e-200)).outer_factors() is some(factors)
    and factors.vectors.size == 2
  expect "{value}" == "{1e-17} + x^y" and value != sum<F64>([(1.0, "xy")])
  expect not sum<F64>([(1e-6, ""), (1.0, "xy")]).is_blade()
}

test "a scalar with a speck is a blade of no vectors" {
  expect sum<F64>([(1.0, ""), (1e-17, "xy")]).outer_factors() is some(factors)
    and factors.vectors.is_empty()
    and factors.scale == 1.0
}

test "a rotation with an odd speck factors and rotates" {
  value = sum<F64>([(1.0, ""), (-1.0, "xy"), (1e-17, "z")])
  expect value.is_product_of_vectors()
  expect value.geometric_factors() is some(factors)
    and samples.is_close(factors.product(value.algebra), value, 1e-10)
  expect not Versor.new(value).is_reflection()
  moved = value.apply(vector(1.0, 2.0, 3.0))
  expect samples.is_close(moved, vector(-2.0, 1.0, 3.0), 1e-9) and moved.grades() == [1]

  faulty = sum<F64>([(1.0, ""), (-1.0, "xy"), (1e-6, "z")])
  expect Versor.new(faulty) fails :not_a_versor
  expect faulty.geometric_factors() is none
}

test "a vector with an even speck reflects" {
  mirror = Versor.new(sum<F64>([(1e-17, ""), (1.0, "x")]))
  expect mirror.is_reflection()
  expect samples.is_close(mirror.apply(vector(1.0, 2.0, 3.0)), vector(-1.0, 2.0, 3.0), 1e-9)
}

test "32-bit floats have larger specks" {
  expect sum<F32>([(1e-6, ""), (1.0, "xy")]).is_blade()
  expect not sum<F32>([(0.01, ""), (1.0, "xy")]).is_blade()
}

test "a long translation makes no speck of the terms without its null axis" {
  shift = sum<F64>([(1.0, ""), (1e12, "xw")])
  expect Versor.new(shift) succeeds
  expect not shift.is_blade()

  faulty = shift.plus(vector(0.0, 1.0, 0.0))
  expect Versor.new(faulty) fails :not_a_versor
  expect faulty.geometric_factors() is none
}

test "fractions have no specks" {
  one = Fraction(1)
  tiny = Fraction(1, 1_000_000_000_000_000).times(Fraction(1, 1_000_000_000_000_000))
  expect not sum([(tiny, ""), (one, "xy")]).is_blade()

  faulty = sum([(one, ""), (Fraction(-1), "xy"), (tiny, "z")])
  expect Versor.new(faulty) fails :not_a_versor
  expect faulty.geometric_factors() is none
}

test "specks of the value's own grade or parity don't add up to a fault" {
  area = sum<F64>([(1.0, "xy"), (1.0, "xz"), (9e-11, "yw"), (-9e-11, "zw")])
  expect area.is_blade()

  turn = sum<F64>([(1.0, ""), (-1.0, "xy"), (9e-11, "xyzw")])
  expect turn.is_product_of_vectors()
  expect samples.is_close(turn.apply(vector(1.0, 2.0, 3.0)), vector(-2.0, 1.0, 3.0), 1e-9)
}

test "a very small turn still turns, with or without a speck" {
  turn = sum<F64>([(1.0, ""), (-1e-12, "xy"), (each(0.0, 1e-17), "z")])
  expect turn.apply(vector(1.0, 0.0, 0.0)) == vector(1.0, 2e-12, 0.0)
}

test "parallel planes meet in a blade, though all its terms with no null axis are rounding" {
  line = xyzw<F64>().vector([0.1, 0.2, 0.7, 1.0]).outer(xyzw<F64>().vector([0.3, 0.6, 2.1, 2.0]))
  expect line.coefficient(["x", "z"]) != 0.0 and line.is_blade()
}
