// Stray terms that are small enough to be rounding error, and those that aren't.

import multivector { Multivector, Versor }
import multivector/fraction { Fraction }
import ./notation { rigid, sum }
import ./samples

fn vector(x: F64, y: F64, z: F64) -> Multivector<F64> { rigid<F64>().vector([x, y, z, 0.0]) }

test "a vector that's reflected by multiplying out is a blade" {
  mirror = vector(0.1, 0.2, 0.3)
  value = mirror.times(vector(0.4, 0.5, 0.7)).times(mirror)
  expect value.grades() == [1, 3] and value.is_blade()
  factors = value.outer_factors() else panic("it's a blade")
  expect factors.vectors.size == 1
  expect samples.is_close(factors.product(value.algebra), vector(0.014, 0.07, 0.112), 1e-11)
}

test "an area with a speck is a blade at any scale, and keeps the speck" {
  value = sum(rigid<F64>(), [(1e-17, ""), (1.0, "x y")])
  expect value.scaled(each(1.0, 1e200, 1e-200)).outer_factors() is some(factors)
    and factors.vectors.size == 2
  expect "{value}" == "{1e-17} + x^y" and value != sum(rigid<F64>(), [(1.0, "x y")])
  expect not sum(rigid<F64>(), [(1e-6, ""), (1.0, "x y")]).is_blade()
}

test "a scalar with a speck is a blade of no vectors" {
  expect sum(rigid<F64>(), [(1.0, ""), (1e-17, "x y")]).outer_factors() is some(factors)
    and factors.vectors.is_empty()
    and factors.scale == 1.0
}

test "a rotation with an odd speck factors and rotates" {
  value = sum(rigid<F64>(), [(1.0, ""), (-1.0, "x y"), (1e-17, "z")])
  expect value.is_product_of_vectors()
  expect value.geometric_factors() is some(factors)
    and samples.is_close(factors.product(value.algebra), value, 1e-10)
  expect not Versor.new(value).is_reflection()
  moved = value.apply(vector(1.0, 2.0, 3.0))
  expect samples.is_close(moved, vector(-2.0, 1.0, 3.0), 1e-9) and moved.grades() == [1]

  faulty = sum(rigid<F64>(), [(1.0, ""), (-1.0, "x y"), (1e-6, "z")])
  expect Versor.new(faulty) fails :not_a_versor
  expect faulty.geometric_factors() is none
}

test "a vector with an even speck reflects" {
  mirror = Versor.new(sum(rigid<F64>(), [(1e-17, ""), (1.0, "x")]))
  expect mirror.is_reflection()
  expect samples.is_close(mirror.apply(vector(1.0, 2.0, 3.0)), vector(-1.0, 2.0, 3.0), 1e-9)
}

test "32-bit floats have larger specks" {
  expect sum(rigid<F32>(), [(1e-6, ""), (1.0, "x y")]).is_blade()
  expect not sum(rigid<F32>(), [(0.01, ""), (1.0, "x y")]).is_blade()
}

test "a long translation makes no speck of the terms without its null axis" {
  shift = sum(rigid<F64>(), [(1.0, ""), (1e12, "x w")])
  expect Versor.new(shift) succeeds
  expect not shift.is_blade()

  faulty = shift.plus(vector(0.0, 1.0, 0.0))
  expect Versor.new(faulty) fails :not_a_versor
  expect faulty.geometric_factors() is none
}

test "fractions have no specks" {
  one = Fraction(1)
  tiny = Fraction(1, 1_000_000_000_000_000).times(Fraction(1, 1_000_000_000_000_000))
  expect not sum(rigid<Fraction>(), [(tiny, ""), (one, "x y")]).is_blade()

  faulty = sum(rigid<Fraction>(), [(one, ""), (Fraction(-1), "x y"), (tiny, "z")])
  expect Versor.new(faulty) fails :not_a_versor
  expect faulty.geometric_factors() is none
}

test "specks of the value's own grade or parity don't add up to a fault" {
  area = sum(rigid<F64>(), [(1.0, "x y"), (1.0, "x z"), (9e-11, "y w"), (-9e-11, "z w")])
  expect area.is_blade()

  turn = sum(rigid<F64>(), [(1.0, ""), (-1.0, "x y"), (9e-11, "x y z w")])
  expect turn.is_product_of_vectors()
  expect samples.is_close(turn.apply(vector(1.0, 2.0, 3.0)), vector(-2.0, 1.0, 3.0), 1e-9)
}

test "a very small turn still turns, with or without a speck" {
  turn = sum(rigid<F64>(), [(1.0, ""), (-1e-12, "x y"), (each(0.0, 1e-17), "z")])
  expect turn.apply(vector(1.0, 0.0, 0.0)) == vector(1.0, 2e-12, 0.0)
}

test "parallel planes meet in a blade, though all its terms with no null axis are rounding" {
  line = rigid<F64>().vector([0.1, 0.2, 0.7, 1.0]).outer(rigid<F64>().vector([0.3, 0.6, 2.1, 2.0]))
  expect line.coefficient(["x", "z"]) != 0.0 and line.is_blade()
}
