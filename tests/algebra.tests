import multivector { Algebra, AxisError, Component, NotWhole, VersorError }
import multivector/scalar { Overflow }

expect Algebra<Int>.euclidean(["x", "y", "x"]) fails :repeated_axis("x")
expect Algebra<Int>.euclidean(["x", " "]) fails :blank_name
expect Algebra<Int>.euclidean(["x"]).axis("y") fails :unknown_axis("y")
expect Algebra<Int>.euclidean(["x"]).term(1, ["x", "x"]) fails :repeated_axis("x")

test "an algebra has from 0 to 64 axes" {
  owned = List.filled_by(65, index => "e{index}")
  names = owned.map(name => name[..])
  expect "{Algebra<Int>.euclidean([]).pseudoscalar()}" == "1"
  largest = Algebra<Int>.euclidean(names[..64])
  expect largest.pseudoscalar().coefficient(names[..64]) == 1
  expect "{largest.term(2, ["e63", "e0"])}" == "-2 e0^e63"
  expect Algebra<Int>.euclidean(names) fails :too_many_axes(65)
}

test "algebras are equal if their axes are" {
  plane = Algebra<Int>.euclidean(["x", "y"])
  expect plane == Algebra<Int>.new([("x", :one), ("y", :one)])
  expect plane != Algebra<Int>.new([("x", :one), ("y", :zero)])
  expect plane != Algebra<Int>.euclidean(["y", "x"])
}

test "a value can be read back and printed" {
  space = Algebra<Int>.euclidean(["x", "y", "z"])
  value = space.term(3, ["y", "x"]).plus(space.vector([1, 0, -1])).plus(space.scalar(-2))
  expect "{value}" == "-2 + x - z - 3 x^y"
  expect value.coefficient(["x", "y"]) == -3 and value.coefficient(["y", "x"]) == 3
  expect value.coefficient(["y"]) == 0 and value.scalar_part() == -2
  expect value.components().last() == Component { coefficient: -3, axes: ["x", "y"] }
}

test "terms that cancel are dropped" {
  plane = Algebra<F64>.euclidean(["x", "y"])
  value = plane.vector([1.5, 2.0])
  expect value.minus(plane.vector([0.5, 2.0])) == plane.axis("x")
  expect value.plus(value.negated()).is_zero() and "{value.scaled(0.0)}" == "0"
}

test "an Int that overflows is a failure" {
  line = Algebra<Int>.euclidean(["x"])
  expect line.vector([Int.max_value()]).plus(line.axis("x")) fails Overflow {}
  expect line.vector([Int.min_value()]).negated() fails Overflow {}
}

test "each failure says what's wrong" {
  expect "{AxisError.too_many_axes(65)}" == "an algebra has at most 64 axes, and not 65"
  expect "{AxisError.blank_name}" == "an axis needs a name"
  expect "{AxisError.repeated_axis("x")}" == "the axis x is named twice"
  expect "{AxisError.unknown_axis("y")}" == "there's no axis named y"
  expect "{VersorError.not_a_versor}".contains("isn't a product of vectors")
  expect "{VersorError.not_invertible}".contains("has no inverse")
  expect "{NotWhole {}}".contains("use Fraction") and "{Overflow {}}".contains("use big.Integer")
}
