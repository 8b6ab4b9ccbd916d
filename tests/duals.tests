import multivector { Algebra }
import ./samples { Coordinates, Signature, Sum }

test "the dual of an outer product in space is the cross product" {
  space = Algebra<Int>.euclidean(["x", "y", "z"])
  area = space.vector([1, 2, 3]).outer(space.vector([4, 5, 6]))
  expect area.dual() == space.vector([-3, 6, -3]) and area.metric_dual() == area.dual()
}

test "a dual can be undone in any signature" (signature: Signature, sum: Sum) {
  value = samples.value(samples.algebra<Int>(signature), sum)
  expect value.dual().undual() == value and value.undual().dual() == value
}

test "a product of axes and its dual make the whole space" (signature: Signature, bits: u8) {
  space = samples.algebra<Int>(signature)
  blade = samples.value(space, Sum { terms: [(bits, 1)] })
  expect blade.outer(blade.dual()) == space.pseudoscalar()
  norm = blade.scalar_product(blade.reversed())
  expect blade.outer(blade.metric_dual()) == space.pseudoscalar().scaled(norm)
}

test "two planes meet along the vector that they share" (rows: [Coordinates; 3]) {
  space = samples.with_squares<Int>([:one, :zero, :minus_one])
  [common, u, v] = samples.vectors(space, rows) else panic("there are three")
  volume = common.outer(u).outer(v).dual().scalar_part()
  expect common.outer(u).regressive(common.outer(v)) == common.scaled(volume)
}

test "projective lines meet in a point, and points join in a line" {
  // The vector (a, b, c) is the line ax + by + c = 0.
  plane = Algebra<Int>.new([("x", :one), ("y", :one), ("w", :zero)])
  crossing = plane.vector([1, 0, -2]).outer(plane.vector([0, 1, -3]))
  expect crossing.dual() == plane.vector([2, 3, 1])
  origin = plane.axis("w").undual()
  expect origin.regressive(crossing) == plane.vector([-3, 2, 0])
}
