import big { Integer }
import multivector { Algebra }
import multivector/scalar { Overflow }
import ./samples { Coordinates, Signature, Small, Sum }

test "each axis squares to what was declared" {
  space = Algebra<Int>.new([("p", :one), ("m", :minus_one), ("n", :zero)])
  (name, square) = each(("p", 1), ("m", -1), ("n", 0))
  expect space.axis(name).times(space.axis(name)) == space.scalar(square)
}

test "two axes that square to minus one make the quaternions" {
  space = Algebra<Int>.new([("i", :minus_one), ("j", :minus_one)])
  (i, j) = (space.axis("i"), space.axis("j"))
  k = i.times(j)
  expect j.times(i) == k.negated() and j.times(k) == i and k.times(i) == j
  expect k.times(k) == space.scalar(-1)
}

test "the products of two vectors" {
  plane = Algebra<Int>.euclidean(["x", "y"])
  (u, v) = (plane.vector([1, 2]), plane.vector([3, 4]))
  expect "{u.times(v)}" == "11 - 2 x^y" and "{u.outer(v)}" == "-2 x^y"
  expect "{u.inner(v)}" == "11" and u.scalar_product(v) == 11
}

test "products are associative and distributive" (signature: Signature, sums: [Sum; 3]) {
  space = samples.algebra<Int>(signature)
  [a, b, c] = sums.map(sum => samples.value(space, sum)) else panic("there are three")
  expect a.times(b).times(c) == a.times(b.times(c))
  expect a.outer(b).outer(c) == a.outer(b.outer(c))
  expect a.times(b.plus(c)) == a.times(b).plus(a.times(c))
  expect a.minus(b).times(c) == a.times(c).minus(b.times(c))
}

test "the outer product of dependent vectors is zero" (
  signature: Signature,
  rows: List<Coordinates>,
  weights: [Small; 6],
  place: u8,
) {
  space = samples.algebra<Int>(signature)
  var vectors = samples.vectors(space, rows), combination = space.zero()
  for index, vector in vectors {
    combination = combination.plus(vector.scaled(weights[index]))
  }

  vectors.insert(Int(place) % (vectors.size + 1), combination)
  expect samples.outer_product(space, vectors).is_zero()
}

test "the outer product of independent vectors is their determinant" {
  space = Algebra<Int>.euclidean(["x", "y", "z"])
  vectors = [space.vector([2, 0, 1]), space.vector([1, 3, 2]), space.vector([1, 1, 4])]
  expect samples.outer_product(space, vectors) == space.pseudoscalar().scaled(18)
}

test "a product that's too large for an Int fails, and is exact with big integers" {
  small = Algebra<Int>.euclidean(["x"]).vector([1 << 32])
  expect small.times(small) fails Overflow {}
  large = Algebra<Integer>.euclidean(["x"]).vector([Integer.from_int(1 << 32)])
  expect "{large.times(large)}" == "18446744073709551616"
}
