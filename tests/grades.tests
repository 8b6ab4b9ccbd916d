import multivector { Algebra }
import ./samples { Coordinates, Signature, Sum }

test "parts are selected by grade" {
  space = Algebra<Int>.euclidean(["x", "y", "z"])
  value = space.scalar(5).plus(space.vector([1, 0, 2])).plus(space.pseudoscalar())
  expect value.grades() == [0, 1, 3] and space.zero().grades().is_empty()
  expect "{value.grade(1)}" == "x + 2 z" and value.grade(each(-1, 2, 99)).is_zero()
  expect "{value.even_part()}" == "5" and "{value.odd_part()}" == "x + 2 z + x^y^z"
}

test "each product is one grade of the geometric product" (
  signature: Signature,
  left: Sum,
  right: Sum,
) {
  space = samples.algebra<Int>(signature)
  (whole_a, whole_b) = (samples.value(space, left), samples.value(space, right))
  expect whole_a.scalar_product(whole_b) == whole_a.times(whole_b).scalar_part()
  for r in whole_a.grades() {
    for s in whole_b.grades() {
      (a, b) = (whole_a.grade(r), whole_b.grade(s))
      product = a.times(b)
      expect a.outer(b) == product.grade(r + s)
      expect a.inner(b) == product.grade((r - s).abs())
      expect a.left_contraction(b) == product.grade(s - r)
      expect a.right_contraction(b) == product.grade(r - s)
    }
  }
}

test "the involutions reverse or negate a product's vectors" (
  signature: Signature,
  rows: List<Coordinates>,
) {
  space = samples.algebra<Int>(signature)
  vectors = samples.vectors(space, rows)
  product = samples.geometric_product(space, vectors)
  expect product.reversed() == samples.geometric_product(space, vectors.reversed())
  expect product.involuted() == samples.geometric_product(space, vectors.map(v => v.negated()))
  expect product.conjugated() == product.reversed().involuted()
}
