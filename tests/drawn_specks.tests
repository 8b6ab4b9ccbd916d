// Draws blades and products of vectors in every signature, adds stray terms of every grade, and
// expects each call to answer as it does without them.

import multivector { Algebra, Multivector, Versor }
import random
import ./accuracy { largest, null_count, promised_error }
import ./samples { Coordinates, Signature, Sum }

// A stray term's axes as bits, and its size in hundredths of the promised error.
type Percent = Int where -99 <= it <= 99
data Stray { axes: u8, size: Percent }

// How much a drawn product is stretched as a whole, and its vectors along the axes that square to
// zero. That's by a power of two, which keeps the product exact.
table Stretch | whole: F64 | null: F64 {
  plain       | 1.0        | 1.0
  huge        | 1e200      | 1.0
  tiny        | 1e-200     | 1.0
  far         | 1.0        | 1_099_511_627_776.0
}

fn vectors(space: Algebra<F64>, rows: [Coordinates], stretch: Stretch) -> List<Multivector<F64>> {
  rows.first_items(6).map(row => {
    space.vector(List.filled_by(space.dimension(), at => {
      F64(row[at]) * if space.axes()[at].square == :zero { stretch.null } else { 1.0 }
    }))
  })
}

// Returns a term on these axes that's `share` of the largest term with no more null axes. It's zero
// if the value has a term there already, since that wouldn't be a stray one.
fn stray_term(value: Multivector<F64>, axes: u8, share: F64) -> Multivector<F64> {
  space = value.algebra
  unit = samples.value(space, Sum { terms: [(axes, 1)] })
  names = unit.components()[0].axes
  var scale = 0.0
  for part in value.components() {
    if part.axes == names { return space.zero() }
    if null_count(space, part.axes) <= null_count(space, names) {
      scale = max(scale, part.coefficient.abs())
    }
  }

  unit.scaled(scale * share)
}

fn with_specks(value: Multivector<F64>, strays: [Stray]) -> Multivector<F64> {
  var total = value
  for stray in strays {
    total = total.plus(stray_term(total, stray.axes, F64(stray.size) / 100.0 * promised_error))
  }

  total
}

fn expect_blade(value: Multivector<F64>, vector_count: Int) {
  expect value.is_blade()
  factors = value.outer_factors() else panic("it's a blade")
  expect factors.vectors.map(vector => vector.grades()) == List.filled(vector_count, [1])
  rebuilt = samples.outer_product(value.algebra, factors.vectors).scaled(factors.scale)
  expect samples.is_close(rebuilt, value, promised_error * largest(value))
}

fn expect_product(value: Multivector<F64>) {
  expect value.is_product_of_vectors()
  factors = value.geometric_factors() else panic("it's a product")
  expect factors.vectors.all(vector => vector.grades() == [1]) and factors.divisor == 1.0
  rebuilt = samples.geometric_product(value.algebra, factors.vectors).scaled(factors.scale)
  expect samples.is_close(rebuilt, value, promised_error * largest(value))
}

test "a blade with specks is a blade of as many vectors" (
  signature: Signature,
  rows: List<Coordinates>,
  strays: List<Stray>,
) {
  space = samples.algebra<F64>(signature)
  for stretch in Stretch.all {
    blade = samples.outer_product(space, vectors(space, rows, stretch)).scaled(stretch.whole)
    expect_blade(with_specks(blade, strays), blade.grades().first() else 0)
  }
}

test "a product with specks has factors" (
  signature: Signature,
  rows: List<Coordinates>,
  strays: List<Stray>,
) {
  space = samples.algebra<F64>(signature)
  for stretch in Stretch.all {
    product = samples.geometric_product(space, vectors(space, rows, stretch)).scaled(stretch.whole)
    expect_product(with_specks(product, strays))
  }
}

test "a versor with specks acts as it does without them" (
  signature: Signature,
  rows: List<Coordinates>,
  strays: List<Stray>,
  start: Coordinates,
) {
  space = samples.algebra<F64>(signature)
  for stretch in Stretch.all {
    product = samples.geometric_product(space, vectors(space, rows, stretch)).scaled(stretch.whole)
    value = with_specks(product, strays)
    expected = Versor.new(product) catch :not_invertible {
      expect Versor.new(value) fails :not_invertible
      continue
    }

    versor = Versor.new(value)
    expect versor.is_reflection() == expected.is_reflection()
    expect samples.is_close(versor.value, expected.value, promised_error * largest(expected.value))
    point = samples.vector(space, start)
    expect versor.apply(point).grades() == point.grades()
  }
}

test "a larger stray term is refused, however long the translation" (
  signature: Signature,
  rows: List<Coordinates>,
  axes: u8,
) {
  space = samples.algebra<F64>(signature)
  for stretch in Stretch.all {
    blade = samples.outer_product(space, vectors(space, rows, stretch)).scaled(stretch.whole)
    faulty_blade = blade.plus(stray_term(blade, axes, 1.01 * promised_error))
    if faulty_blade.grades().size > 1 { expect not faulty_blade.is_blade() }

    product = samples.geometric_product(space, vectors(space, rows, stretch)).scaled(stretch.whole)
    faulty = product.plus(stray_term(product, axes, 1.01 * promised_error))
    if faulty.even_part().is_zero() or faulty.odd_part().is_zero() { continue }
    expect not faulty.is_product_of_vectors()
    expect Versor.new(faulty) fails :not_a_versor
  }
}

test "a blade that's rotated or projected by multiplying out is still a blade" (seed: u64) {
  var rng = random.new(seed)
  space = samples.with_squares<F64>(List.filled(3 + rng.below(3), :one))
  rotor = samples.draw_vector(space, edit rng).times(samples.draw_vector(space, edit rng))
  plane = rotor.grade(2)
  var blade = space.one()
  for grade in 1..=2 {
    blade = blade.outer(samples.draw_vector(space, edit rng))
    rotated = rotor.times(blade).times(rotor.reversed())
    projected = blade.left_contraction(plane).times(plane.reversed())
    for value in [rotated, projected] {
      expect_blade(value, grade)
      expect_product(value)
    }
  }
}
