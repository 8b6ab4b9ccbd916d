// Inverts, applies and factors values in algebras of up to 64 axes. Each value lives on a few axes,
// which may be anywhere among the rest, so it has to act as it does in an algebra of just those.

import big { Integer }
import multivector { Algebra, Multivector, Versor }
import random
import multivector/fraction { Fraction }
import multivector/scalar { Scalar }
import ./accuracy { largest, promised_error }
import ./samples { Coordinates, Sum }
import ./wide_samples

// A small algebra, and the positions of its axes in a wide one, in any order.
data Embedding<S: Scalar> { small: Algebra<S>, wide: Algebra<S>, places: List<Int> }

fn Embedding.new(seed: u64) -> Embedding<S> {
  var rng = random.new(seed)
  squares = wide_samples.squares(edit rng)
  var places = wide_samples.places(squares.size, 2 + rng.below(4), edit rng)
  if rng.below(2) == 0 { places.push_unique(squares.size - 1) }
  small = samples.with_squares<S>(places.map(place => squares[place]))
  Embedding { small, wide: wide_samples.algebra<S>(squares), places }
}

fn Embedding.widen(self, value: Multivector<S>) -> Multivector<S> {
  var total = @wide.zero()
  for part in value.components() {
    places = part.axes.map(name => @places[samples.names.find(name) else panic("it's an axis")])
    total = total.plus(@wide.term(part.coefficient, wide_samples.names_at(places)))
  }

  total
}

// The product of all the other axes that don't square to zero. Multiplying by it gives a value a
// high grade, and no more terms.
fn Embedding.other_axes(self) -> Multivector<S> {
  others = List
    .filled_by(@wide.dimension(), place => place)
    .filter(place => not @places.has(place) and @wide.axes()[place].square != :zero)
  @wide.term(S.one(), wide_samples.names_at(others))
}

fn Embedding.product(self, rows: [Coordinates]) -> Multivector<S> {
  samples.geometric_product(@small, samples.vectors(@small, rows))
}

fn Embedding.blade(self, rows: [Coordinates]) -> Multivector<S> {
  samples.outer_product(@small, samples.vectors(@small, rows))
}

test "an inverse is the small algebra's, and multiplies back from both sides" (
  seed: u64,
  sum: Sum,
) {
  spaces = Embedding<Fraction>.new(seed)
  small = samples.value(spaces.small, sum)
  expected = small.inverse().map(inverse => spaces.widen(inverse))
  expect spaces.widen(small).inverse() == expected

  high = spaces.widen(small).times(spaces.other_axes())
  found = high.inverse()
  expect (found is none) == (expected is none)
  if found is some(inverse) {
    expect high.times(inverse) == spaces.wide.one() and inverse.times(high) == spaces.wide.one()
  }
}

test "a versor moves values as it does in the small algebra" (
  seed: u64,
  rows: List<Coordinates>,
  sums: [Sum; 2],
) {
  spaces = Embedding<Fraction>.new(seed)
  target = samples.value(spaces.small, sums[0])
  others = spaces.other_axes()
  for value in [spaces.product(rows), samples.value(spaces.small, sums[1])] {
    small = Versor.new(value) catch refusal {
      expect Versor.new(spaces.widen(value)) fails other and other == refusal
      continue
    }

    versor = Versor.new(spaces.widen(value))
    moved = spaces.widen(small.apply(target))
    expect versor.apply(spaces.widen(target)) == moved
    expect versor.apply(spaces.widen(target).outer(others)) == moved.outer(others)
    expect versor.inverse().apply(moved) == spaces.widen(target)
  }
}

test "a blade of any grade has exact factors" (seed: u64, rows: List<Coordinates>, sum: Sum) {
  spaces = Embedding<Int>.new(seed)
  low = spaces.widen(spaces.blade(rows))
  for blade in [low, low.dual()] {
    factors = blade.outer_factors() else panic("a blade has factors")
    expect factors.vectors.all(vector => vector.grades() == [1])
    expect samples.outer_product(spaces.wide, factors.vectors).scaled(factors.scale) == blade
  }

  area = samples.value(spaces.small, sum).grade(2)
  expect spaces.widen(area).dual().is_blade() == area.outer(area).is_zero()
}

test "a product of vectors has exact factors" (seed: u64, rows: List<Coordinates>) {
  spaces = Embedding<Integer>.new(seed)
  value = spaces.widen(spaces.product(rows))
  factors = value.geometric_factors() else panic("a product has factors")
  expect factors.vectors.all(vector => vector.grades() == [1]) and not factors.divisor.is_zero()
  rebuilt = samples.geometric_product(spaces.wide, factors.vectors).scaled(factors.scale)
  expect rebuilt == value.scaled(factors.divisor)
}

// Expects an inverse that multiplies back to one, to within the promised error.
fn expect_inverse(value: Multivector<F64>) {
  inverse = value.inverse() else panic("it has an inverse")
  tolerance = promised_error * largest(value) * largest(inverse)
  expect samples.is_close(value.times(inverse), value.algebra.one(), tolerance)
}

test "a strong boost in floats has an inverse, whatever the order of its axes" {
  rows: List<Coordinates> = [
    [0, -2, -1, -2, 0, 0],
    [0, -2, -2, 1, 0, 0],
    [-2, -2, 3, 0, 0, 0],
    [0, 0, 1, 0, -1, 0],
  ]
  spaces = Embedding<F64>.new(3)
  boost = spaces.product(rows).scaled(0.1)
  expect_inverse(each(boost, spaces.widen(boost)))
}

test "floats with a speck on the last axes are inverted, applied and factored" (
  seed: u64,
  rows: List<Coordinates>,
) {
  spaces = Embedding<F64>.new(seed)
  space = spaces.wide

  // Tenths are rounded. The speck's grade is higher than that of any real term.
  (blade, product) = (spaces.blade(rows).scaled(0.1), spaces.product(rows).scaled(0.1))
  speck = space.pseudoscalar().scaled(1e-15)
  if not blade.is_zero() {
    factors = spaces.widen(blade).plus(speck).outer_factors() else panic("a blade has factors")
    expect samples.is_close(
      factors.product(space),
      spaces.widen(blade),
      promised_error * largest(blade),
    )
  }

  if product.is_zero() { return }
  value = spaces.widen(product).plus(speck)
  factors = value.geometric_factors() else panic("a product has factors")
  expect samples.is_close(factors.product(space), value, promised_error * largest(value))

  if product.inverse() is none { return }
  expect_inverse(spaces.widen(product))
  point = samples.vector(spaces.small, [1, 2, 3, -1, -2, -3])
  moved = spaces.widen(product.apply(point))

  // A strong boost's norm is a small difference of large squares, which magnifies their rounding.
  magnification = largest(product).powi(2) / product.scalar_product(product.reversed()).abs()
  tolerance = 1e-13 * magnification * largest(moved)
  expect samples.is_close(value.apply(spaces.widen(point)), moved, tolerance)
}
