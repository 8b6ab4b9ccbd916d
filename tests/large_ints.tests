// An Int answer is exact or it's refused. These make each call with coefficients near the limits of
// an Int, and compare it with fractions, which never overflow or round.

import multivector { Algebra, Multivector, NotWhole, Versor }
import multivector/fraction { Fraction }
import multivector/scalar { Overflow, Scalar }
import ./conversions { converted }
import ./samples { Signature, Small, Sum }

// These are where a number, its square or its cube stops fitting, in an Int or in a float.
const edges: [Int; 8] = [
  0,
  1 << 20,
  1 << 21,
  1 << 31,
  3_037_000_500,
  1 << 53,
  1 << 62,
  Int.max_value(),
]

data Large { edge: u8, offset: Small, is_negative: Bool }
type LargeSum = List<(u8, Large)> where it.size <= 4

fn Large.number(self) -> Int {
  size = edges[@edge % 8] - @offset.abs()
  if @is_negative { -size - 1 } else { size }
}

fn value<S: Scalar>(space: Algebra<S>, sum: LargeSum, convert: fn(Int) -> S) -> Multivector<S> {
  var total = space.zero()
  for (bits, large) in sum {
    unit = samples.value(space, Sum { terms: [(bits, 1)] })
    if total.coefficient(unit.components()[0].axes.map(name => name[..])) != S.zero() { continue }
    total = total.plus(unit.scaled(convert(large.number())))
  }

  total
}

fn as_fractions(value: Multivector<Int>) -> Multivector<Fraction> {
  converted(value, n => Fraction(n))
}

fn is_whole(value: Multivector<Fraction>) -> Bool {
  value.components().all(part => part.coefficient.denominator.to_int() == 1)
}

fn fits(value: Multivector<Fraction>) -> Bool {
  value.components().all(part => part.coefficient.numerator.to_int() is not none)
}

type Call =
  | plus
  | minus
  | negated
  | scaled
  | reversed
  | involuted
  | conjugated
  | dual
  | undual
  | metric_dual
  | regressive
  | times
  | outer
  | inner
  | left
  | right
  | scalar_product

// Such a call has no step that could overflow unless its answer does.
fn Call.is_one_step(self) -> Bool {
  self is :plus | :minus | :negated | :scaled | :reversed | :involuted | :conjugated | :dual
    | :undual
}

fn answer<S: Scalar>(call: Call, a: Multivector<S>, b: Multivector<S>) -> Multivector<S> {
  match call {
    :plus => a.plus(b)
    :minus => a.minus(b)
    :negated => a.negated()
    :scaled => a.scaled(b.scalar_part())
    :reversed => a.reversed()
    :involuted => a.involuted()
    :conjugated => a.conjugated()
    :dual => a.dual()
    :undual => a.undual()
    :metric_dual => a.metric_dual()
    :regressive => a.regressive(b)
    :times => a.times(b)
    :outer => a.outer(b)
    :inner => a.inner(b)
    :left => a.left_contraction(b)
    :right => a.right_contraction(b)
    :scalar_product => a.algebra.scalar(a.scalar_product(b))
  }
}

test "arithmetic is exact or overflows" (signature: Signature, left: LargeSum, right: LargeSum) {
  (space, exact_space) = (samples.algebra<Int>(signature), samples.algebra<Fraction>(signature))
  (a, b) = (value(space, left, n => n), value(space, right, n => n))
  exact_a = value(exact_space, left, n => Fraction(n))
  exact_b = value(exact_space, right, n => Fraction(n))
  for call in Call.all {
    exact = answer(call, exact_a, exact_b)
    found = answer(call, a, b) catch Overflow(_) {
      if call.is_one_step() { expect not fits(exact) }
      continue
    }

    expect as_fractions(found) == exact
  }
}

test "a quotient is exact, or it isn't whole or doesn't fit" (
  signature: Signature,
  sum: LargeSum,
  divisor: Large,
) {
  a = value(samples.algebra<Int>(signature), sum, n => n)
  number = each(divisor.number(), -1)
  exact = as_fractions(a).divided_by(Fraction(number))
  found = a.divided_by(number) catch Overflow(_) {
    expect exact is some(quotient) and not fits(quotient)
    return
  }

  whole = if exact is some(quotient) and is_whole(quotient) { exact } else { none }
  expect found.map(as_fractions) == whole
}

test "an overflow is never taken for no inverse or no factors" (
  signature: Signature,
  sum: LargeSum,
) {
  space = samples.algebra<Int>(signature)
  whole = value(space, sum, n => n)
  for a in [whole, whole.even_part(), whole.grade(1), whole.grade(2)] {
    exact = as_fractions(a)
    if (some(a.inverse().map(as_fractions)) catch Overflow(_) { none }) is some(found) {
      expect found
        == if exact.inverse() is some(inverse) and is_whole(inverse) { inverse } else { none }
    }

    if (some(a.outer_factors()) catch Overflow(_) { none }) is some(found) {
      expect (found is not none) == exact.is_blade()
      if found is some(factors) {
        product = samples.outer_product(exact.algebra, factors.vectors.map(as_fractions))
        expect product.scaled(Fraction(factors.scale)) == exact
      }
    }

    if (some(a.geometric_factors()) catch Overflow(_) { none }) is some(found) {
      expect (found is not none) == exact.is_product_of_vectors()
      if found is some(factors) {
        product = samples.geometric_product(exact.algebra, factors.vectors.map(as_fractions))
        expect product.scaled(Fraction(factors.scale, factors.divisor)) == exact
      }
    }
  }
}

test "a reflection is exact, or it isn't whole or overflows" (
  signature: Signature,
  mirror: LargeSum,
  sum: LargeSum,
) {
  space = samples.algebra<Int>(signature)
  (whole, target) = (value(space, mirror, n => n), value(space, sum, n => n))
  for a in [whole.even_part(), whole.grade(1), whole.grade(2)] {
    exact = Versor.new(as_fractions(a)) catch _ {
      expect Versor.new(a) fails _
      continue
    }

    versor = Versor.new(a) catch Overflow(_) { continue }
    expected = exact.apply(as_fractions(target))
    moved = versor.apply(target) catch e {
      if e is NotWhole(_) { expect not is_whole(expected) }
      continue
    }

    expect as_fractions(moved) == expected
  }
}

test "the most negative Int is never negated" {
  plane = Algebra<Int>.euclidean(["x", "y"])
  lowest = plane.term(Int.min_value(), ["x", "y"])
  expect lowest.reversed() fails Overflow {} and lowest.divided_by(-1) fails Overflow {}
  expect lowest.coefficient(["y", "x"]) fails Overflow {}
  expect plane.term(Int.min_value(), ["y", "x"]) fails Overflow {}
  expect lowest.times(plane.pseudoscalar()) fails Overflow {}
  expect lowest.minus(lowest).is_zero() and lowest.involuted() == lowest
}
