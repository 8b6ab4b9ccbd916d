// What a multivector needs of its coefficients, and how the usual number types provide it.

pub module

import big { Integer }

// A number type whose multiplication is commutative, and that can divide with a remainder, as
// integers, fractions, floats and the integers modulo a prime can.
pub trait Scalar: Owned + Copy + Equal + Shown {
  // What the arithmetic can fail with. For most types, that's nothing.
  type Failure

  zero() -> Self uses nothing
    claim if Self.is_integer {
      every other: Self { (other == result) == (other.as_int() == 0) }
    }
    claim if Self.is_integer { result.as_int() == 0 }

  one() -> Self uses nothing
    claim if Self.is_integer { result.as_int() == 1 }

  plus(self, other: Self) -> Self fails Self.Failure uses nothing
    claim if succeeds and Self.is_integer { result.as_int() == @as_int() + other.as_int() }

  minus(self, other: Self) -> Self fails Self.Failure uses nothing
    claim if succeeds and Self.is_integer { result.as_int() == @as_int() - other.as_int() }

  times(self, other: Self) -> Self fails Self.Failure uses nothing
    claim if succeeds and Self.is_integer { result.as_int() == @as_int() * other.as_int() }

  // Returns the quotient, and a remainder that's smaller than the divisor, which is never zero. A
  // type that can always divide returns a remainder of zero.
  divided_by(self, divisor: Self) -> (Self, Self) fails Self.Failure uses nothing
    claim if succeeds and Self.is_integer {
      result.0.as_int() * divisor.as_int() + result.1.as_int() == @as_int()
        and result.1.as_int().abs() < divisor.as_int().abs()
    }

  // Whether this is further from zero than `other`. It picks what to divide by, so a type that
  // rounds has to provide it. It's always false for a type that leaves it out, as Fraction does.
  is_larger(self, _other: Self) -> Bool uses nothing { false }

  // Whether this could be just the rounding error of work on numbers as large as `scale`. An exact
  // type leaves it out.
  is_negligible(self, _scale: Self) -> Bool uses nothing {
    claim if Self.is_integer { result == (@as_int() == 0) }

    self == Self.zero()
  }

  // A type that never rounds may say so. Its inverses and factors are then checked by `==`, which
  // is quicker, and the package's claims about exact scalars cover it.
  const is_exact: Bool = false

  // Only this package's own integers give these two. Its claims about integers are stated with
  // them, and its code skips work for integers: `inverse` tests one side, since the other is
  // proved.
  const is_integer: Bool = false
  spec as_int(self) -> Int { 0 }

  // Only this package's own scalars give the rest. The functions take no `self`, so they can't
  // clash with a method that a user's type already has.
  is_known_negative(_value: Self) -> Bool uses nothing { false }

  // Its floats give these, for any work that needs roots, angles, extra digits or the size of their
  // last bit.
  const is_float: Bool = false
  const float_epsilon: F64 = 0.0
  float_to_f64(_value: Self) -> F64 uses nothing { panic("it isn't a float") }
  float_from_f64(_value: F64) -> Self uses nothing { panic("it isn't a float") }

  // Its integers and fractions give these, for turns. A denominator is always positive.
  const has_big_ratio: Bool = false

  big_ratio_of(_value: Self) -> (Integer, Integer) uses nothing {
    claim if Self.is_integer {
      result.0.value() == _value.as_int() and result.1.value() == 1
    }

    panic("it has no ratio")
  }

  whole_from_big(_value: Integer) -> Self fails Self.Failure uses nothing {
    claim if succeeds and Self.is_integer { result.as_int() == _value.value() }

    panic("it has no ratio")
  }
}

pub fn Scalar.negated(self) -> Self fails Self.Failure { Self.zero().minus(self) }

internal fn Scalar.negated_if(self, is_negated: Bool) -> Self fails Self.Failure {
  if is_negated { @negated() } else { self }
}

// A result, or a step on the way to it, doesn't fit in an Int.
pub data Overflow {}

Overflow is Shown {
  fn text(self) -> LogLine {
    "a coefficient doesn't fit in an Int, so use big.Integer scalars"
  }
}

Int is Scalar {
  is_exact = true
  is_integer = true
  spec fn as_int(self) -> Int { self }

  fn zero() -> Int { 0 }
  fn one() -> Int { 1 }
  fn plus(self, other: Int) -> Int fails Overflow { @checked_add(other) else fail Overflow {} }
  fn minus(self, other: Int) -> Int fails Overflow { @checked_sub(other) else fail Overflow {} }
  fn times(self, other: Int) -> Int fails Overflow { @checked_mul(other) else fail Overflow {} }

  fn divided_by(self, divisor: Int) -> (Int, Int) fails Overflow {
    if self == Int.min_value() and divisor == -1 { fail Overflow {} }
    (self / divisor, self % divisor)
  }

  fn is_larger(self, other: Int) -> Bool { i128(self).abs() > i128(other).abs() }
  fn is_known_negative(value: Int) -> Bool { value < 0 }

  has_big_ratio = true
  fn big_ratio_of(value: Int) -> (Integer, Integer) { (Integer.from_int(value), Integer.one()) }
  fn whole_from_big(value: Integer) -> Int fails Overflow { value.to_int() else fail Overflow {} }
}

Integer is Scalar {
  is_exact = true
  is_integer = true
  spec fn as_int(self) -> Int { @value() }

  fn zero() -> Integer {
    zero = Integer.from_int(0)
    prove every other: Integer { (other == zero) == (other.value() == 0) } by {
      other.equals_by_value(zero)
    }

    zero
  }

  fn one() -> Integer { Integer.from_int(1) }
  fn plus(self, other: Integer) -> Integer { @add(other) }
  fn minus(self, other: Integer) -> Integer { @sub(other) }
  fn times(self, other: Integer) -> Integer { @mul(other) }

  fn divided_by(self, divisor: Integer) -> (Integer, Integer) {
    division = @div_rem_truncated(divisor) else panic("the divisor is never zero")
    (division.quotient, division.remainder)
  }

  fn is_larger(self, other: Integer) -> Bool { @magnitude.compare(other.magnitude) > 0 }
  fn is_known_negative(value: Integer) -> Bool { value.negative }

  has_big_ratio = true
  fn big_ratio_of(value: Integer) -> (Integer, Integer) { (value, Integer.one()) }
  fn whole_from_big(value: Integer) -> Integer { value }
}

// The relative errors that count as rounding. Each leaves about a third of the type's digits for
// error that has built up in the caller's own work.
const f64_tolerance = 1e-10
const f32_tolerance: F32 = 1e-4

F64 is Scalar {
  is_float = true
  float_epsilon = F64.epsilon()
  fn float_to_f64(value: F64) -> F64 { value }
  fn float_from_f64(value: F64) -> F64 { value }

  fn zero() -> F64 { 0.0 }
  fn one() -> F64 { 1.0 }
  fn plus(self, other: F64) -> F64 { self + other }
  fn minus(self, other: F64) -> F64 { self - other }
  fn times(self, other: F64) -> F64 { self * other }
  fn divided_by(self, divisor: F64) -> (F64, F64) { (self / divisor, 0.0) }
  fn is_larger(self, other: F64) -> Bool { @abs() > other.abs() }
  fn is_known_negative(value: F64) -> Bool { value < 0.0 }

  fn is_negligible(self, scale: F64) -> Bool {
    @is_finite() and @abs() <= f64_tolerance * scale.abs()
  }
}

F32 is Scalar {
  is_float = true
  float_epsilon = F64(F32.epsilon())
  fn float_to_f64(value: F32) -> F64 { F64(value) }
  fn float_from_f64(value: F64) -> F32 { F32(value) }

  fn zero() -> F32 { 0.0 }
  fn one() -> F32 { 1.0 }
  fn plus(self, other: F32) -> F32 { self + other }
  fn minus(self, other: F32) -> F32 { self - other }
  fn times(self, other: F32) -> F32 { self * other }
  fn divided_by(self, divisor: F32) -> (F32, F32) { (self / divisor, 0.0) }
  fn is_larger(self, other: F32) -> Bool { @abs() > other.abs() }
  fn is_known_negative(value: F32) -> Bool { value < 0.0 }

  fn is_negligible(self, scale: F32) -> Bool {
    @is_finite() and @abs() <= f32_tolerance * scale.abs()
  }
}
