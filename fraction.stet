// Exact fractions of any size. As scalars they never round or overflow, and can always divide.

pub module

import big { Integer }
import ./scalar { Scalar }

// It's kept in lowest terms with a positive denominator, so `==` compares values.
pub type Fraction { pub readonly numerator: Integer, pub readonly denominator: Integer }

Fraction is Equal

Fraction is Shown {
  fn text(self) -> Text {
    if @denominator == Integer.from_int(1) { "{@numerator}" } else { "{@numerator}/{@denominator}" }
  }
}

pub fn Fraction.new(numerator: Int, denominator: Int = 1) -> Fraction {
  require denominator != 0

  Fraction.from_integers(Integer.from_int(numerator), Integer.from_int(denominator))
}

pub fn Fraction.from_integers(numerator: Integer, denominator: Integer) -> Fraction {
  require not denominator.is_zero()

  magnitude = numerator.magnitude.gcd(denominator.magnitude)
  common = Integer.from_sign_and_magnitude(denominator.negative, magnitude)
  Fraction {
    numerator: numerator.divided_by(common).0,
    denominator: denominator.divided_by(common).0,
  }
}

pub Fraction is Scalar {
  is_exact = true

  fn zero() -> Fraction {
    Fraction { numerator: Integer.from_int(0), denominator: Integer.from_int(1) }
  }

  fn one() -> Fraction {
    Fraction { numerator: Integer.from_int(1), denominator: Integer.from_int(1) }
  }

  fn plus(self, other: Fraction) -> Fraction {
    sum = @numerator.mul(other.denominator).add(other.numerator.mul(@denominator))
    Fraction.from_integers(sum, @denominator.mul(other.denominator))
  }

  fn minus(self, other: Fraction) -> Fraction {
    difference = @numerator.mul(other.denominator).sub(other.numerator.mul(@denominator))
    Fraction.from_integers(difference, @denominator.mul(other.denominator))
  }

  fn times(self, other: Fraction) -> Fraction {
    Fraction.from_integers(@numerator.mul(other.numerator), @denominator.mul(other.denominator))
  }

  fn divided_by(self, divisor: Fraction) -> (Fraction, Fraction) {
    quotient = Fraction.from_integers(
      @numerator.mul(divisor.denominator),
      @denominator.mul(divisor.numerator),
    )
    (quotient, Fraction.zero())
  }

  fn is_known_negative(value: Fraction) -> Bool { value.numerator.negative }

  has_big_ratio = true
  fn big_ratio_of(value: Fraction) -> (Integer, Integer) { (value.numerator, value.denominator) }
  fn whole_from_big(value: Integer) -> Fraction { Fraction.from_integers(value, Integer.one()) }
}
