// A scalar type of a user's own that rounds. It wraps an F64, but doesn't say that it's a float.

import multivector/scalar { Scalar }

pub data Rounded { value: F64 }

pub Rounded is Scalar {
  fn zero() -> Rounded { Rounded { value: 0.0 } }
  fn one() -> Rounded { Rounded { value: 1.0 } }
  fn plus(self, other: Rounded) -> Rounded { Rounded { value: @value + other.value } }
  fn minus(self, other: Rounded) -> Rounded { Rounded { value: @value - other.value } }
  fn times(self, other: Rounded) -> Rounded { Rounded { value: @value * other.value } }
  fn is_larger(self, other: Rounded) -> Bool { @value.is_larger(other.value) }
  fn is_negligible(self, scale: Rounded) -> Bool { @value.is_negligible(scale.value) }

  fn divided_by(self, divisor: Rounded) -> (Rounded, Rounded) {
    (Rounded { value: @value / divisor.value }, Rounded.zero())
  }
}
