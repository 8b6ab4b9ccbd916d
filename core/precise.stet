// Floats of about 32 digits, each held as the sum of two F64s ("double-double" arithmetic).
//
// Work that would cost a float too many digits is done in these, and rounded once: exponentials,
// logarithms, the long sums of values with many terms, and the norm of a boost near the limit.
// Telling two planes apart near a half turn costs half of the digits, and a strong boost can cost
// as many.

import ../scalar { Scalar }

// `high` is the nearest F64, and `low` is what that leaves out.
pub type Precise { pub readonly high: F64, low: F64 }

Precise is Equal

Precise is Shown {
  fn text(self) -> Text { "{@high}" }
}

const tolerance = 1e-32

pub fn Precise.new(value: F64) -> Precise { Precise { high: value, low: 0.0 } }

pub Precise is Scalar {
  fn zero() -> Precise { Precise(0.0) }
  fn one() -> Precise { Precise(1.0) }

  fn plus(self, other: Precise) -> Precise {
    sum = exact_sum(@high, other.high)
    exact_sum(sum.high, sum.low + (@low + other.low))
  }

  fn minus(self, other: Precise) -> Precise {
    @plus(Precise { high: -other.high, low: -other.low })
  }

  fn times(self, other: Precise) -> Precise {
    product = @high * other.high
    rounding = @high.mul_add(other.high, -product)
    exact_sum(product, rounding + (@high * other.low + @low * other.high))
  }

  fn divided_by(self, divisor: Precise) -> (Precise, Precise) {
    estimate = @high / divisor.high
    rest = @minus(divisor.times(Precise(estimate)))
    (exact_sum(estimate, rest.high / divisor.high), Precise(0.0))
  }

  fn is_larger(self, other: Precise) -> Bool { @high.abs() > other.high.abs() }

  fn is_negligible(self, scale: Precise) -> Bool {
    @high.is_finite() and @high.abs() <= tolerance * scale.high.abs()
  }
}

// Knuth's two-sum, which recovers what an addition rounds off.
fn exact_sum(a: F64, b: F64) -> Precise {
  high = a + b
  from_b = high - a
  Precise { high, low: (a - (high - from_b)) + (b - from_b) }
}
