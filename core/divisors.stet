// What it means for one integer to divide another, for claims to use. Nothing here runs.

// An `every` or an `any` over Int stops at 64 bits, and one over this doesn't.
pub spec data Factor { value: Int }

pub spec fn divides(factor: Int, number: Int) -> Bool {
  opaque

  claim if number == 0 or number == factor { result }

  if factor == 0 { number == 0 } else { number / factor * factor == number }
}

// This is the step of Euclid's algorithm.
pub proof fn factors_divide_sums(factor: Int, count: Int, a: Int, b: Int) {
  require divides(factor, a), divides(factor, b)

  claim divides(factor, count * a + b)

  if factor != 0 {
    prove count * a + b == (count * (a / factor) + b / factor) * factor
  }
}
