// Dividing by a scalar, and dividing out a common factor. With these, one algorithm can serve
// integers, fractions and floats.

part of multivector

// Returns none if the divisor is zero, or if any coefficient would leave a remainder.
pub fn Multivector.divided_by(self, divisor: S) -> Multivector<S>? fails S.Failure {
  claim if succeeds and S.is_integer and result is some(quotient) {
    divisor.as_int() != 0
      and quotient.is_in(@algebra)
      and quotient.exact().scaled(divisor.as_int()).matches(@exact())
  }

  claim if succeeds and S.is_integer and result is none {
    divisor.as_int() == 0 or any blade: Blade { @exact().at(blade) % divisor.as_int() != 0 }
  }

  if divisor == S.zero() { return none }
  proof terms.totals_are_coefficients(@terms)
  var quotients = List<Term<S>>()
  quotients.reserve(@terms.size)
  for at, term in @terms {
    invariant quotients.size == at, every i in 0..at { quotients[i].blade == @terms[i].blade }
    invariant if S.is_integer {
      every blade: Blade {
        divisor.as_int() * terms.total_at(quotients, blade) == terms.total_at(@terms[..at], blade)
      }
    }

    (quotient, remainder) = term.coefficient.divided_by(divisor)
    if remainder != S.zero() { return none }
    quotients.push(Term { blade: term.blade, coefficient: quotient })
  }

  @algebra.of(terms.without_zeros(quotients))
}

// A greatest common divisor of the coefficients. If the scalars can always divide, any coefficient
// is one, and this is the largest.
fn Multivector.common_factor(self) -> S fails S.Failure {
  claim if succeeds and S.is_integer { divides_all(result.as_int(), @terms) }

  var common = @largest()
  for at, term in @terms {
    invariant if S.is_integer { covers(common, S.zero(), @terms[..at]) }

    var remainder = remainder_of(term.coefficient, common)
    while remainder != S.zero() {
      invariant if S.is_integer { covers(common, remainder, @terms[..at + 1]) }

      (common, remainder) = (remainder, remainder_of(common, remainder))
    }
  }

  common
}

fn remainder_of<S: Scalar>(dividend: S, divisor: S) -> S fails S.Failure {
  claim if succeeds and S.is_integer {
    every factor: Factor {
      if divides_both(factor, divisor, result) { divides(factor.value, dividend.as_int()) }
    }
  }

  (quotient, remainder) = dividend.divided_by(divisor)
  proof if S.is_integer {
    prove every factor: Factor {
      if divides_both(factor, divisor, remainder) { divides(factor.value, dividend.as_int()) }
    } by {
      divisors.factors_divide_sums(
        factor.value,
        quotient.as_int(),
        divisor.as_int(),
        remainder.as_int(),
      )
    }
  }

  remainder
}

// Whatever divides both `a` and `b` divides each coefficient.
spec fn covers<S: Scalar>(a: S, b: S, sum: [Term<S>]) -> Bool {
  every factor: Factor {
    if divides_both(factor, a, b) { divides_all(factor.value, sum) }
  }
}

spec fn divides_both<S: Scalar>(factor: Factor, a: S, b: S) -> Bool {
  divides(factor.value, a.as_int()) and divides(factor.value, b.as_int())
}

spec fn divides_all<S: Scalar>(factor: Int, sum: [Term<S>]) -> Bool {
  every term in sum { divides(factor, term.coefficient.as_int()) }
}

// Divides out the common factor, which keeps integers small and floats near one.
fn Multivector.reduced(self) -> Multivector<S> fails S.Failure {
  claim if succeeds { result.is_in(@algebra) }
  claim if succeeds and S.is_integer { @exact().is_multiple_of(result.exact()) }

  common = @common_factor()
  reduced = @map(term => exact_quotient(term.coefficient, common))
  proof if S.is_integer {
    dense.is_a_multiple(@exact(), Factor { value: common.as_int() }, reduced.exact())
  }

  reduced
}

fn exact_quotient<S: Scalar>(dividend: S, divisor: S) -> S fails S.Failure {
  claim if succeeds and S.is_integer and divides(divisor.as_int(), dividend.as_int()) {
    divisor.as_int() * result.as_int() == dividend.as_int()
  }

  dividend.divided_by(divisor).0
}
