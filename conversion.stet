// Giving a value another scalar type. Floats are widened to `Precise` for extra digits, and then
// narrowed again. Turns are worked out in big integers.

part of multivector

fn Multivector.widened(self) -> Multivector<Precise> {
  Algebra<Precise>.like(@algebra).converted(self, amount => Precise(S.float_to_f64(amount)))
}

fn Versor.widened(self) -> Versor<Precise> {
  squared_norm = Precise(S.float_to_f64(@squared_norm))
  Versor { value: @value.widened(), reverse: @reverse.widened(), squared_norm }
}

fn Algebra.narrowed(self, value: Multivector<Precise>) -> Multivector<S> {
  @converted(value, amount => S.float_from_f64(amount.high))
}

fn Algebra.like<S: Scalar, T: Scalar>(other: Algebra<T>) -> Algebra<S> {
  Algebra { declared: other.declared, metric: other.metric }
}

fn Algebra.converted<S: Scalar, T: Scalar, E>(
  self,
  value: Multivector<T>,
  convert: fn(T) -> S fails E,
) -> Multivector<S> fails E {
  require value.algebra.dimension() == @dimension()

  claim if succeeds { result.is_in(self) }
  claim if succeeds and S.is_integer and every term in value.terms {
    convert(term.coefficient) returns changed and changed.as_int() == term.coefficient.as_int()
  } {
    result.exact().matches(value.exact())
  }

  converted =
    value.terms.map(term => Term { blade: term.blade, coefficient: convert(term.coefficient) })
  proof {
    terms.totals_are_coefficients(value.terms)
    terms.totals_are_coefficients(converted)
  }

  @of(terms.without_zeros(converted))
}
