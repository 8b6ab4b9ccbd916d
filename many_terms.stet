// Floats with many terms. Each coefficient of their product is a long sum, whose rounding can pass
// the promised error. So the sums that decide an answer are worked out in `Precise`.

part of multivector

// A versor in a few axes has no more than this.
const few_terms = 32

fn Multivector.has_many_floats(self) -> Bool {
  rounding_of<S>() == :float and @terms.size > few_terms and @uses_many_axes()
}

// The geometric product, with each long sum of floats rounded only once.
fn Multivector.times_precisely(self, other: Multivector<S>) -> Multivector<S> fails S.Failure {
  claim if succeeds and S.is_integer { result.is_product(:geometric, self, other) }

  if not (@makes_long_sums() and other.makes_long_sums()) { return @times(other) }
  @algebra.narrowed(@widened().times(other.widened()))
}

// A sum of n numbers is rounded n times, and may be n times as large as any of them.
fn Multivector.makes_long_sums(self) -> Bool {
  @has_many_floats()
    and not S.float_from_f64(F64(@terms.size).powi(2) * S.float_epsilon).is_negligible(S.one())
}

// The scalar part of this value times its reverse.
fn Multivector.squared_norm(self, reverse: Multivector<S>) -> S fails S.Failure {
  claim if succeeds and S.is_integer {
    result.as_int() == @exact().multiplied(:scalar, @metric(), reverse.exact()).at(0)
  }

  if not @has_many_floats() { return @scalar_product(reverse) }
  S.float_from_f64(precise_squared_norm(@widened()))
}

fn precise_squared_norm(value: Multivector<Precise>) -> F64 {
  var sum = Precise(0.0)
  for term in value.body().terms {
    square = term.coefficient.times(term.coefficient)
    sum = sum.plus(square.negated_if(basis.is_odd(term.blade & value.algebra.metric.negative)))
  }

  sum.high
}
