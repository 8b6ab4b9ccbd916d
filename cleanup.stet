// Dropping the terms that are only rounding: a caller's specks, and the noise of our own products.
// rounding.stet says what those are.

part of multivector

fn Multivector.without_specks(self) -> Multivector<S> {
  claim identical(result.algebra, @algebra)
  claim if S.is_integer { result.exact().matches(@exact()) }

  scales = @speck_scales(self)
  @algebra.of(@terms.filter(term => not @is_speck(term, scales)))
}

// What this value may have been before rounding, if all its grades are meant to be of one `kind`.
// The first reading keeps the specks of that kind, which may be real, as in a very small turn. A
// second drops those too. There's no reading if a term of another kind is more than a speck.
fn Multivector.readings(self, kind: fn(Int) -> Int) -> List<Multivector<S>> {
  claim if S.is_integer {
    every reading in result {
      identical(reading.algebra, @algebra) and reading.exact().matches(@exact())
    }
  }

  wanted = kind(basis.grade(@largest_term().blade))
  clean = @without_specks()
  if clean.terms.any(term => kind(basis.grade(term.blade)) != wanted) { return [] }
  proof terms.totals_are_coefficients(clean.terms)
  kept = @select(grade => kind(grade) == wanted)
  if kept.terms.size == clean.terms.size { [kept] } else { [kept, clean] }
}

// The geometric product, less the terms that are only noise. If a search multiplied those again, it
// would soon have a term for every set of axes. Each is judged by the numbers that have just the
// same null axes, since every null axis has a unit of its own.
fn Multivector.times_without_noise(self, other: Multivector<S>) -> Multivector<S> fails S.Failure {
  claim if succeeds and S.is_integer { result.is_product(:geometric, self, other) }

  product = @times_precisely(other)
  if S.is_exact { return product }

  scales = @scales_of_product(other, product)
  product.map(term => {
    scale = scales.get(term.blade & @algebra.metric.null) else panic("it has this term")
    if is_noise(term.coefficient, scale) { S.zero() } else { term.coefficient }
  })
}

// For a user's scalars that round, drops the terms of this product of `a` and `b` whose own sums
// cancel to noise, so that a series ends where it would with fractions. Unlike
// `times_without_noise`, it keeps a term that's small because its factors are. If it's lenient, a
// sum only has to cancel to within the promised error.
fn Multivector.without_cancelled(
  take self,
  a: Multivector<S>,
  b: Multivector<S>,
  is_lenient: Bool = false,
) -> Multivector<S> fails S.Failure {
  claim if succeeds and S.is_integer { identical(result, self) }

  if rounding_of<S>() != :unknown { return self }
  scale = a.largest().times(b.largest())
  if not @terms.any(term => term.coefficient.is_negligible(scale)) { return self }
  @map(term => {
    amount = term.coefficient
    if not amount.is_negligible(scale) { return amount }
    gross = a.gross_product_at(term.blade, b)
    has_cancelled = if is_lenient { amount.is_negligible(gross) } else { is_noise(amount, gross) }
    if has_cancelled { S.zero() } else { amount }
  })
}
