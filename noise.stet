// Keeping floats sparse. Terms that should cancel in a product leave noise in their last few bits.
// If a search multiplied that again, it would soon have a term for every set of axes.

part of multivector

// The geometric product, less the terms that are only noise. Each is judged by the numbers that
// have just the same null axes, since every null axis has a unit of its own.
fn Multivector.times_without_noise(self, other: Multivector<S>) -> Multivector<S> fails S.Failure {
  claim if succeeds and S.is_integer { result.is_product(:geometric, self, other) }

  product = @times_precisely(other)
  if S.is_exact { return product }

  scales = @scales_of_product(other, product)
  product.map(term => {
    scale = scales.get(term.blade & @algebra.metric.null) else panic("it has this term")
    if is_noise(term.coefficient, scale) { S.zero() } else { term.coefficient }
  })
}

// For each set of null axes, the largest number in the making of `product`.
fn Multivector.scales_of_product(
  self,
  other: Multivector<S>,
  product: Multivector<S>,
) -> Map<Blade, S> fails S.Failure {
  var scales = product.largest_by_null_axes()
  theirs = other.largest_by_null_axes()
  for left, a in @largest_by_null_axes() {
    for right, b in theirs {
      if left & right == 0 { keep_larger(edit scales, left | right, a.times(b)) }
    }
  }

  scales
}

// The largest coefficient for each set of null axes that some term has.
fn Multivector.largest_by_null_axes(self) -> Map<Blade, S> {
  var largest = Map<Blade, S>()
  for term in @terms {
    keep_larger(edit largest, term.blade & @algebra.metric.null, term.coefficient)
  }

  largest
}

fn keep_larger<S: Scalar>(edit largest: Map<Blade, S>, axes: Blade, amount: S) {
  edit held = largest.get_or_insert(axes, amount)
  if amount.is_larger(held) { held = amount }
}

// Whether `amount` is within the last six bits of `scale`. That's far less than the promised
// error, so dropping it costs next to no accuracy.
fn is_noise<S: Scalar>(amount: S, scale: S) -> Bool fails S.Failure {
  claim if succeeds and S.is_integer and result { amount.as_int() == 0 }

  if not amount.is_negligible(scale) { return false }
  var sixty_four = S.one()
  for _ in 0..6 { sixty_four = sixty_four.plus(sixty_four) }
  scale.plus(amount.divided_by(sixty_four).0) == scale
}

// Whether `error` is only noise in this value's product with its reverse or its inverse, where no
// pair of terms gives more than `scale`. Their sums can be far larger, and the scalar part's is the
// largest.
fn Multivector.is_noise_of_long_sums(
  self,
  other: Multivector<S>,
  error: Multivector<S>,
  scale: S,
) -> Bool fails S.Failure {
  claim if succeeds and S.is_integer { not result }

  if S.is_exact or S.is_integer or @terms.size <= few_terms { return false }
  pairs = @up_to_null_axes(0).reduced().gross_product_at(0, other.up_to_null_axes(0).reduced())
  error.terms.all(term => is_noise(term.coefficient, scale.times(pairs)))
}

// What one coefficient of the geometric product would come to, but for its sign, if nothing in its
// sum cancelled.
fn Multivector.gross_product_at(self, blade: Blade, other: Multivector<S>) -> S fails S.Failure {
  var gross = S.zero()
  for term in @terms {
    partner = term.blade ^ blade
    if term.blade & partner & @algebra.metric.null != 0 { continue }
    amount = term.coefficient.times(other.at(partner))
    (sum, difference) = (gross.plus(amount), gross.minus(amount))
    gross = if difference.is_larger(sum) { difference } else { sum }
  }

  gross
}

// For a user's scalars that round, drops the terms of this product of `a` and `b` whose own sums
// cancel to noise, so that a series ends where it would with fractions. Unlike
// `times_without_noise`, it keeps a term that's small because its factors are. If it's lenient, a
// sum only has to cancel to within the promised error.
fn Multivector.without_cancelled(
  take self,
  a: Multivector<S>,
  b: Multivector<S>,
  is_lenient: Bool = false,
) -> Multivector<S> fails S.Failure {
  claim if succeeds and S.is_integer { identical(result, self) }

  if S.is_exact or S.is_integer or S.is_float { return self }
  scale = a.largest().times(b.largest())
  if not @terms.any(term => term.coefficient.is_negligible(scale)) { return self }
  @map(term => {
    amount = term.coefficient
    if not amount.is_negligible(scale) { return amount }
    gross = a.gross_product_at(term.blade, b)
    has_cancelled = if is_lenient { amount.is_negligible(gross) } else { is_noise(amount, gross) }
    if has_cancelled { S.zero() } else { amount }
  })
}
