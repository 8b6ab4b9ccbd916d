// How large a value is, and how large the numbers are that make a product.

part of multivector

// Zero times an infinity or a NaN isn't zero.
fn Multivector.is_finite(self) -> Bool fails S.Failure {
  @terms.all(term => term.coefficient.times(S.zero()) == S.zero())
}

fn Multivector.largest_term(self) -> Term<S> {
  claim basis.is_within(result.blade, @algebra.whole())

  var largest = @terms.first() else return Term { blade: 0, coefficient: S.zero() }
  for term in @terms {
    if term.coefficient.is_larger(largest.coefficient) { largest = term }
  }

  largest
}

fn Multivector.largest(self) -> S { @largest_term().coefficient }

fn Multivector.largest_size(self) -> F64 { S.float_to_f64(@largest()).abs() }

// The largest term with no null axis. A versor is scaled and rebuilt around it, since its axes have
// an inverse, and no translation makes it grow.
fn Multivector.largest_body_term(self) -> Term<S> {
  claim basis.is_within(result.blade, @algebra.whole())

  @body().largest_term()
}

// The largest coefficient in `up_to_null_axes(count)`, without copying those terms.
fn Multivector.largest_up_to(self, count: Int) -> S {
  var largest = S.zero()
  for term in @terms {
    if @null_axes_of(term) > count { continue }
    if largest == S.zero() or term.coefficient.is_larger(largest) { largest = term.coefficient }
  }

  largest
}

// For each set of null axes, the largest number in the making of `product`.
fn Multivector.scales_of_product(
  self,
  other: Multivector<S>,
  product: Multivector<S>,
) -> Map<Blade, S> fails S.Failure {
  var scales = product.largest_by_null_axes()
  theirs = other.largest_by_null_axes()
  for left, a in @largest_by_null_axes() {
    for right, b in theirs {
      if left & right == 0 { keep_larger(edit scales, left | right, a.times(b)) }
    }
  }

  scales
}

// The largest coefficient for each set of null axes that some term has.
fn Multivector.largest_by_null_axes(self) -> Map<Blade, S> {
  var largest = Map<Blade, S>()
  for term in @terms {
    keep_larger(edit largest, term.blade & @algebra.metric.null, term.coefficient)
  }

  largest
}

fn keep_larger<S: Scalar>(edit largest: Map<Blade, S>, axes: Blade, amount: S) {
  edit held = largest.get_or_insert(axes, amount)
  if amount.is_larger(held) { held = amount }
}

// What one coefficient of the geometric product would come to, but for its sign, if nothing in its
// sum cancelled.
fn Multivector.gross_product_at(self, blade: Blade, other: Multivector<S>) -> S fails S.Failure {
  var gross = S.zero()
  for term in @terms {
    partner = term.blade ^ blade
    if term.blade & partner & @algebra.metric.null != 0 { continue }
    amount = term.coefficient.times(other.at(partner))
    (sum, difference) = (gross.plus(amount), gross.minus(amount))
    gross = if difference.is_larger(sum) { difference } else { sum }
  }

  gross
}
