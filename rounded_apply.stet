// Applying a versor whose scalars may round, and so may overflow or lose digits on the way.

part of multivector

fn Versor.rounded_apply(self, target: Multivector<S>) -> Multivector<S> fails NotWhole | S.Failure {
  moved = @rounded_sandwich(target)
  if moved.is_finite() { return moved }
  @apply_at_a_smaller_size(target) else moved
}

// With many floats, the sandwich is worked out in `Precise`, and rounded once.
inline fn Versor.rounded_sandwich(self, target: Multivector<S>) -> Multivector<S>
    fails NotWhole | S.Failure {
  if not @value.has_many_floats() { return @sandwich(target) }

  // The inner product has every pair of terms that makes a vector, and skips most of the others.
  is_vector = target.terms.all(term => basis.grade(term.blade) == 1)
  last_product: Product = if is_vector { :inner } else { :geometric }
  @value.algebra.narrowed(@widened().sandwich(target.widened(), last_product))
}

// A step may overflow though the answer fits. So this divides the target by 4, 16, 256 and so on,
// which is exact until its smallest terms underflow.
fn Versor.apply_at_a_smaller_size(self, target: Multivector<S>) -> Multivector<S>?
    fails NotWhole | S.Failure {
  var factor = S.one().plus(S.one())
  while factor.times(factor).is_larger(factor) {
    factor = factor.times(factor)
    smaller = try target.divided_by(factor)
    if not smaller.scaled(factor).minus(target).is_negligible_beside(target) { return none }
    moved = @rounded_sandwich(smaller)
    if moved.is_finite() { return moved.map(term => enlarged(term.coefficient, factor)) }
  }

  none
}

// A float that passes the largest one by only noise is taken to fit.
fn enlarged<S: Scalar>(amount: S, factor: S) -> S fails S.Failure {
  product = amount.times(factor)
  if not S.is_float or S.float_to_f64(product).is_finite() { return product }

  // The last bit of the largest float is half an epsilon of it.
  noise = (S.float_epsilon / 2.0).ldexp(noise_bits)
  amount.times(S.float_from_f64(1.0 - noise)).times(factor)
}
