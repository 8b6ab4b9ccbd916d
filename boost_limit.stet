// The limit on boosts.
//
// A versor's *strength* is its largest coefficient with no null axis, squared, over its squared
// norm. A boost's norm is what's left when large squares cancel, so the stronger it is, the more it
// magnifies rounding. It's refused as not invertible once its strength reaches one over the
// promised error. With exact scalars, the same test refuses only a norm of zero.
//
// The checks share that limit, and differ in where they get a norm that they can trust:
// - `check_rounded_norm` takes one that goes with a value's rounded terms. It's the usual check.
// - Rounding those terms may have brought a boost back within the limit. So one that's near it is
//   judged again, by `recheck_as_given` in `Versor.new` and `recheck_by_links` in `Versor.then`.
// - A turn knows its norm before anything is rounded, so `check_norm` alone will do.

part of multivector

// Rounding the terms changes a squared norm by about the last bits of all their squares. That's
// under this many times the promised error unless there are some 80,000 large terms, even with F32.
// So a boost that's this many times weaker than the limit is spared the cost of a second check.
const recheck_margin: F64 = 100.0

// `largest` is the versor's largest coefficient with no null axis.
fn is_past_the_limit<S: Scalar>(squared_norm: S, largest: S) -> Bool fails S.Failure {
  claim if succeeds and S.is_integer { result == (squared_norm.as_int() == 0) }

  squared_norm.is_negligible(largest.times(largest))
}

fn check_norm<S: Scalar>(squared_norm: S, largest: S) fails VersorError | S.Failure {
  claim if succeeds and S.is_integer { squared_norm.as_int() != 0 }

  if is_past_the_limit(squared_norm, largest) { fail :not_invertible }
}

// This also refuses a value with so many terms that their noise could add up to its norm.
fn Multivector.check_rounded_norm(self, squared_norm: S) fails VersorError | S.Failure {
  claim if succeeds and S.is_integer { squared_norm.as_int() != 0 }

  check_norm(squared_norm, @largest_up_to(0))
  if is_noise_in_long_scalar_product(squared_norm, self, self) { fail :not_invertible }
}

// Scaling `given` to make this versor of floats rounded its terms, so this scales it precisely.
fn Versor.recheck_as_given(self, given: Multivector<S>) fails VersorError | S.Failure {
  if not @is_near_the_limit() { return }
  with_largest_of_one = given.body().widened().reduced()
  check_norm(S.float_from_f64(precise_squared_norm(with_largest_of_one)), S.one())
}

// This chain of floats was made from `product`, whose norm is that of its two links multiplied,
// with nothing to cancel.
fn Versor.recheck_by_links(self, first: Versor<S>, next: Versor<S>, product: Multivector<S>)
    fails VersorError | S.Failure {
  if not @is_near_the_limit() { return }
  product.check_rounded_norm(first.squared_norm.times(next.squared_norm))
}

fn Versor.is_near_the_limit(self) -> Bool fails S.Failure {
  stronger = @value.largest_up_to(0).times(S.float_from_f64(recheck_margin.sqrt()))
  is_past_the_limit(@squared_norm, stronger)
}
