// What counts as rounding. There are two measures, and each test is named for the one that it uses.
//
// - An amount is *negligible* if it's within the promised error of some scale, as the scalar type
//   judges that. This decides what's accepted. A *speck* is a term that's negligible in its value.
// - An amount is *noise* if it's within the last few bits of the numbers that made it. That's
//   usually far less, so noise can be dropped from an answer at next to no cost.
//
// The noise of a sum of hundreds of terms can pass the promised error, so what's negligible in a
// product includes that noise. With exact scalars, only zero passes any of these tests.

part of multivector

// How a scalar type rounds. It's `:unknown` for `Precise`, and for a user's own type that doesn't
// say `is_exact`. Those may round, but have none of Scalar's members for floats.
type Rounding = exact | float | unknown

// Every integer type is exact, and none is a float. But a claim that begins `if S.is_integer` is
// proved for any S, whose constants might disagree. So code under such a claim asks this, which
// tells the prover that integers never take a path for rounding.
fn rounding_of<S: Scalar>() -> Rounding {
  if S.is_exact or S.is_integer { :exact } else if S.is_float { :float } else { :unknown }
}

// How many of a number's last bits are noise.
const noise_bits = 6

// Errors on 64 axes at right angles add up to eight times their size. So a test of one coordinate
// magnifies its error by this much.
const coordinate_margin: F64 = 8.0

// With exact scalars, this means that the value is zero.
fn Multivector.is_negligible(self, scale: S) -> Bool {
  claim if S.is_integer and result { @exact().matches(dense.scalar(0)) }

  @terms.all(term => term.coefficient.is_negligible(scale))
}

// Whether their difference is negligible. With exact scalars, this means that they're equal.
fn Multivector.is_close_to(self, other: Multivector<S>) -> Bool fails S.Failure {
  if S.is_exact { return self == other }
  @minus(other).is_negligible(other.largest())
}

// Whether each term of this value would be a speck in `other`.
fn Multivector.is_negligible_beside(self, other: Multivector<S>) -> Bool {
  scales = @speck_scales(other)
  @terms.all(term => @is_speck(term, scales))
}

fn Multivector.is_speck(self, term: Term<S>, scales: [S]) -> Bool {
  claim if S.is_integer { result == (term.coefficient.as_int() == 0) }

  term.coefficient.is_negligible(scales[@null_axes_of(term)])
}

// What to judge this value's terms by, for each number of null axes that they have. It's the
// largest term of `other` with no more of them, so a long translation can't make a speck of a
// rotation.
fn Multivector.speck_scales(self, other: Multivector<S>) -> List<S> {
  var size: Size = 0
  for term in @terms { size = max(size, @null_axes_of(term) + 1) }
  List.filled_by(size, count => other.largest_up_to(count))
}

// Whether this error is negligible in the product of `a` and `b`. A term's error only comes from
// terms that have no more null axes between them than it has, so a long translation can't hide a
// fault in a rotation.
fn Multivector.is_negligible_in_product(self, a: Multivector<S>, b: Multivector<S>) -> Bool
    fails S.Failure {
  claim if succeeds and S.is_integer and result { @exact().matches(dense.scalar(0)) }

  if @is_zero() { return true }
  for count in 0..=basis.grade(@algebra.metric.null) {
    var scale = S.zero()
    for from_a in 0..=count {
      product = a.largest_up_to(from_a).times(b.largest_up_to(count - from_a))
      if product.is_larger(scale) { scale = product }
    }

    part = @up_to_null_axes(count)
    if not (part.is_negligible(scale) or part.is_noise_in_long_product(a, b, scale)) {
      return false
    }
  }

  true
}

// The same for an amount in just the scalar part of that product.
fn is_negligible_in_scalar_product<S: Scalar>(
  amount: S,
  a: Multivector<S>,
  b: Multivector<S>,
) -> Bool fails S.Failure {
  amount.is_negligible(a.largest_up_to(0).times(b.largest_up_to(0)))
    or is_noise_in_long_scalar_product(amount, a, b)
}

// Whether this error in a chain is negligible beside what its links do on each of the error's axes,
// however little that is. `peaks` has the largest that each term has been in any link.
fn Multivector.is_negligible_on_each_axis(
  self,
  chain: Multivector<S>,
  peaks: Multivector<S>,
) -> Bool fails S.Failure {
  basis.axes_in(@used_axes()).all(axis => {
    scales = peaks.along(axis).scales_of_product(peaks, chain.along(axis))
    magnified = @along(axis).scaled(S.float_from_f64(coordinate_margin))
    magnified.is_within(scales, (amount, scale) => amount.is_negligible(scale))
  })
}

// Whether `amount` is within the last bits of `scale`. A user's scalars don't say how many bits
// they have, so this shifts the amount down, and sees whether adding it still changes anything.
fn is_noise<S: Scalar>(amount: S, scale: S) -> Bool fails S.Failure {
  claim if succeeds and S.is_integer and result { amount.as_int() == 0 }

  if not amount.is_negligible(scale) { return false }
  var divisor = S.one()
  for _ in 0..noise_bits { divisor = divisor.plus(divisor) }
  scale.plus(amount.divided_by(divisor).0) == scale
}

// Whether `a` has many terms, and this error is noise in its product with `b`, which is its reverse
// or its inverse. No pair of terms gives more than `scale`, but their sums can be far larger, and
// the scalar part's is the largest.
fn Multivector.is_noise_in_long_product(
  self,
  a: Multivector<S>,
  b: Multivector<S>,
  scale: S,
) -> Bool fails S.Failure {
  claim if succeeds and S.is_integer { not result }

  if rounding_of<S>() == :exact or a.terms.size <= few_terms { return false }
  pairs = a.body().reduced().gross_product_at(0, b.body().reduced())
  @terms.all(term => is_noise(term.coefficient, scale.times(pairs)))
}

// Whether `a` has many floats, and `amount` is noise in its scalar product with `b`. However
// precise that sum is, its terms were rounded. Callers refuse a value for this, so only the very
// last bit of each term counts.
fn is_noise_in_long_scalar_product<S: Scalar>(
  amount: S,
  a: Multivector<S>,
  b: Multivector<S>,
) -> Bool fails S.Failure {
  if not a.has_many_floats() { return false }
  gross = S.float_to_f64(a.gross_product_at(0, b))
  S.float_to_f64(amount).abs() <= S.float_epsilon * gross.abs()
}

// Whether this error is noise in a chain whose links have these peaks.
fn Multivector.is_noise_in_chain(self, chain: Multivector<S>, peaks: Multivector<S>) -> Bool
    fails S.Failure {
  @is_within(peaks.scales_of_product(peaks, chain), is_noise)
}

// Whether each term is small beside the scale for its null axes.
fn Multivector.is_within(
  self,
  scales: Map<Blade, S>,
  is_small: fn(S, S) -> Bool fails S.Failure,
) -> Bool fails S.Failure {
  @terms.all(term => {
    scales.get(term.blade & @algebra.metric.null) is some(scale)
      and is_small(term.coefficient, scale)
  })
}
