// The exponential, which turns a velocity into the motion that it makes in one unit of time.

part of multivector

// Why there's no exponential, logarithm or blend.
pub type MotionError =
  | not_grade_two
  | not_finite
  | not_exact
  | reflection
  | no_logarithm
  | logarithm_not_found

MotionError is Shown {
  fn text(self) -> LogLine {
    match self {
      :not_grade_two => "only a value of grade two has an exponential"
      :not_finite => "an infinity or a NaN was given, or would result"
      :not_exact => "the answer's series doesn't end, so it can't be exact"
      :reflection => "the motion is a reflection, which no steady motion can reach"
      :no_logarithm => "the rotation has no logarithm"
      :logarithm_not_found => "the rotation may have a logarithm, but it's beyond the search"
    }
  }
}

// Returns 1 + B + B B / 2! + B B B / 3! and so on, for a value B of grade two. The exponential of
// `-angle / 2 x^y` turns from x toward y by that angle. With floats, a boost that's too strong to
// apply fails with `:not_invertible`.
pub fn Multivector.exponential(self) -> Multivector<S>
    fails MotionError | VersorError | NotWhole | S.Failure {
  claim if succeeds and S.is_integer and not S.is_float {
    @exact().has_grade(2)
      and @grade(2).powers() returns powers
      and @exact().series_ends_in(@metric(), powers.size, 1, result.exact())
  }

  if not @is_finite() { fail :not_finite }
  clean = @without_specks()
  if clean.terms.any(term => basis.grade(term.blade) != 2) { fail :not_grade_two }
  prove if S.is_integer { @exact().matches(@exact().grade(2)) } by {
    terms.totals_are_coefficients(clean.terms)
  }

  if S.is_float { return @grade(2).float_exponential() }
  (multiple, divisor) = @grade(2).without_endless_specks().exact_exponential()
  multiple.divided_by(divisor) else fail NotWhole {}
}

// With a user's scalars that round, a speck beside a translation can keep its series from ending,
// and then the specks are dropped. With no other motion beside them, they're a very small turn.
fn Multivector.without_endless_specks(take self) -> Multivector<S> fails S.Failure {
  claim if succeeds and S.is_integer { identical(result, self) }

  if rounding_of<S>() == :exact { return self }
  clean = @without_specks()
  if clean.terms.size == @terms.size or clean.without_scalar().is_zero() { return self }
  _ = @without_scalar().powers() catch MotionError(_) { return clean }
  self
}

// Returns a multiple of the exponential and what to divide it by, so integers need no fractions.
fn Multivector.exact_exponential(self) -> (Multivector<S>, S) fails MotionError | S.Failure {
  claim if succeeds and S.is_integer {
    @powers() returns powers
      and @exact().power(@metric(), powers.size + 1) == dense.scalar(0)
      and result.0.exact() == @exact().series(@metric(), powers.size)
      and result.1.as_int() == dense.factorial(powers.size)
  }

  var sum = @algebra.one(), count = S.zero(), factorial = S.one()
  for at, power in @powers() {
    invariant if S.is_integer {
      count.as_int() == at
        and factorial.as_int() == dense.factorial(at)
        and sum.exact() == @exact().series(@metric(), at)
    }

    count = count.plus(S.one())
    factorial = factorial.times(count)
    sum = sum.scaled(count).plus(power)
  }

  // A user's scalars may wrap around or overflow.
  if factorial == S.zero() { fail :not_exact }
  if not sum.is_finite() { fail :not_finite }
  (sum, factorial)
}

// Returns this value, its square and so on, up to the last that isn't zero. If they end, none of
// them has a scalar part, so most that don't end are known by their square.
fn Multivector.powers(self) -> List<Multivector<S>> fails MotionError | S.Failure {
  claim if succeeds and S.is_integer {
    @exact().power(@metric(), result.size + 1) == dense.scalar(0) and @has_powers(result)
  }

  // With n axes, no motion's series ends later than this.
  most = @algebra.dimension() * @algebra.dimension()
  var powers = List<Multivector<S>>(), power = self
  while not power.is_zero() {
    decreases most - powers.size
    invariant if S.is_integer {
      @has_powers(powers) and power.exact() == @exact().power(@metric(), powers.size + 1)
    }

    if power.scalar_part() != S.zero() or powers.size == most { fail :not_exact }

    // A later power also has the rounding of the sums that cancelled in the earlier ones.
    next = power.times(self).without_cancelled(power, self, is_lenient: not powers.is_empty())
    powers.push(power)
    power = next
  }

  powers
}

spec fn Multivector.has_powers(self, powers: [Multivector<S>]) -> Bool {
  every at, power in powers { power.exact() == @exact().power(@metric(), at + 1) }
}
