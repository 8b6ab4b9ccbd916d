// The logarithm, which finds the velocity that makes a rotation in one unit of time.

part of multivector

// The logarithm of the rotation that this value applies. See `Versor.logarithm`.
pub fn Multivector.logarithm(self) -> Multivector<S>
    fails MotionError | VersorError | NotWhole | S.Failure {
  Versor.new(self).logarithm()
}

// Returns a value of grade two, or zero, whose exponential is a multiple of this rotation. It takes
// the shortest way, turning by at most half a turn in each plane.
pub fn Versor.logarithm(self) -> Multivector<S>
    fails MotionError | VersorError | NotWhole | S.Failure {
  claim if succeeds and S.is_exact and S.is_integer and not S.is_float {
    result.exact().has_grade(2) and result.is_logarithm_of(@value)
  }

  if @is_reflection() { fail :reflection }
  if not @value.is_finite() { fail :not_finite }

  // An exponential's squared norm is one, so a multiple's is positive.
  if S.is_known_negative(@squared_norm) { fail :no_logarithm }
  if S.is_float { @float_logarithm() } else { @value.without_endless_specks().exact_logarithm() }
}

fn Multivector.exact_logarithm(self) -> Multivector<S> fails MotionError | NotWhole | S.Failure {
  claim if succeeds and S.is_exact and S.is_integer {
    result.exact().has_grade(2) and result.is_logarithm_of(self)
  }

  area = @logarithm_by_series()
  if not area.leads_back_to(self) { fail :no_logarithm }
  area
}

// Whether this value's exponential, times the scalar part of `rotation`, is `rotation`.
fn Multivector.leads_back_to(self, rotation: Multivector<S>) -> Bool fails MotionError | S.Failure {
  claim if succeeds and S.is_exact and S.is_integer and result { @is_logarithm_of(rotation) }

  (multiple, divisor) = @exact_exponential()
  multiple.scaled(rotation.scalar_part()).is_close_to(rotation.scaled(divisor))
}

spec fn Multivector.is_logarithm_of(self, rotation: Multivector<S>) -> Bool {
  any last: Int {
    @exact().series_ends_in(@metric(), last, rotation.exact().at(0), rotation.exact())
  }
}

// For a multiple of 1 + N, this is the part of grade two in N - N N / 2 + N N N / 3 and so on. It
// divides only at the end, so integers need no fractions on the way.
fn Multivector.logarithm_by_series(self) -> Multivector<S>
    fails MotionError | NotWhole | S.Failure {
  claim if succeeds and S.is_integer { result.exact().has_grade(2) }

  var sum = @algebra.zero(), divisor = S.one(), count = S.zero(), weight = S.one()
  for power in @without_scalar().powers() {
    invariant if S.is_integer { sum.exact().has_grade(2) }

    count = count.plus(S.one())
    growth = count.times(@scalar_part())
    sum = sum.scaled(growth).plus(power.grade(2).scaled(weight))
    divisor = divisor.times(growth)
    weight = weight.times(count).negated()
  }

  if divisor == S.zero() { fail :not_exact }
  sum.divided_by(divisor) else fail NotWhole {}
}
