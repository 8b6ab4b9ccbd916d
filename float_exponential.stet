// The exponential of floats. It's the series, or for some blades just a cosine and a sine.

part of multivector

// Half of their angle, rounded up.
const ten_revolutions: F64 = 32.0

fn Multivector.float_exponential(self) -> Multivector<S>
    fails MotionError | VersorError | S.Failure {
  // The square of so small a value would be lost in rounding.
  if @is_negligible(S.one()) { return @algebra.one().plus(self) }

  rotation = @algebra.narrowed(@precise_exponential())
  if not rotation.is_finite() { fail :not_finite }

  // It's scaled as its Versor would be, so that both get the same norm.
  reduced = rotation.reduced_as_versor()
  reduced.check_rounded_norm(reduced.squared_norm(reduced.reversed()))
  rotation
}

fn Multivector.precise_exponential(self) -> Multivector<Precise> fails S.Failure {
  if not @moves_in_one_plane() {
    return exponential_by_squaring(@without_scattered_specks().widened())
  }

  // From four axes up, a float blade is only nearly one, and a boost would magnify the difference.
  // So the series is better, as long as it's quick and its higher grades are only specks.
  if 4 <= basis.grade(@used_axes()) <= few_axes and not @is_past_ten_revolutions() {
    exponential_by_squaring(@widened()).select(grade => grade <= 2)
  } else {
    exponential_of_blade(@widened())
  }
}

// Whether this is a blade, and hides no second motion that would show in its exponential. A long
// translation or a large angle can hide one from `is_blade`, as in x^y + 1e12 z^w.
fn Multivector.moves_in_one_plane(self) -> Bool fails S.Failure {
  size = max(@largest_angle(), 1.0)
  unit = @scaled(S.float_from_f64(1.0 / size))

  // The four leaves room for `Versor.new` to accept the answer.
  weight = 4.0 * if @is_past_ten_revolutions() { 1.0 } else { size }
  second = unit.times_without_noise(unit).grade(4).scaled(S.float_from_f64(weight))
  second.is_zero() or (second.is_negligible_beside(@algebra.one().plus(unit)) and @is_blade())
}

// No accuracy is promised there, and a blade's rounding would soon count as a second motion.
fn Multivector.is_past_ten_revolutions(self) -> Bool fails S.Failure {
  S.float_to_f64(@scalar_product(self)) < -ten_revolutions * ten_revolutions
}

// A speck beside a large angle may be more than a speck of the answer, and then it's kept.
fn Multivector.without_scattered_specks(self) -> Multivector<S> fails S.Failure {
  if not @uses_many_axes() { return self }
  clean = @without_specks()
  magnified = @minus(clean).scaled(S.float_from_f64(@largest_angle()))
  if magnified.is_negligible_beside(self) { clean } else { self }
}

fn exponential_of_blade(blade: Multivector<Precise>) -> Multivector<Precise> {
  // Dividing first keeps the square from overflowing.
  size = max(blade.largest_up_to(0).high.abs(), 1.0)
  unit = blade.divided_by(Precise(size)) else panic("the size is at least one")
  square = unit.scalar_product(unit).high
  length = square.abs().sqrt()
  angle = size * length
  (cosine, factor) = if square < 0.0 {
    (angle.cos_full_range(), angle.sin_full_range() / length)
  } else if square > 0.0 {
    (angle.cosh(), angle.sinh() / length)
  } else {
    (1.0, size)
  }

  blade.algebra.scalar(Precise(cosine)).plus(unit.scaled(Precise(factor)))
}

// Halves the value until its series is short, and then squares the sum as often. Terms with a null
// axis have no say in that, since a product can have each of those axes only once.
fn exponential_by_squaring(area: Multivector<Precise>) -> Multivector<Precise> {
  var small = area, halvings = 0
  while small.largest_up_to(0).high.abs() > 0.125 {
    small = small.scaled(Precise(0.5))
    halvings += 1
  }

  var sum = area.algebra.one().plus(small), term = small, count = 1.0
  while not term.is_negligible_beside(sum) and sum.is_finite() {
    count += 1.0
    term = term.times(small).divided_by(Precise(count)) else panic("the count isn't zero")
    sum = sum.plus(term)
  }

  for squarings in 1..=halvings {
    sum = sum.times(sum)

    // Each squaring doubles the rounding, so an enormous angle needs its norm pulled back to one.
    if squarings % 32 == 0 {
      sum = as_precise_versor(sum)
      sum = sum.scaled(Precise(3.0).minus(sum.scalar_product(sum.reversed())).times(Precise(0.5)))
    }
  }

  as_precise_versor(sum)
}

// The size of the largest coefficient that turns or boosts, and doesn't translate.
fn Multivector.largest_angle(self) -> F64 { S.float_to_f64(@largest_up_to(0)).abs() }
