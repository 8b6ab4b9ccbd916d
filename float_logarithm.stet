// The logarithm of floats. A formula or a search proposes one, and its exponential decides.
//
// A rotation is a product of turns, cos(a) + sin(a) P, in planes P that are at right angles. Its
// part of grade two over its scalar part is the sum of each tan(a) P. So undoing a multiple of that
// part unwinds every plane toward zero, the short way, and the planes never have to be told apart.
// The steps commute, so they add up to the logarithm. Boosts and translations unwind in the same
// way.

part of multivector

// A step takes a boost back by at least a half, and the strongest that's accepted is under 13.
const most_unwinding_steps = 64

// Turns this near to a half turn count as exact ones, in radians.
const half_turn_margin: F64 = 1e-13

fn Versor.float_logarithm(self) -> Multivector<S> fails MotionError | VersorError | S.Failure {
  for reading in @value.readings(parity) {
    area = @value.algebra.narrowed(reading.propose_logarithm() else continue)
    if not area.is_finite() { fail :not_finite }
    back = area.float_exponential()
    if @is_near_a_multiple_of(back) or @completed().is_near_a_multiple_of(back) { return area }
  }

  fail :logarithm_not_found
}

// If long translations cancel in a chain, only their rounding is left, and a term that it calls for
// may come out as zero. `then` takes the chain to have no higher parts, so this supplies them.
// With two null axes, a missing term may be far more than rounding, so it stays missing.
fn Versor.completed(self) -> Versor<S> fails VersorError | S.Failure {
  pivot = @value.largest_body_term().blade
  null_axes = basis.grade(@value.used_axes() & @value.algebra.metric.null)
  if null_axes > 1 or @value.has_parts_beyond(pivot) { return self }
  Versor.from_reduced(@value.rebuilt_around(pivot))
}

// This allows the promised error, or else what a strong boost makes of the last few bits.
fn Versor.is_near_a_multiple_of(self, other: Multivector<S>) -> Bool fails S.Failure {
  pivot = @value.largest_body_term()
  unit = other.divided_by(other.at(pivot.blade)) else return false
  error = unit.scaled(pivot.coefficient).minus(@value)
  if error.is_negligible_beside(@value) { return true }

  strength = S.float_from_f64(@total_strength())
  error.terms.all(term => is_noise(term.coefficient, strength.times(pivot.coefficient)))
}

// How much a boost magnifies rounding, counting each term that has no null axis.
fn Versor.total_strength(self) -> F64 {
  squares = @value.body().terms.sum(term => S.float_to_f64(term.coefficient).powi(2))
  squares / S.float_to_f64(@squared_norm)
}

// From four axes up, the search is better even in one plane, since the formula magnifies specks.
fn Multivector.propose_logarithm(self) -> Multivector<Precise>? {
  if basis.grade(@used_axes()) >= 4 and @can_be_unwound() {
    return logarithm_by_unwinding(@widened())
  }

  higher = @select(grade => grade > 2)
  if higher.is_negligible_beside(self) { logarithm_in_one_plane(@widened()) } else { none }
}

// With two axes of each sign, a turn and a boost can mix so that they have no separate planes.
fn Multivector.can_be_unwound(self) -> Bool {
  (used, metric) = (@used_axes(), @algebra.metric)
  (negative, positive) = (used & metric.negative, used & ~(metric.negative | metric.null))
  basis.grade(used) <= few_axes and min(basis.grade(negative), basis.grade(positive)) <= 1
}

fn logarithm_in_one_plane(rotation: Multivector<Precise>) -> Multivector<Precise> {
  (cosine, plane) = (rotation.scalar_part().high, rotation.grade(2))
  square = plane.scalar_product(plane).high
  sine = square.abs().sqrt()
  factor = if square < 0.0 {
    sine.atan2(cosine.abs()).copysign(cosine) / sine
  } else if square > 0.0 {
    (sine / cosine).atanh() / sine
  } else {
    1.0 / cosine
  }

  plane.scaled(Precise(factor))
}

fn logarithm_by_unwinding(rotation: Multivector<Precise>) -> Multivector<Precise>? {
  var rest = as_precise_versor(rotation), sum = rotation.algebra.zero()
  for _ in 0..most_unwinding_steps {
    step = try unwinding_step(rest)
    sum = sum.plus(step)
    if step.is_negligible_beside(sum) or not sum.is_finite() { return sum }
    rest = rest.times(exponential_by_squaring(step.negated()))
  }

  none
}

// Each plane's step is at most one, and at most the tangent of its angle, so the angle shrinks.
// Near the end, each step triples the digits that are right.
fn unwinding_step(rotation: Multivector<Precise>) -> Multivector<Precise>? {
  cosine = rotation.scalar_part().high
  area = plane_among_half_turns(rotation) else rotation.grade(2)
  area.divided_by(Precise(cosine.hypot(magnitude_of(area)).copysign(cosine)))
}

// Two or more half turns leave nothing of grade zero or two. The lowest part that's left is then a
// blade whose vectors are all reversed, so any plane in it will do for one of those turns.
fn plane_among_half_turns(rotation: Multivector<Precise>) -> Multivector<Precise>? {
  grades = rotation.grades()
  sizes = grades.map(grade => magnitude_of(rotation.grade(grade)))
  for at, grade in reverse grades {
    if grade < 4 or sizes[..at].sum() >= half_turn_margin * sizes[at] { continue }
    blade = rotation.grade(grade)
    pivot = blade.largest_body_term().blade
    axes = basis.axes_in(pivot)

    // The part is only nearly a blade, so this takes two of its vectors to get a true plane.
    return blade.strip(pivot ^ axes[0]).outer(blade.strip(pivot ^ axes[1]))
  }

  none
}

// Unlike its coefficients, this is the same wherever a boost has moved the value.
fn magnitude_of(value: Multivector<Precise>) -> F64 {
  value.scalar_product(value).high.abs().sqrt()
}
