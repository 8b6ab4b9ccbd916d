// Reflections and rotations. In a suitable signature, translations and boosts are rotations too.

part of multivector

// A value that has been checked to act as a series of reflections. Any multiple of it acts alike,
// so `value` is only a multiple of the one that it was made from, less any stray specks.
pub type Versor<S: Scalar> {
  pub readonly value: Multivector<S>,
  reverse: Multivector<S>,
  squared_norm: S,
}

pub type VersorError = not_a_versor | not_invertible

VersorError is Shown {
  fn text(self) -> LogLine {
    match self {
      :not_a_versor => "the value isn't a product of vectors, so it can't reflect or rotate"
      :not_invertible => "the value has no inverse, so it can't reflect or rotate"
    }
  }
}

// A result has coefficients that aren't whole, and the scalars are integers.
pub data NotWhole {}

NotWhole is Shown {
  fn text(self) -> LogLine { "the result isn't whole, so use Fraction scalars" }
}

// Reflects or rotates `target` by this value. To apply one value many times, make a Versor of it.
pub fn Multivector.apply(self, target: Multivector<S>) -> Multivector<S>
    fails VersorError | NotWhole | S.Failure {
  Versor.new(self).apply(target)
}

// A vector reflects in the mirror at right angles to it. The product `b.times(a)` of two vectors
// reflects by a and then by b, which rotates from a toward b by twice the angle between them.
// Nothing has to have unit length.
pub fn Versor.new(value: Multivector<S>) -> Versor<S> fails VersorError | S.Failure {
  if not value.is_finite() { fail :not_a_versor }
  for reading in value.readings(parity) {
    reduced = reading.reduced()
    if reduced.acts_like_a_product_of_vectors() { return Versor.from_reduced(reduced) }
  }

  fail :not_a_versor
}

// Moves a value of any grade, by moving each of the vectors that it's made of.
pub fn Versor.apply(self, target: Multivector<S>) -> Multivector<S> fails NotWhole | S.Failure {
  half = if @is_reflection() { @value.times(target.involuted()) } else { @value.times(target) }

  // Any other grade would only be rounding error.
  grades = target.grades()
  moved = half.times(@reverse).select(grade => grades.has(grade))
  moved.divided_by(@squared_norm) else fail NotWhole {}
}

// Returns the versor that applies this one and then `next`. It doesn't test the product's form
// again, so the drift in a long chain of floats isn't refused.
pub fn Versor.then(self, next: Versor<S>) -> Versor<S> fails VersorError | S.Failure {
  Versor.from_reduced(next.value.times(@value).reduced())
}

// Returns the versor that undoes this one.
pub fn Versor.inverse(self) -> Versor<S> {
  Versor { value: @reverse, reverse: @value, squared_norm: @squared_norm }
}

// Whether it's made of an odd number of reflections, and so turns a right hand into a left.
pub fn Versor.is_reflection(self) -> Bool { @value.terms.any(term => basis.is_odd(term.blade)) }

fn Versor.from_reduced(take value: Multivector<S>) -> Versor<S> fails VersorError | S.Failure {
  reverse = value.reversed()
  squared_norm = value.scalar_product(reverse)
  if value.is_lost_in_product(reverse, squared_norm) { fail :not_invertible }
  Versor { value, reverse, squared_norm }
}

// The grades of a product of vectors are all even or all odd.
fn parity(grade: Int) -> Int { grade % 2 }

// Tests a value whose grades have one parity. A product of vectors gives a scalar when it's
// multiplied by its reverse, and takes vectors to vectors.
fn Multivector.acts_like_a_product_of_vectors(self) -> Bool fails S.Failure {
  reverse = @reversed()
  if not @is_rounding_error(reverse, @times(reverse).without_scalar()) { return false }
  basis.axes_in(@algebra.whole()).all(axis => {
    moved = @times(@algebra.unit(axis)).times(reverse)
    @is_rounding_error(reverse, moved.select(grade => grade != 1))
  })
}
