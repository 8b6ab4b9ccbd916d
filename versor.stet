// Reflections and rotations. In a suitable signature, translations and boosts are rotations too.

part of multivector

// A value that has been checked to act as a series of reflections. Any multiple of it acts alike,
// so `value` is only a multiple of the one that it was made from, less any stray specks.
pub type Versor<S: Scalar> {
  pub readonly value: Multivector<S>,
  reverse: Multivector<S>,
  squared_norm: S,
  // For a chain that was flattened, the largest that each term has been in any link. Their rounding
  // stays in the chain, however little of their motion is left.
  peaks: Multivector<S>? = none,
}

// What every Versor of integers is. Each function that makes one has to claim this, since a claim
// on the type can't speak of its scalars.
internal spec fn Versor.is_sound(self) -> Bool {
  @exact().is_sound()
    and terms.is_tidy(@value.terms)
    and @reverse.is_exactly(@value.algebra, @value.exact().reversed())
    and @squared_norm.as_int() == @exact().squared_norm()
}

internal spec fn Versor.exact(self) -> Motion {
  Motion {
    metric: @value.metric(),
    whole: @value.whole(),
    value: @value.exact(),
    is_reflection: @is_reflection(),
  }
}

pub type VersorError = not_a_versor | not_invertible

VersorError is Shown {
  fn text(self) -> LogLine {
    match self {
      :not_a_versor => "the value isn't a product of vectors, so it can't reflect or rotate"
      :not_invertible => "the value has no inverse, so it can't reflect or rotate"
    }
  }
}

// A result has coefficients that aren't whole, and the scalars are integers.
pub data NotWhole {}

NotWhole is Shown {
  fn text(self) -> LogLine { "the result isn't whole, so use Fraction scalars" }
}

// Reflects or rotates `target` by this value. To apply one value many times, make a Versor of it.
pub fn Multivector.apply(self, target: Multivector<S>) -> Multivector<S>
    fails VersorError | NotWhole | S.Failure {
  claim if succeeds and S.is_integer {
    Versor.new(self) returns versor and versor.exact().takes(target.exact(), result.exact())
  }

  claim if fails NotWhole and S.is_integer {
    Versor.new(self) returns versor and any blade: Blade {
      versor.exact().image_of(target.exact()).at(blade) % versor.squared_norm.as_int() != 0
    }
  }

  Versor.new(self).apply(target)
}

// A vector reflects in the mirror at right angles to it. The product `b.times(a)` of two vectors
// reflects by a and then by b, which rotates from a toward b by twice the angle between them.
// Nothing has to have unit length.
pub fn Versor.new(value: Multivector<S>) -> Versor<S> fails VersorError | S.Failure {
  claim if succeeds and S.is_integer { result.is_sound() }
  claim if succeeds and S.is_integer {
    identical(result.value.algebra, value.algebra)
      and value.exact().is_multiple_of(result.value.exact())
  }

  if not value.is_finite() { fail :not_a_versor }
  for reading in value.readings(parity) {
    reduced = reading.reduced_as_versor()
    if not reduced.acts_like_a_product_of_vectors() { continue }
    versor = Versor.from_reduced(reduced)
    if S.is_float { versor.recheck_as_given(reading) }
    return versor
  }

  fail :not_a_versor
}

// Moves a value of any grade, by moving each of the vectors that it's made of.
pub fn Versor.apply(self, target: Multivector<S>) -> Multivector<S> fails NotWhole | S.Failure {
  claim if succeeds and S.is_integer and @is_sound() {
    result.is_in(@value.algebra) and @exact().takes(target.exact(), result.exact())
  }

  claim if fails NotWhole and S.is_integer and @is_sound() {
    any blade: Blade {
      @exact().image_of(target.exact()).at(blade) % @squared_norm.as_int() != 0
    }
  }

  if rounding_of<S>() == :exact { @sandwich(target) } else { @rounded_apply(target) }
}

// Multiplies the target by this versor on one side, and by its inverse on the other. The last
// product may be a part of the geometric one, if that part has all of the answer.
fn Versor.sandwich(
  self,
  target: Multivector<S>,
  last_product: Product = :geometric,
) -> Multivector<S> fails NotWhole | S.Failure {
  claim if succeeds and S.is_integer and @is_sound() and last_product == :geometric {
    result.is_in(@value.algebra) and @exact().takes(target.exact(), result.exact())
  }

  claim if fails NotWhole and S.is_integer and @is_sound() and last_product == :geometric {
    any blade: Blade {
      @exact().image_of(target.exact()).at(blade) % @squared_norm.as_int() != 0
    }
  }

  half = if @is_reflection() { @value.times(target.involuted()) } else { @value.times(target) }

  // Any other grade would only be rounding error.
  grades = target.grades()
  moved = half.multiply(last_product, @reverse).select(grade => grades.has(grade))
  proof if S.is_integer and @is_sound() and last_product == :geometric {
    image = @exact().image_of(target.exact())
    prove every blade: Blade { grades.has(basis.grade(blade)) or image.at(blade) == 0 } by {
      if not grades.has(basis.grade(blade)) { @brings_no_grade(target, basis.grade(blade)) }
    }
  }

  moved.divided_by(@squared_norm) else fail NotWhole {}
}

proof fn Versor.brings_no_grade(self, target: Multivector<S>, grade: Int) {
  require @is_sound(), target.algebra == @value.algebra
  require every term in target.terms { basis.grade(term.blade) != grade }

  claim every blade: Blade {
    basis.grade(blade) != grade or @exact().image_of(target.exact()).at(blade) == 0
  }

  x = @exact().flipped(target.exact())
  terms.totals_are_coefficients(target.terms)
  target.stays_within()
  dense.versors_bring_no_grade(@value.metric(), target.algebra.whole(), @value.exact(), x, grade)
}

// Returns the versor that applies this one and then `next`. With floats, rounding may shift a long
// chain's angles, but it stays a series of reflections.
pub fn Versor.then(self, next: Versor<S>) -> Versor<S> fails VersorError | S.Failure {
  spec product = next.value.exact().times(@value.metric(), @value.exact())

  claim if succeeds and S.is_integer { product.is_multiple_of(result.value.exact()) }
  claim if succeeds and S.is_integer and @is_sound() and next.is_sound() { result.is_sound() } by {
    dense.versors_multiply(@value.metric(), @value.whole(), next.value.exact(), @value.exact())
    dense.versors_reduce(@value.metric(), @value.whole(), product, result.value.exact())
  }

  joined = next.value.times_precisely(@value)
  match rounding_of<S>() {
    :exact => Versor.from_reduced(joined.reduced_as_versor())
    :float => {
      chain = @flat_chain(next, joined) else Versor.from_drifted(joined)
      chain.recheck_by_links(self, next, joined)
      chain
    }
    :unknown => Versor.from_drifted(joined.without_cancelled(next.value, @value))
  }
}

// Returns the versor that undoes this one.
pub fn Versor.inverse(self) -> Versor<S> {
  claim if S.is_integer and @is_sound() {
    result.is_sound() and result.value.exact() == @value.exact().reversed()
  } by {
    dense.versors_reverse(@value.metric(), @value.whole(), @value.exact())
  }

  Versor { value: @reverse, reverse: @value, squared_norm: @squared_norm, peaks: @peaks }
}

// Whether it's made of an odd number of reflections, and so turns a right hand into a left.
pub fn Versor.is_reflection(self) -> Bool { @value.terms.any(term => basis.is_odd(term.blade)) }

fn Versor.from_reduced(take value: Multivector<S>) -> Versor<S> fails VersorError | S.Failure {
  claim if succeeds and S.is_integer {
    identical(result.value, value)
      and result.reverse.is_exactly(value.algebra, value.exact().reversed())
      and result.squared_norm.as_int() == value.exact().squared_norm(value.metric())
      and result.squared_norm.as_int() != 0
  } by {
    dense.scalar_products_are_parts(value.metric(), value.exact(), value.exact().reversed())
  }

  reverse = value.reversed()
  squared_norm = value.squared_norm(reverse)
  value.check_rounded_norm(squared_norm)
  Versor { value, reverse, squared_norm }
}

// Like `reduced`, but with floats it's the terms with no null axis that are brought near one. They
// alone make the norm, which would underflow beside a long translation.
fn Multivector.reduced_as_versor(self) -> Multivector<S> fails S.Failure {
  claim if succeeds and S.is_integer {
    result.is_in(@algebra) and @exact().is_multiple_of(result.exact())
  }

  if rounding_of<S>() == :exact { return @reduced() }
  scaled = @divided_by(@largest_up_to(0)) else return @reduced()
  if scaled.is_finite() { scaled } else { @reduced() }
}
