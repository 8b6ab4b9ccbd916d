// Factoring a geometric product of vectors, such as a rotation into its mirrors.
//
// The highest part of such a product is a blade. Dividing by any vector in that blade leaves a
// product of lower grade, and a vector can be divided by unless it's null, which means that it
// squares to zero. So mirrors are taken off one by one, until all that's left is a scalar or a
// blade of null vectors, whose outer and geometric products are the same.

part of multivector

// A value as `scale` times the geometric product of `vectors`, over `divisor`. The divisor is one
// unless the scalars are integers, whose vectors' product may have a common factor to take out.
pub data GeometricFactors<S: Scalar> { scale: S, divisor: S, vectors: List<Multivector<S>> }

pub fn GeometricFactors.product(self, algebra: Algebra<S>) -> Multivector<S>
    fails NotWhole | S.Failure {
  claim if succeeds and S.is_integer { @stand_for(result) }

  (algebra.product_of(@vectors).divided_by(@divisor) else fail NotWhole {}).scaled(@scale)
}

// With integers, the value times the divisor is exactly the scale times the vectors' product.
spec fn GeometricFactors.stand_for(self, value: Multivector<S>) -> Bool {
  product = exact_product(value.metric(), @vectors).scaled(@scale.as_int())
  @divisor.as_int() != 0 and value.exact().scaled(@divisor.as_int()).matches(product)
}

// Whether this is a scalar times a geometric product of any number of vectors, null or not.
pub fn Multivector.is_product_of_vectors(self) -> Bool fails S.Failure {
  @geometric_factors() is not none
}

// Returns vectors whose geometric product is this value, or none if it's no such product.
pub fn Multivector.geometric_factors(self) -> GeometricFactors<S>? fails S.Failure {
  claim if succeeds and result is some(factors) { are_vectors(factors.vectors) }
  claim if succeeds and S.is_exact and result is some(factors) { factors.product(@algebra) == self }
  claim if succeeds and S.is_exact and S.is_integer and result is some(factors) {
    factors.stand_for(self)
  }

  if not @is_finite() { return none }
  for reading in @readings(parity) {
    if @geometric_factors_from(reading) is some(factors) { return factors }
  }

  none
}

// Finds the vectors in `reading`, and returns them only if they rebuild this value.
fn Multivector.geometric_factors_from(self, reading: Multivector<S>) -> GeometricFactors<S>?
    fails S.Failure {
  claim if succeeds and result is some(factors) { are_vectors(factors.vectors) }
  claim if succeeds and S.is_exact and result is some(factors) { factors.product(@algebra) == self }
  claim if succeeds and S.is_exact and S.is_integer and result is some(factors) {
    factors.stand_for(self)
  }

  if not reading.reduced().acts_like_a_product_of_vectors() { return none }

  // The highest part may have only null vectors, or be so small that rounding blurs it. Mirrors
  // along the axes that the largest term lacks raise that term to the top, so add as few as will
  // do.
  spare_axes = basis.axes_in(@algebra.whole() & ~(@algebra.metric.null | @largest_term().blade))
  spares = spare_axes.map(axis => @algebra.unit(axis))

  // Taking mirrors off one end may leave two long vectors, whose product has to cancel more finely
  // than floats can, where the other end leaves one.
  for is_reversed in [false, true] {
    start = if is_reversed { reading.reversed() } else { reading }
    for unit in reading.null_units() {
      for count in 0..=spares.size {
        var vectors = start.find_vectors_ending_in(spares[..count], unit) else continue
        if is_reversed { vectors.reverse() }
        if @factors_of(vectors) is some(factors) { return factors }
      }
    }
  }

  // No spare axis raises a small turn among null axes, so take those turns off first.
  turns = try reading.mirrors_of_null_turns()
  @factors_of(try reading.find_vectors_ending_in(spares + turns, S.one()))
}

// Returns mirrors for the turns that a versor of floats makes in planes of two null axes. If x
// squares to one, then 1 + m^n is the product of x + m, x + m + n, x and x - n.
fn Multivector.mirrors_of_null_turns(self) -> List<Multivector<S>>? fails S.Failure {
  if S.is_exact { return none }
  null = @algebra.whole() & @algebra.metric.null
  x = @algebra.unit(try basis.axes_in(@algebra.whole() & ~null).first())
  area = try @area_beside(@algebra.unit(@largest_body_term().blade))
  var turns = area.minus(area.up_to_null_axes(1)), mirrors = List<Multivector<S>>()
  for axis in basis.axes_in(null) {
    (m, n) = (turns.strip(axis), @algebra.unit(axis))
    if m.is_zero() { continue }
    leaning = x.plus(m.scaled(x.scalar_product(x)))
    mirrors.append([copy leaning, leaning.plus(n), copy x, x.minus(n)])
    turns = turns.minus(m.outer(n))
  }

  mirrors
}

// Measures the null axes in `unit` while it searches.
fn Multivector.find_vectors_ending_in(
  self,
  last: [Multivector<S>],
  unit: S,
) -> List<Multivector<S>>? fails S.Failure {
  rescaled = @map_null_axes(amount => amount.divided_by(unit).0)
  found = try rescaled.times(@algebra.product_of(last.reversed())).find_vectors()
  var vectors = found.map(vector => vector.map_null_axes(amount => amount.times(unit)))
  vectors.extend(last)
  vectors
}

// The units in which to try measuring the null axes. Any unit has the same products. But if their
// terms are far larger than the rest, the search may pick a mirror that's nearly null and lose its
// digits, and too large a unit magnifies their rounding error. So this doubles the unit until the
// terms are even, if the scalars can always divide and for as long as they don't wrap around.
fn Multivector.null_units(self) -> List<S> fails S.Failure {
  var units: List<S> = [S.one()], unit = S.one()
  fewest = @terms.map(term => @null_axes_of(term)).min() else return units
  (near, far) = (@up_to_null_axes(fewest).largest(), @up_to_null_axes(fewest + 1).largest())
  if near.divided_by(far).1 != S.zero() { return units }
  while far.is_larger(near.times(unit)) and unit.plus(unit).is_larger(unit) {
    unit = unit.plus(unit)
    units.push(unit)
  }

  units
}

// Changes each coefficient once for each null axis in its term.
fn Multivector.map_null_axes(self, change: fn(S) -> S fails S.Failure) -> Multivector<S>
    fails S.Failure {
  @map(term => {
    var coefficient = term.coefficient
    for _ in 0..@null_axes_of(term) { coefficient = change(coefficient) }
    coefficient
  })
}

// Returns `vectors` as factors, if a multiple of their product rebuilds this value.
fn Multivector.factors_of(self, take vectors: List<Multivector<S>>) -> GeometricFactors<S>?
    fails S.Failure {
  claim if succeeds and result is some(factors) { are_vectors(factors.vectors) }
  claim if succeeds and S.is_exact and result is some(factors) { factors.product(@algebra) == self }
  claim if succeeds and S.is_exact and S.is_integer and result is some(factors) {
    factors.stand_for(self)
  }

  if not are_vectors(vectors) { return none }
  factors = try @with_scale(vectors)
  rebuilt = factors.product(@algebra) catch NotWhole(_) { return none }
  if rebuilt.is_close_to(self) { factors } else { none }
}

// Works out what turns the product of `vectors` into this value.
fn Multivector.with_scale(self, take vectors: List<Multivector<S>>) -> GeometricFactors<S>?
    fails S.Failure {
  pivot = @largest_term()
  product = @algebra.product_of(vectors)
  if product.at(pivot.blade) == S.zero() { return none }
  (scale, remainder) = pivot.coefficient.divided_by(product.at(pivot.blade))
  if remainder == S.zero() { return GeometricFactors { scale, divisor: S.one(), vectors } }

  whole_scale = pivot.coefficient.divided_by(product.reduced().at(pivot.blade)).0
  GeometricFactors { scale: whole_scale, divisor: product.common_factor(), vectors }
}

fn Algebra.product_of(self, vectors: [Multivector<S>]) -> Multivector<S> fails S.Failure {
  claim if succeeds and S.is_integer {
    result.exact() == exact_product(@metric, vectors) and result.metric() == @metric
  }

  var product = @one()
  for at, vector in vectors {
    invariant product.algebra.metric == @metric
    invariant if S.is_integer { product.exact() == exact_product(@metric, vectors[..at]) }

    product = product.times_without_noise(vector)
  }

  product
}

spec fn exact_product<S: Scalar>(metric: Metric, vectors: [Multivector<S>]) -> Dense {
  last = vectors.last() else return dense.scalar(1)
  exact_product(metric, vectors[..vectors.size - 1]).times(metric, last.exact())
}

// What's still to be factored, and some vectors that span its highest part.
data Remainder<S: Scalar> { value: Multivector<S>, span: List<Multivector<S>> }

// Finds vectors whose product is a multiple of this value.
fn Multivector.find_vectors(self) -> List<Multivector<S>>? fails S.Failure {
  var rest = try Remainder.new(self, @algebra.dimension()), mirrors = List<Multivector<S>>()
  if rest.is_stuck() { return none }
  while best_mirror(rest.span) is some(first_choice) {
    (mirror, smaller) = try rest.take_off(first_choice)
    mirrors.push(mirror)
    rest = smaller
  }

  rest.span + mirrors.reversed()
}

// Leaves out the grades above `limit`, and any at the top that are only rounding error. Returns
// none if the highest part isn't a blade.
fn Remainder.new(whole: Multivector<S>, limit: Int) -> Remainder<S>? fails S.Failure {
  value = whole.select(grade => grade <= limit).reduced()
  grades = value.grades()
  top = grades.last_where(grade => not value.grade(grade).is_negligible(value.largest()))
    else return Remainder { value, span: [] }
  highest = value.grade(top)
  span = try highest.spanning_vectors(highest.largest_term().blade, value.largest())
  Remainder { value: value.select(grade => grade <= top), span }
}

// Whether there's no mirror to take off, though more than a blade is left.
fn Remainder.is_stuck(self) -> Bool fails S.Failure {
  lower = @value.select(grade => grade < @span.size)
  not lower.is_negligible(@value.largest()) and best_mirror(@span) is none
}

// Takes off `mirror`, or one near it if that would leave the rest stuck. Leaning it toward one of
// the span's vectors always avoids that, and of three amounts of lean, at most two make it null.
fn Remainder.take_off(self, mirror: Multivector<S>) -> (Multivector<S>, Remainder<S>)?
    fails S.Failure {
  if @without(mirror) is some(rest) { return (mirror, rest) }
  for lean in @span {
    for other in [mirror.plus(lean), mirror.minus(lean), mirror.plus(lean).plus(lean)] {
      if @without(other) is some(rest) { return (other, rest) }
    }
  }

  none
}

// Divides by `mirror`, up to a scalar. Returns none if it's null or leads nowhere.
fn Remainder.without(self, mirror: Multivector<S>) -> Remainder<S>? fails S.Failure {
  if mirror.is_null_vector() { return none }
  rest = try Remainder.new(@value.times_without_noise(mirror), @span.size - 1)
  if rest.is_stuck() { none } else { rest }
}

// Returns a vector in the span that's far from null, or none if they're all null. They are if the
// given vectors and their sums in pairs are.
fn best_mirror<S: Scalar>(span: [Multivector<S>]) -> Multivector<S>? fails S.Failure {
  // Doubling the given vectors lets a sum, which has more terms, win only if they are nearly null.
  var choices = span.map(vector => vector.plus(vector)), best: Multivector<S>? = none
  for index, vector in span {
    for other in span[..index] { choices.push(vector.plus(other)) }
  }

  for choice in choices {
    if choice.is_null_vector() { continue }
    if best is some(held)
        and not choice.scalar_product(choice).is_larger(held.scalar_product(held)) {
      continue
    }

    best = choice
  }

  (try best).reduced()
}

fn Multivector.is_null_vector(self) -> Bool fails S.Failure {
  is_negligible_in_scalar_product(@scalar_product(self), self, self)
}
