// Blades, which are outer products of vectors. The axes' squares play no part in this.

part of multivector

// A blade as `scale` times the outer product of `vectors`, which needn't be at right angles.
pub data OuterFactors<S: Scalar> { scale: S, vectors: List<Multivector<S>> }

pub fn OuterFactors.product(self, algebra: Algebra<S>) -> Multivector<S> fails S.Failure {
  claim if succeeds and S.is_integer {
    result.exact() == exact_outer_product(algebra.metric, @vectors, 0).scaled(@scale.as_int())
  }

  var product = algebra.one()
  for start, vector in reverse @vectors {
    invariant product.algebra.metric == algebra.metric
    invariant if S.is_integer {
      product.exact() == exact_outer_product(algebra.metric, @vectors, start)
    }

    product = vector.outer(product)
  }

  product.scaled(@scale)
}

spec fn exact_outer_product<S: Scalar>(
  metric: Metric,
  vectors: [Multivector<S>],
  start: Int,
) -> Dense {
  decreases vectors.size - start

  first = vectors.get(start) else return dense.scalar(1)
  first.exact().multiplied(:outer, metric, exact_outer_product(metric, vectors, start + 1))
}

// Whether this is a scalar times an outer product of any number of vectors.
pub fn Multivector.is_blade(self) -> Bool fails S.Failure { @outer_factors() is not none }

// Returns one vector for each dimension of a blade, or none if this isn't a blade. A blade of
// integers always has factors of integers.
pub fn Multivector.outer_factors(self) -> OuterFactors<S>? fails S.Failure {
  claim if succeeds and result is some(factors) { are_vectors(factors.vectors) }
  claim if succeeds and S.is_exact and result is some(factors) { factors.product(@algebra) == self }

  claim if succeeds and S.is_exact and S.is_integer and result is some(factors) {
    exact_outer_product(@metric(), factors.vectors, 0)
      .scaled(factors.scale.as_int())
      .matches(@exact())
  }

  if not @is_finite() { return none }
  for reading in @readings(grade => grade) {
    if @outer_factors_from(reading) is some(factors) { return factors }
  }

  none
}

// Finds the vectors in `reading`, and returns them only if they rebuild this value.
fn Multivector.outer_factors_from(self, reading: Multivector<S>) -> OuterFactors<S>?
    fails S.Failure {
  claim if succeeds and result is some(factors) { are_vectors(factors.vectors) }
  claim if succeeds and S.is_exact and result is some(factors) { factors.product(@algebra) == self }

  pivot = @largest_term()
  var factors = OuterFactors {
    scale: S.one(),
    vectors: try reading.spanning_vectors(pivot.blade, pivot.coefficient),
  }

  if not are_vectors(factors.vectors) { return none }
  unscaled = factors.product(@algebra).at(pivot.blade)
  factors.scale = pivot.coefficient.divided_by(unscaled).0
  if factors.product(@algebra).is_close_to(self) { factors } else { none }
}

// Finds a vector in the blade for each axis of `pivot`, which is one of its terms. Each vector is
// zero along the pivot's earlier axes, so they're independent. Returns none if this is further
// from a blade than rounding at `scale` explains.
fn Multivector.spanning_vectors(self, pivot: Blade, scale: S) -> List<Multivector<S>>?
    fails S.Failure {
  var vectors = List<Multivector<S>>(), later_axes: Blade = 0
  for axis in reverse basis.axes_in(pivot) {
    inside = @strip(pivot ^ axis ^ later_axes)
    vector = inside.reduced().least_along(axis, later_axes, vectors)
    if not vector.outer(inside).is_negligible(scale) { return none }
    vectors.insert(0, vector)
    later_axes |= axis
  }

  vectors
}

// Runs Euclid's algorithm on the blade's vectors, to find one whose coordinate on `axis` divides
// all of theirs. If the scalars can always divide, the first will do. `later` has the vectors that
// were found for the pivot's later axes. Subtracting those changes no product, and keeps integers
// small.
fn Multivector.least_along(
  self,
  axis: Blade,
  later_axes: Blade,
  later: [Multivector<S>],
) -> Multivector<S> fails S.Failure {
  var least = @strip(later_axes)
  for term in @terms {
    if term.blade & axis == 0 { continue }
    if term.coefficient.divided_by(least.at(axis)).1 == S.zero() { continue }
    var other = @strip(term.blade ^ axis).remainder_along_each(later_axes, later)
    while other.at(axis) != S.zero() {
      remainder = least.remainder_along(axis, other).remainder_along_each(later_axes, later)
      (least, other) = (other, remainder)
    }
  }

  least.reduced()
}

fn Multivector.remainder_along_each(
  take self,
  axes: Blade,
  steps: [Multivector<S>],
) -> Multivector<S> fails S.Failure {
  var remainder = self
  for index, axis in basis.axes_in(axes) {
    remainder = remainder.remainder_along(axis, steps[index])
  }

  remainder
}

// Subtracts as many of `step` as fit along `axis`.
fn Multivector.remainder_along(self, axis: Blade, step: Multivector<S>) -> Multivector<S>
    fails S.Failure {
  @minus(step.scaled(@at(axis).divided_by(step.at(axis)).0))
}
