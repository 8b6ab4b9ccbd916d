// Whether a value acts as a product of vectors does. `Versor.new` and `geometric_factors` both ask.

part of multivector

// The grades of a product of vectors are all even or all odd.
fn parity(grade: Int) -> Int { grade % 2 }

// Tests a value whose grades have one parity. A product of vectors gives a scalar when it's
// multiplied by its reverse, and takes vectors to vectors.
fn Multivector.acts_like_a_product_of_vectors(self) -> Bool fails S.Failure {
  spec exact = @exact()
  spec metric = @metric()
  spec whole = @algebra.whole()

  claim if succeeds and S.is_integer and result and exact.squared_norm(metric) != 0 {
    exact.is_versor(metric, whole)
  } by {
    @stays_within()
    dense.axes_tell_a_versor(metric, whole, exact)
  }

  reverse = @reversed()
  error = @times_precisely(reverse).without_scalar()
  if not error.is_negligible_in_product(self, reverse) { return false }
  basis.axes_in(@algebra.whole()).all(axis => @takes_to_a_vector(axis, reverse))
}

fn Multivector.takes_to_a_vector(self, axis: Blade, reverse: Multivector<S>) -> Bool
    fails S.Failure {
  proved require basis.is_within(axis, @algebra.whole())

  claim if succeeds and S.is_integer and result and reverse.exact() == @exact().reversed() {
    @exact().around(@metric(), dense.term(1, axis)).has_grade(1)
  }

  moved = @times(@algebra.unit(axis)).times_precisely(reverse)
  moved.select(grade => grade != 1).is_negligible_in_product(self, reverse)
}
