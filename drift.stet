// Repairing drift. Each product that's rounded takes a versor a little further from being one.

part of multivector

// Puts a rounded product of versors back in the form of one.
fn Versor.from_drifted(take product: Multivector<S>) -> Versor<S> fails VersorError | S.Failure {
  pivot = product.largest_body_term().blade
  repaired = if product.has_parts_beyond(pivot) { product.rebuilt_around(pivot) } else { product }
  Versor.from_reduced(repaired.reduced_as_versor())
}

// Takes out what rounding has added to a versor, and keeps its size and sign.
fn as_precise_versor(take value: Multivector<Precise>) -> Multivector<Precise> {
  pivot = value.largest_body_term()
  value.rebuilt_around(pivot.blade).scaled(pivot.coefficient)
}

// Whether it would have a grade above two if the term `pivot` were made the scalar.
fn Multivector.has_parts_beyond(self, pivot: Blade) -> Bool {
  @terms.any(term => basis.grade(term.blade ^ pivot) > 2)
}

// In any signature, a versor whose scalar part is one is 1 + B + B^B / 2! + B^B^B / 3! and so on,
// where B is its part of grade two. So this makes the term `pivot` the scalar, and works out the
// higher parts afresh. That term ends up with a coefficient of one.
fn Multivector.rebuilt_around(take self, pivot: Blade) -> Multivector<S> fails S.Failure {
  proved require basis.is_within(pivot, @algebra.whole())

  axes = @algebra.unit(pivot)
  area = @area_beside(axes) else return self
  var sum = @algebra.one().plus(area), power = area, count = S.one()
  while not power.is_negligible(S.one()) {
    count = count.plus(S.one())
    power = power.outer(area).divided_by(count) else return self
    sum = sum.plus(power)
  }

  sum.times(axes)
}

// The part of grade two in this value times `axes`, once its scalar part is scaled to one.
fn Multivector.area_beside(self, axes: Multivector<S>) -> Multivector<S>? fails S.Failure {
  shifted = @times(axes)
  shifted.grade(2).divided_by(shifted.scalar_part())
}
