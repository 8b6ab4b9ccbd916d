// Chains of floats that stay in one plane. In n axes, such a chain has about n² / 2 terms, but
// rounding would add n⁴ / 24 more, and each further link would multiply those again.
//
// A very small turn in a second plane makes terms that are just as small, and has to be kept. So a
// chain is flattened only if its links' own planes cancel in its higher grades.

part of multivector

// Links in different planes leave about the product of their reaches in the higher grades. Those in
// one plane leave far less than this share of it.
const share_in_one_plane: F64 = 1e-4

// Returns the chain of this versor and `next`, given their product, if it's one mirror or one turn
// but for rounding. In a few axes, the rounding has too few terms to matter.
fn Versor.flat_chain(self, next: Versor<S>, product: Multivector<S>) -> Versor<S>?
    fails VersorError | S.Failure {
  if basis.grade(@touched_axes() | next.touched_axes()) <= few_axes { return none }

  // If the links cancel exactly, there's no rounding to remember.
  if product.used_axes() == 0 { return none }

  higher = product.select(grade => grade > 2)
  if higher.largest_size() > share_in_one_plane * @reach() * next.reach() { return none }

  peaks = (@peaks else @value).larger_terms(next.peaks else next.value)
  var flat = product.flattened()
  if not flat.can_ignore(product.minus(flat), peaks) {
    // Rounding may have blurred the plane of a small turn, which can then stay as it is.
    flat = product.select(grade => grade <= 2)
    area = flat.grade(2)
    missing = try area.outer(area).divided_by(flat.scalar_part())
    if not [higher, missing].all(error => flat.can_ignore(error, peaks)) { return none }
  }

  chain = Versor.from_reduced(flat.reduced_as_versor())
  Versor { ..chain, peaks: peaks.larger_terms(chain.value) }
}

// Whether `error` is only the rounding of this chain. Being noise isn't enough, since a very small
// turn on axes that the other links leave alone would pass for that.
fn Multivector.can_ignore(self, error: Multivector<S>, peaks: Multivector<S>) -> Bool
    fails S.Failure {
  error.is_noise_in_chain(self, peaks) and error.is_negligible_on_each_axis(self, peaks)
}

// A step that's a share of a chain has that share of its rounding.
fn Versor.as_share_of(take self, chain: Versor<S>, share: S) -> Versor<S> fails S.Failure {
  peaks = chain.peaks else return self
  inherited = if share.is_larger(S.one()) { peaks } else { peaks.scaled(share) }
  Versor { ..self, peaks: inherited.larger_terms(@value) }
}

fn Versor.touched_axes(self) -> Blade {
  if @peaks is some(peaks) { peaks.used_axes() } else { @value.used_axes() }
}

// The size of a versor's highest part, which is small if it barely moves in one of its planes. For
// a flattened chain, it's the most that it has moved.
fn Versor.reach(self) -> F64 {
  if @peaks is some(peaks) { return peaks.without_scalar().largest_size() }
  top = @value.without_scalar().grades().last() else return 0.0
  @value.grade(top).largest_size()
}

// Takes each coefficient from whichever value has it further from zero.
fn Multivector.larger_terms(self, other: Multivector<S>) -> Multivector<S> fails S.Failure {
  mine = @filter(term => term.coefficient.is_larger(other.at(term.blade)))
  mine.plus(other.filter(term => mine.at(term.blade) == S.zero()))
}

// Drops the grades above two, and works out grade two afresh as the plane of two of its vectors.
// Otherwise a long chain's rounding would add up to a turn in a second plane.
fn Multivector.flattened(self) -> Multivector<S> fails S.Failure {
  (lower, area) = (@select(grade => grade < 2), @grade(2))
  pivot = area.largest_term()
  [first, second] = basis.axes_in(pivot.blade) else return lower
  unit = area.strip(first).divided_by(pivot.coefficient) else panic("no term is zero")
  lower.plus(unit.outer(area.strip(second)))
}
