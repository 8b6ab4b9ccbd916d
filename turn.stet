// The rotation that carries one direction to another.
//
// The product `b a` of two vectors turns from a toward b by twice their angle. Adding the product
// of their lengths halves that. It's worked out in big integers, where nothing overflows or
// cancels.

part of multivector

// Why there's no turn. An infinity or a NaN is MotionError's `:not_finite`, as it is in a blend.
pub type TurnError =
  | zero_vector
  | not_a_vector
  | opposite
  | unlike_squares
  | no_turn
  | irrational
  | unequal_lengths

TurnError is Shown {
  fn text(self) -> LogLine {
    match self {
      :zero_vector => "zero has no direction"
      :not_a_vector => "a turn goes from one vector to another, and was given something else"
      :opposite => "the vectors are opposite, so they span no plane to turn in"
      :unlike_squares => "the vectors' squares differ in sign, and no rotation changes that"
      :no_turn => "no steady motion in the vectors' plane takes one to the other"
      :irrational => "the ratio of the vectors' lengths is irrational, so the turn can't be exact"
      :unequal_lengths => "these scalars can only turn between vectors of the same length"
    }
  }
}

// Returns the rotation that makes this vector point the way of `target`. It moves in their plane,
// the short way, and may be a translation or a boost. Opposite vectors fail with `:opposite`, so
// that the caller can choose a half turn.
pub fn Multivector.turn_to(self, target: Multivector<S>) -> Versor<S>
    fails TurnError | MotionError | VersorError | S.Failure {
  require @algebra == target.algebra

  claim if succeeds and S.is_integer and S.has_big_ratio and not S.is_float {
    result.is_turn(self, target)
  }

  (from, to) = (@as_direction(), target.as_direction())
  if S.is_float { return float_turn(from, to) }
  if S.has_big_ratio { exact_turn(from, to) } else { turn_between_equal_lengths(from, to) }
}

// It's a sound rotation, and takes `from` to a positive multiple of `to`.
internal spec fn Versor.is_turn(self, from: Multivector<S>, to: Multivector<S>) -> Bool {
  @is_sound()
    and not @is_reflection()
    and identical(@value.algebra, from.algebra)
    and @value.exact().is_turn(from.metric(), from.whole(), from.exact(), to.exact())
}

// Drops the specks of other grades. Those of grade one stay, since they may be a very small turn.
fn Multivector.as_direction(self) -> Multivector<S> fails TurnError | MotionError | S.Failure {
  claim if succeeds { identical(result.algebra, @algebra) }
  claim if succeeds and S.is_integer { result.exact().matches(@exact()) and @exact().has_grade(1) }

  if not @is_finite() { fail :not_finite }
  if @is_zero() { fail :zero_vector }
  clean = @without_specks()
  if clean.terms.any(term => basis.grade(term.blade) != 1) { fail :not_a_vector }
  @grade(1)
}

fn exact_turn<S: Scalar>(from: Multivector<S>, to: Multivector<S>) -> Versor<S>
    fails TurnError | VersorError | S.Failure {
  require from.algebra == to.algebra

  spec a = from.exact()
  spec b = to.exact()

  claim if succeeds and S.is_integer and a.has_grade(1) and b.has_grade(1) {
    result.is_turn(from, to)
  }

  (whole, is_rounded) = whole_turn(from.without_denominators(), to.without_denominators())
  if is_rounded { fail :irrational }
  reduced = from.algebra.converted(whole.reduced(), amount => S.whole_from_big(amount))
  turn = Versor.from_reduced(reduced)
  proof if S.is_integer and a.has_grade(1) and b.has_grade(1) {
    dense.turns_reduce(from.metric(), from.whole(), whole.exact(), turn.value.exact(), a, b)
    terms.totals_are_coefficients(turn.value.terms)
  }

  turn
}

// Returns a positive multiple of this value.
fn Multivector.without_denominators(self) -> Multivector<Integer> {
  claim identical(result.algebra, Algebra<Integer>.like(@algebra))
  claim if S.is_integer { result.exact() == @exact() }

  var common = Integer.one()
  for term in @terms {
    invariant if S.is_integer { common.value() == 1 }

    denominator = S.big_ratio_of(term.coefficient).1
    if not remainder_of(common, denominator).is_zero() { common = common.times(denominator) }
  }

  Algebra<Integer>.like(@algebra).converted(self, amount => {
    (numerator, denominator) = S.big_ratio_of(amount)
    numerator.times(exact_quotient(common, denominator))
  })
}

// Also returns whether its square root had to be rounded to a whole number.
fn whole_turn(from: Multivector<Integer>, to: Multivector<Integer>) -> (Multivector<Integer>, Bool)
    fails TurnError {
  require from.algebra == to.algebra

  spec a = from.exact()
  spec b = to.exact()
  spec metric = from.metric()

  claim if succeeds { identical(result.0.algebra, from.algebra) }
  claim if succeeds and not result.1 { result.0.exact().at(0) != 0 }
  claim if succeeds and not result.1 and a.has_grade(1) and b.has_grade(1) {
    result.0.exact().squared_norm(metric) == 0
      or result.0.exact().is_turn(metric, from.whole(), a, b)
  }

  (from_size, to_size) = (from.largest(), to.largest())
  if from.scaled(to_size).minus(to.scaled(from_size)).is_zero() {
    if from_size.times(to_size).sign() != 1 { fail :opposite }
    proof {
      dense.multiples_point_along(a, Factor { value: to_size.value() }, b, Factor {
        value: from_size.value(),
      })

      dense.one_is_a_turn(metric, from.whole(), a, b)
    }

    return (from.algebra.one(), false)
  }

  product = to.times(from)
  (from_square, to_square) = (from.scalar_product(from), to.scalar_product(to))
  (lengths, is_rounded) = product_of_lengths(from_square, to_square, product.scalar_part())
  spec added = lengths.value()
  turn = from.algebra.scalar(lengths).plus(product)
  proof if not is_rounded and a.has_grade(1) and b.has_grade(1) {
    // The lemma asks the same of both vectors.
    from.stays_within()
    to.stays_within()
    dense.scalar_products_are_parts(metric, a, a)
    dense.scalar_products_are_parts(metric, b, b)
    dense.lengths_complete_a_turn(metric, from.whole(), a, b, added)
    prove turn.exact().matches(b.times(metric, a).plus(dense.scalar(added)))
  }

  (turn, is_rounded)
}

// Takes the scalar products of two vectors that aren't parallel, and fails if no turn joins them.
// The answer has the sign of their squares, and comes with whether it was rounded.
fn product_of_lengths(from_square: Integer, to_square: Integer, dot: Integer) -> (Integer, Bool)
    fails TurnError {
  claim if succeeds and not result.1 {
    result.0.value() * result.0.value() == from_square.value() * to_square.value()
      and result.0.value() * from_square.value() > 0
      and result.0.value() + dot.value() != 0
  }

  sign = from_square.sign()
  if to_square.sign() != sign { fail :unlike_squares }

  // A motion keeps each null direction of its own plane.
  if sign == 0 { fail :no_turn }

  // A translation or a boost never gets as far as a right angle.
  squares = from_square.times(to_square)
  turns_by_an_angle = dot.times(dot).compare(squares) < 0
  if not turns_by_an_angle and dot.sign() != sign { fail :no_turn }

  root = squares.magnitude.sqrt().to_integer()
  (root.negated_if(sign < 0), root.times(root).compare(squares) != 0)
}

// This needs no signs or square roots, which a user's scalars don't give.
fn turn_between_equal_lengths<S: Scalar>(from: Multivector<S>, to: Multivector<S>) -> Versor<S>
    fails TurnError | VersorError | S.Failure {
  if from == to { return Versor.from_reduced(from.algebra.one()) }
  (halfway, square) = (from.plus(to), from.scalar_product(from))
  if halfway.is_negligible_beside(from) { fail :opposite }
  if not to.scalar_product(to).minus(square).is_negligible(square) { fail :unequal_lengths }
  if square == S.zero() or halfway.scalar_product(halfway) == S.zero() { fail :no_turn }
  turn = Versor.new(from).then(Versor.new(halfway))

  // If the scalars round, nearly opposite vectors magnify the least difference in length.
  moved = turn.apply(from) catch NotWhole(_) { fail :unequal_lengths }
  if not moved.minus(to).is_negligible_beside(to) { fail :unequal_lengths }
  turn
}
