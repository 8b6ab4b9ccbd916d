// The rotation that carries one direction to another.
//
// The product `b a` of two vectors turns from a toward b by twice their angle. Adding the product
// of their lengths halves that. It's worked out in big integers, where nothing overflows or
// cancels.

part of multivector

// Why there's no turn. An infinity or a NaN is MotionError's `:not_finite`, as it is in a blend.
pub type TurnError =
  | zero_vector
  | not_a_vector
  | opposite
  | unlike_squares
  | no_turn
  | irrational
  | unequal_lengths

TurnError is Shown {
  fn text(self) -> LogLine {
    match self {
      :zero_vector => "zero has no direction"
      :not_a_vector => "a turn goes from one vector to another, and was given something else"
      :opposite => "the vectors are opposite, so they span no plane to turn in"
      :unlike_squares => "the vectors' squares differ in sign, and no rotation changes that"
      :no_turn => "no steady motion in the vectors' plane takes one to the other"
      :irrational => "the ratio of the vectors' lengths is irrational, so the turn can't be exact"
      :unequal_lengths => "these scalars can only turn between vectors of the same length"
    }
  }
}

// Returns the rotation that makes this vector point the way of `target`. It moves in their plane,
// the short way, and may be a translation or a boost. Opposite vectors fail with `:opposite`, so
// that the caller can choose a half turn.
pub fn Multivector.turn_to(self, target: Multivector<S>) -> Versor<S>
    fails TurnError | MotionError | VersorError | S.Failure {
  require @algebra == target.algebra

  (from, to) = (@as_direction(), target.as_direction())
  if S.is_float { return float_turn(from, to) }
  if S.has_big_ratio { exact_turn(from, to) } else { turn_between_equal_lengths(from, to) }
}

// Drops the specks of other grades. Those of grade one stay, since they may be a very small turn.
fn Multivector.as_direction(self) -> Multivector<S> fails TurnError | MotionError | S.Failure {
  if not @is_finite() { fail :not_finite }
  if @is_zero() { fail :zero_vector }
  if not are_vectors([@without_specks()]) { fail :not_a_vector }
  @grade(1)
}

fn exact_turn<S: Scalar>(from: Multivector<S>, to: Multivector<S>) -> Versor<S>
    fails TurnError | VersorError | S.Failure {
  (turn, is_rounded) = whole_turn(from.without_denominators(), to.without_denominators())
  if is_rounded { fail :irrational }
  Versor.from_reduced(from.algebra.converted(turn.reduced(), amount => S.whole_from_big(amount)))
}

// Returns a positive multiple of this value.
fn Multivector.without_denominators(self) -> Multivector<Integer> {
  var common = Integer.one()
  for term in @terms {
    denominator = S.big_ratio_of(term.coefficient).1
    if not remainder_of(common, denominator).is_zero() { common = common.times(denominator) }
  }

  Algebra<Integer>.like(@algebra).converted(self, amount => {
    (numerator, denominator) = S.big_ratio_of(amount)
    numerator.times(exact_quotient(common, denominator))
  })
}

// Also returns whether its square root had to be rounded to a whole number.
fn whole_turn(from: Multivector<Integer>, to: Multivector<Integer>) -> (Multivector<Integer>, Bool)
    fails TurnError {
  product = to.times(from)
  if product.without_scalar().is_zero() {
    if from.terms[0].coefficient.sign() != to.terms[0].coefficient.sign() { fail :opposite }
    return (from.algebra.one(), false)
  }

  (from_square, to_square) = (from.scalar_product(from), to.scalar_product(to))
  sign = from_square.sign()
  if to_square.sign() != sign { fail :unlike_squares }

  // A motion keeps each null direction of its own plane.
  if sign == 0 { fail :no_turn }

  // A translation or a boost never gets as far as a right angle.
  (dot, squares) = (product.scalar_part(), from_square.times(to_square))
  turns_by_an_angle = squares.is_larger(dot.times(dot))
  if not turns_by_an_angle and dot.sign() != sign { fail :no_turn }

  lengths = squares.magnitude.sqrt().to_integer()
  (product.plus(from.algebra.scalar(lengths.mul_int(sign))), lengths.times(lengths) != squares)
}

// This needs no signs or square roots, which a user's scalars don't give.
fn turn_between_equal_lengths<S: Scalar>(from: Multivector<S>, to: Multivector<S>) -> Versor<S>
    fails TurnError | VersorError | S.Failure {
  if from == to { return Versor.from_reduced(from.algebra.one()) }
  (halfway, square) = (from.plus(to), from.scalar_product(from))
  if from.dwarfs(halfway) { fail :opposite }
  if not to.scalar_product(to).minus(square).is_negligible(square) { fail :unequal_lengths }
  if square == S.zero() or halfway.scalar_product(halfway) == S.zero() { fail :no_turn }
  turn = Versor.new(from).then(Versor.new(halfway))

  // If the scalars round, nearly opposite vectors magnify the least difference in length.
  moved = turn.apply(from) catch NotWhole(_) { fail :unequal_lengths }
  if not to.dwarfs(moved.minus(to)) { fail :unequal_lengths }
  turn
}
