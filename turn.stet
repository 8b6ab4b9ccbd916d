// The rotation that carries one direction to another.

part of multivector

// Why there's no turn. An infinity or a NaN is MotionError's `:not_finite`, as it is in a blend.
pub type TurnError = zero_vector | not_a_vector | opposite | no_turn | unequal_lengths

TurnError is Shown {
  fn text(self) -> LogLine {
    match self {
      :zero_vector => "zero has no direction"
      :not_a_vector => "a turn goes from one vector to another, and was given something else"
      :opposite => "the vectors are opposite, so they span no plane to turn in"
      :no_turn => "no steady motion in the vectors' plane takes one to the other"
      :unequal_lengths => "these scalars can only turn between vectors of the same length"
    }
  }
}

// Returns the rotation that makes this vector point the way of `target`. It moves in their plane,
// the short way, and may be a translation or a boost. Opposite vectors fail with `:opposite`, so
// that the caller can choose a half turn.
pub fn Multivector.turn_to(self, target: Multivector<S>) -> Versor<S>
    fails TurnError | MotionError | VersorError | S.Failure {
  require @algebra == target.algebra

  (from, to) = (@as_direction(), target.as_direction())
  turn_between_equal_lengths(from, to)
}

// Drops the specks of other grades. Those of grade one stay, since they may be a very small turn.
fn Multivector.as_direction(self) -> Multivector<S> fails TurnError | MotionError | S.Failure {
  if not @is_finite() { fail :not_finite }
  if @is_zero() { fail :zero_vector }
  if not are_vectors([@without_specks()]) { fail :not_a_vector }
  @grade(1)
}

// This needs no signs or square roots, which a user's scalars don't give.
fn turn_between_equal_lengths<S: Scalar>(from: Multivector<S>, to: Multivector<S>) -> Versor<S>
    fails TurnError | VersorError | S.Failure {
  if from == to { return Versor.from_reduced(from.algebra.one()) }
  (halfway, square) = (from.plus(to), from.scalar_product(from))
  if from.dwarfs(halfway) { fail :opposite }
  if not to.scalar_product(to).minus(square).is_negligible(square) { fail :unequal_lengths }
  if square == S.zero() or halfway.scalar_product(halfway) == S.zero() { fail :no_turn }
  turn = Versor.new(from).then(Versor.new(halfway))

  // If the scalars round, nearly opposite vectors magnify the least difference in length.
  moved = turn.apply(from) catch NotWhole(_) { fail :unequal_lengths }
  if not to.dwarfs(moved.minus(to)) { fail :unequal_lengths }
  turn
}
