// A reflection or a rotation never changes a length, an angle or a grade. Each call that makes a
// Versor of integers claims that it's sound.

part of proved

// The scalar products of two values with each other and with themselves give their angle and their
// lengths.
pub fn scalar_product_before_and_after<S: Scalar>(
  versor: Versor<S>,
  a: Multivector<S>,
  b: Multivector<S>,
) -> (S, S) {
  claim if succeeds and S.is_integer and versor.is_sound() {
    result.0.as_int() == result.1.as_int()
  }

  (moved_a, moved_b) = (versor.apply(a), versor.apply(b))
  proof if S.is_integer and versor.is_sound() {
    a.stays_within()
    b.stays_within()
    dense.moves_keep_scalar_products(
      versor.exact(),
      a.exact(),
      b.exact(),
      moved_a.exact(),
      moved_b.exact(),
    )
  }

  (a.scalar_product(b), moved_a.scalar_product(moved_b))
}

// Moving the part of one grade gives the part of that grade in the moved value, and it's zero only
// if it was zero before.
pub fn part_moved_both_ways<S: Scalar>(
  versor: Versor<S>,
  target: Multivector<S>,
  grade: Int,
) -> (Multivector<S>, Multivector<S>) {
  claim if succeeds and S.is_integer and versor.is_sound() {
    is_same(result.0, result.1)
      and (result.0.exact() == dense.scalar(0)) == (target.exact().grade(grade) == dense.scalar(0))
  }

  (moved_part, moved) = (versor.apply(target.grade(grade)), versor.apply(target))
  proof if S.is_integer and versor.is_sound() {
    target.stays_within()
    dense.moves_keep_grades(
      versor.exact(),
      target.exact(),
      grade,
      moved.exact(),
      moved_part.exact(),
    )
  }

  (moved_part, moved.grade(grade))
}

// A turn takes its first vector to a positive multiple of its second.
pub fn turned_toward<S: Scalar>(from: Multivector<S>, to: Multivector<S>) -> Multivector<S> {
  claim if succeeds and S.is_integer and S.has_big_ratio and not S.is_float {
    result.exact().points_along(to.exact())
  }

  turn = from.turn_to(to)
  moved = turn.apply(from)
  proof if S.is_integer and S.has_big_ratio and not S.is_float {
    dense.directions_divide(turn.exact().squared_norm(), moved.exact(), to.exact())
  }

  moved
}
