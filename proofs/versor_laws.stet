// A reflection or a rotation never changes a length, an angle or a grade. `Versor.new`, `then` and
// `inverse` claim that what they return is sound, and nothing else makes a Versor.

part of proved

// The scalar products of two values with each other and with themselves give their angle and their
// lengths.
pub fn scalar_product_before_and_after<S: Scalar>(
  versor: Versor<S>,
  a: Multivector<S>,
  b: Multivector<S>,
) -> (S, S) {
  claim if succeeds and S.is_integer and versor.is_sound() {
    result.0.as_int() == result.1.as_int()
  }

  (moved_a, moved_b) = (versor.apply(a), versor.apply(b))
  proof if S.is_integer and versor.is_sound() {
    a.stays_within()
    b.stays_within()
    dense.moves_keep_scalar_products(
      versor.exact(),
      a.exact(),
      b.exact(),
      moved_a.exact(),
      moved_b.exact(),
    )
  }

  (a.scalar_product(b), moved_a.scalar_product(moved_b))
}

// Moving the part of one grade gives the part of that grade in the moved value, and it's zero only
// if it was zero before.
pub fn part_moved_both_ways<S: Scalar>(
  versor: Versor<S>,
  target: Multivector<S>,
  grade: Int,
) -> (Multivector<S>, Multivector<S>) {
  claim if succeeds and S.is_integer and versor.is_sound() {
    is_same(result.0, result.1)
      and (result.0.exact() == dense.scalar(0)) == (target.exact().grade(grade) == dense.scalar(0))
  }

  (moved_part, moved) = (versor.apply(target.grade(grade)), versor.apply(target))
  proof if S.is_integer and versor.is_sound() {
    target.stays_within()
    dense.moves_keep_grades(
      versor.exact(),
      target.exact(),
      grade,
      moved.exact(),
      moved_part.exact(),
    )
  }

  (moved_part, moved.grade(grade))
}
