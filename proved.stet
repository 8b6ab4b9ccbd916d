// The laws that are proved of the public calls. Users can't import this file.
//
// Each function makes the calls, and returns whether its law held. With Ints, it may fail with an
// Overflow instead.

import big { Integer }
import ./core/terms
import ./multivector { Multivector }
import ./scalar { Scalar }

pub fn ints_associate(a: Multivector<Int>, b: Multivector<Int>, c: Multivector<Int>) -> Bool {
  claim if succeeds { result }

  (geometric, outer) = (geometric_both_ways(a, b, c), outer_both_ways(a, b, c))
  geometric.0 == geometric.1 and outer.0 == outer.1
}

pub fn big_integers_associate(
  a: Multivector<Integer>,
  b: Multivector<Integer>,
  c: Multivector<Integer>,
) -> Bool {
  claim result

  (geometric, outer) = (geometric_both_ways(a, b, c), outer_both_ways(a, b, c))
  prove every m: Integer {
    every n: Integer { (m == n) == (m.value() == n.value()) }
  } by {
    m.equals_by_value(n)
  }

  geometric.0 == geometric.1 and outer.0 == outer.1
}

fn geometric_both_ways<S: Scalar>(
  a: Multivector<S>,
  b: Multivector<S>,
  c: Multivector<S>,
) -> (Multivector<S>, Multivector<S>) {
  claim if succeeds and S.is_integer { are_alike(result.0, result.1) }

  (ab, bc) = (a.times(b), b.times(c))
  (ab_c, a_bc) = (ab.times(c), a.times(bc))
  proof if S.is_integer {
    terms.products_associate(
      :geometric,
      a.metric(),
      a.sum(),
      b.sum(),
      c.sum(),
      ab.sum(),
      bc.sum(),
      ab_c.sum(),
      a_bc.sum(),
    )
  }

  (ab_c, a_bc)
}

fn outer_both_ways<S: Scalar>(
  a: Multivector<S>,
  b: Multivector<S>,
  c: Multivector<S>,
) -> (Multivector<S>, Multivector<S>) {
  claim if succeeds and S.is_integer { are_alike(result.0, result.1) }

  (ab, bc) = (a.outer(b), b.outer(c))
  (ab_c, a_bc) = (ab.outer(c), a.outer(bc))
  proof if S.is_integer {
    terms.products_associate(
      :outer,
      a.metric(),
      a.sum(),
      b.sum(),
      c.sum(),
      ab.sum(),
      bc.sum(),
      ab_c.sum(),
      a_bc.sum(),
    )
  }

  (ab_c, a_bc)
}

spec fn are_alike<S: Scalar>(a: Multivector<S>, b: Multivector<S>) -> Bool {
  a.algebra == b.algebra and terms.have_same_terms(a.sum(), b.sum())
}
