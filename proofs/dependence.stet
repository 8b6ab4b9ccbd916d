// Why dependent vectors have an outer product of zero. Two vectors at the front of a product swap
// with a change of sign, so a repeated vector makes it zero. The first vector whose weight isn't
// zero is a combination of the later ones, so its product with them is a sum of such zeros.

part of proved

// A coefficient of the outer product of the vectors from `start` on.
spec fn wedge_at<S: Scalar>(vectors: [Multivector<S>], start: Int, blade: Blade) -> Int {
  decreases vectors.size - start

  if start < 0 or start >= vectors.size { return Int(blade == 0) }
  vectors[start].term_list()
    .sum(a => front_weight(a, blade) * wedge_at(vectors, start + 1, a.blade ^ blade))
}

// The same, with `front` before them.
spec fn prefixed_at<S: Scalar>(
  front: [Term<S>],
  vectors: [Multivector<S>],
  start: Int,
  blade: Blade,
) -> Int {
  front.sum(a => front_weight(a, blade) * wedge_at(vectors, start, a.blade ^ blade))
}

spec fn front_weight<S: Scalar>(a: Term<S>, blade: Blade) -> Int {
  opaque
  front_sign(a.blade, blade) * a.coefficient.as_int()
}

spec fn front_sign(front: Blade, blade: Blade) -> Int {
  opaque
  basis.outer_sign(front, front ^ blade)
}

spec fn is_wedge<S: Scalar>(
  product: Multivector<S>,
  vectors: [Multivector<S>],
  start: Int,
) -> Bool {
  terms.is_canonical(product.term_list()) and every blade: Blade {
    total_at(product.term_list(), blade) == wedge_at(vectors, start, blade)
  }
}

proof fn wedge_grows<S: Scalar>(
  vectors: [Multivector<S>],
  start: Int,
  before: Multivector<S>,
  after: Multivector<S>,
  blade: Blade,
) {
  require 0 <= start < vectors.size, is_wedge(before, vectors, start + 1)
  require terms.is_product(
    :outer,
    vectors[start].metric(),
    vectors[start].term_list(),
    before.term_list(),
    after.term_list(),
  )

  claim total_at(after.term_list(), blade) == wedge_at(vectors, start, blade)

  metric = vectors[start].metric()
  prove every a in vectors[start].term_list() {
    terms.row_at(:outer, metric, a, before.term_list(), blade)
      == front_weight(a, blade) * wedge_at(vectors, start + 1, a.blade ^ blade)
  } by {
    basis.outer_signs_ignore_squares(metric, a.blade, a.blade ^ blade)
    terms.row_is_weighted(:outer, metric, a, before.term_list(), blade)
  }
}

// What the terms a and b, in that order, add to a blade when they go before the vectors.
spec fn front_pair_at<S: Scalar>(
  a: Term<S>,
  b: Term<S>,
  vectors: [Multivector<S>],
  start: Int,
  blade: Blade,
) -> Int {
  opaque
  front_weight(a, blade)
    * (front_weight(b, a.blade ^ blade) * wedge_at(vectors, start, b.blade ^ (a.blade ^ blade)))
}

proof fn front_terms_swap<S: Scalar>(
  a: Term<S>,
  b: Term<S>,
  vectors: [Multivector<S>],
  start: Int,
  blade: Blade,
) {
  require basis.is_axis(a.blade), basis.is_axis(b.blade)

  claim front_pair_at(a, b, vectors, start, blade) == -front_pair_at(b, a, vectors, start, blade)

  basis.front_axes_swap(a.blade, b.blade, blade)
  prove front_sign(a.blade, blade) * front_sign(b.blade, a.blade ^ blade)
    == -(front_sign(b.blade, blade) * front_sign(a.blade, b.blade ^ blade))
  prove front_weight(a, blade) * front_weight(b, a.blade ^ blade)
    == -(front_weight(b, blade) * front_weight(a, b.blade ^ blade))
}

spec fn front_row_at<S: Scalar>(
  a: Term<S>,
  v: [Term<S>],
  vectors: [Multivector<S>],
  start: Int,
  blade: Blade,
) -> Int {
  front_weight(a, blade) * prefixed_at(v, vectors, start, a.blade ^ blade)
}

proof fn front_row_is_pairs<S: Scalar>(
  a: Term<S>,
  v: [Term<S>],
  vectors: [Multivector<S>],
  start: Int,
  blade: Blade,
) {
  claim front_row_at(a, v, vectors, start, blade)
    == v.sum(b => front_pair_at(a, b, vectors, start, blade))

  rest = a.blade ^ blade
  sum_scaled(
    v,
    front_weight(a, blade),
    b => front_weight(b, rest) * wedge_at(vectors, start, b.blade ^ rest),
    b => front_pair_at(a, b, vectors, start, blade),
  )
}

proof fn front_vectors_swap<S: Scalar>(
  u: [Term<S>],
  v: [Term<S>],
  vectors: [Multivector<S>],
  start: Int,
  blade: Blade,
) {
  require is_vector(u), is_vector(v)

  claim u.sum(a => front_row_at(a, v, vectors, start, blade))
    == -v.sum(b => front_row_at(b, u, vectors, start, blade))

  prove every b in v {
    -front_row_at(b, u, vectors, start, blade)
      == u.sum(a => front_pair_at(a, b, vectors, start, blade))
  } by {
    front_row_is_pairs(b, u, vectors, start, blade)
    prove every a in u {
      front_pair_at(a, b, vectors, start, blade) == -front_pair_at(b, a, vectors, start, blade)
    } by {
      front_terms_swap(a, b, vectors, start, blade)
    }
  }

  sum_by_rows_or_columns(
    u,
    v,
    (a, b) => front_pair_at(a, b, vectors, start, blade),
    a => front_row_at(a, v, vectors, start, blade),
    b => -front_row_at(b, u, vectors, start, blade),
  )
}

proof fn repeated_vector_gives_zero<S: Scalar>(
  vectors: [Multivector<S>],
  start: Int,
  repeated: Int,
  blade: Blade,
) {
  require are_vectors(vectors), 0 <= start <= repeated < vectors.size
  decreases repeated - start

  claim prefixed_at(vectors[repeated].term_list(), vectors, start, blade) == 0

  (u, v) = (vectors[repeated].term_list(), vectors[start].term_list())
  prove every rest: Blade {
    wedge_at(vectors, start, rest) == prefixed_at(v, vectors, start + 1, rest)
  }

  prove prefixed_at(u, vectors, start, blade)
    == u.sum(a => front_row_at(a, v, vectors, start + 1, blade))
  front_vectors_swap(u, v, vectors, start + 1, blade)
  if start < repeated {
    prove every b in v { front_row_at(b, u, vectors, start + 1, blade) == 0 } by {
      repeated_vector_gives_zero(vectors, start + 1, repeated, b.blade ^ blade)
    }
  }
}

// What the basis blade with this number adds to `blade` when it goes before the vectors.
spec fn unit_at<S: Scalar>(
  number: Int,
  vectors: [Multivector<S>],
  start: Int,
  blade: Blade,
) -> Int {
  opaque
  front = u64.of(number) else return 0
  front_sign(front, blade) * wedge_at(vectors, start, front ^ blade)
}

// A product depends only on the front vector's coordinates, and not on how its terms are listed.
proof fn prefixed_by_coordinates<S: Scalar>(
  v: [Term<S>],
  vectors: [Multivector<S>],
  start: Int,
  blade: Blade,
) {
  claim prefixed_at(v, vectors, start, blade)
    == blade_numbers().sum(n => unit_at(n, vectors, start, blade) * coordinate(v, n))

  prove every a in v {
    front_weight(a, blade) * wedge_at(vectors, start, a.blade ^ blade)
      == blade_numbers().sum(n => unit_at(n, vectors, start, blade) * numbered_at(a, n))
  } by {
    one_number_counts(a, 1 << 64, vectors, start, blade)
  }

  sum_by_rows_or_columns(
    v,
    blade_numbers(),
    (a, n) => unit_at(n, vectors, start, blade) * numbered_at(a, n),
    a => front_weight(a, blade) * wedge_at(vectors, start, a.blade ^ blade),
    n => unit_at(n, vectors, start, blade) * coordinate(v, n),
  )
}

proof fn one_number_counts<S: Scalar>(
  a: Term<S>,
  end: Int,
  vectors: [Multivector<S>],
  start: Int,
  blade: Blade,
) {
  require end >= 0

  claim range_list(0, end).sum(n => unit_at(n, vectors, start, blade) * numbered_at(a, n))
    == if a.blade < end {
      front_weight(a, blade) * wedge_at(vectors, start, a.blade ^ blade)
    } else {
      0
    }

  if end > 0 { one_number_counts(a, end - 1, vectors, start, blade) }
}

spec fn weighted_at<S: Scalar>(
  vectors: [Multivector<S>],
  weights: [Int],
  j: Int,
  start: Int,
  blade: Blade,
) -> Int {
  if 0 <= j < min(vectors.size, weights.size) {
    weights[j] * prefixed_at(vectors[j].term_list(), vectors, start, blade)
  } else {
    0
  }
}

proof fn weighted_products_cancel<S: Scalar>(
  vectors: [Multivector<S>],
  weights: [Int],
  start: Int,
  blade: Blade,
) {
  require sum_to_zero(vectors, weights)

  claim range_list(0, vectors.size).sum(j => weighted_at(vectors, weights, j, start, blade)) == 0

  rows = range_list(0, vectors.size)
  prove every j in rows {
    weighted_at(vectors, weights, j, start, blade) == blade_numbers()
      .sum(n => unit_at(n, vectors, start, blade) * weighted_coordinate(vectors, weights, j, n))
  } by {
    prefixed_by_coordinates(vectors[j].term_list(), vectors, start, blade)
    sum_scaled(
      blade_numbers(),
      weights[j],
      n => unit_at(n, vectors, start, blade) * coordinate(vectors[j].term_list(), n),
      n => unit_at(n, vectors, start, blade) * weighted_coordinate(vectors, weights, j, n),
    )
  }

  sum_by_rows_or_columns(
    rows,
    blade_numbers(),
    (j, n) => unit_at(n, vectors, start, blade) * weighted_coordinate(vectors, weights, j, n),
    j => weighted_at(vectors, weights, j, start, blade),
    _ => 0,
  )
}

proof fn dependence_gives_zero<S: Scalar>(
  vectors: [Multivector<S>],
  weights: [Int],
  start: Int,
  blade: Blade,
) {
  require are_dependent(vectors, weights), 0 <= start <= vectors.size
  require every j in 0..start { weights[j] == 0 }
  decreases vectors.size - start

  claim wedge_at(vectors, start, blade) == 0

  prove start < vectors.size

  if weights[start] == 0 {
    prove every rest: Blade { wedge_at(vectors, start + 1, rest) == 0 } by {
      dependence_gives_zero(vectors, weights, start + 1, rest)
    }

    return
  }

  prove every j in start + 1..vectors.size {
    weighted_at(vectors, weights, j, start + 1, blade) == 0
  } by {
    repeated_vector_gives_zero(vectors, start + 1, j, blade)
  }

  weighted_products_cancel(vectors, weights, start + 1, blade)
  sum_differs_at(
    range_list(0, vectors.size),
    start,
    j => weighted_at(vectors, weights, j, start + 1, blade),
    _ => 0,
  )
  prove weighted_at(vectors, weights, start, start + 1, blade) == 0
}
