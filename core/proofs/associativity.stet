// Either way of bracketing three sums gives each blade the same table of contributions, with a row
// for each term of the first and a column for each term of the last.

part of terms

pub proof fn products_associate<S: Scalar>(
  product: Product,
  metric: Metric,
  a: [Term<S>],
  b: [Term<S>],
  c: [Term<S>],
  ab: [Term<S>],
  bc: [Term<S>],
  ab_c: [Term<S>],
  a_bc: [Term<S>],
) {
  require product is :geometric | :outer
  require is_product(product, metric, a, b, ab), is_product(product, metric, ab, c, ab_c)
  require is_product(product, metric, b, c, bc), is_product(product, metric, a, bc, a_bc)

  claim every blade: Blade { total_at(ab_c, blade) == total_at(a_bc, blade) } by {
    totals_associate(product, metric, a, b, c, ab, bc, blade)
  }
}

proof fn totals_associate<S: Scalar>(
  product: Product,
  metric: Metric,
  a: [Term<S>],
  b: [Term<S>],
  c: [Term<S>],
  ab: [Term<S>],
  bc: [Term<S>],
  blade: Blade,
) {
  require product is :geometric | :outer
  require is_product(product, metric, a, b, ab), is_product(product, metric, b, c, bc)

  claim product_at(product, metric, ab, c, blade) == product_at(product, metric, a, bc, blade)

  prove every x in a {
    row_at(product, metric, x, bc, blade) == c.sum(z => cell_at(product, metric, x, b, z, blade))
  } by {
    row_of_cells(product, metric, x, b, c, bc, blade)
  }

  prove every z in c {
    column_at(product, metric, ab, z, blade) == a.sum(x => cell_at(product, metric, x, b, z, blade))
  } by {
    column_of_cells(product, metric, a, b, z, ab, blade)
  }

  product_by_columns(product, metric, ab, c, blade)
  sum_by_rows_or_columns(
    a,
    c,
    (x, z) => cell_at(product, metric, x, b, z, blade),
    x => row_at(product, metric, x, bc, blade),
    z => column_at(product, metric, ab, z, blade),
  )
}

spec fn column_at<S: Scalar>(
  product: Product,
  metric: Metric,
  left: [Term<S>],
  b: Term<S>,
  blade: Blade,
) -> Int {
  left.sum(a => pair_at(product, metric, a, b, blade))
}

// What x times b times z adds to a blade.
spec fn cell_at<S: Scalar>(
  product: Product,
  metric: Metric,
  x: Term<S>,
  b: [Term<S>],
  z: Term<S>,
  blade: Blade,
) -> Int {
  opaque
  left_weight(product, metric, x, blade) * column_at(product, metric, b, z, x.blade ^ blade)
}

// A term reaches `blade` from just one blade of the other sum, and multiplies that by this weight.
pub spec fn left_weight<S: Scalar>(
  product: Product,
  metric: Metric,
  a: Term<S>,
  blade: Blade,
) -> Int {
  opaque
  basis.sign(product, metric, a.blade, a.blade ^ blade) * a.coefficient.as_int()
}

spec fn right_weight<S: Scalar>(product: Product, metric: Metric, b: Term<S>, blade: Blade) -> Int {
  opaque
  basis.sign(product, metric, blade ^ b.blade, b.blade) * b.coefficient.as_int()
}

pub proof fn row_is_weighted<S: Scalar>(
  product: Product,
  metric: Metric,
  a: Term<S>,
  right: [Term<S>],
  blade: Blade,
) {
  spec weight = left_weight(product, metric, a, blade)

  claim row_at(product, metric, a, right, blade) == weight * total_at(right, a.blade ^ blade)

  sum_scaled(
    right,
    weight,
    b => term_at(b, a.blade ^ blade),
    b => pair_at(product, metric, a, b, blade),
  )
}

proof fn column_is_weighted<S: Scalar>(
  product: Product,
  metric: Metric,
  left: [Term<S>],
  b: Term<S>,
  blade: Blade,
) {
  spec weight = right_weight(product, metric, b, blade)

  claim column_at(product, metric, left, b, blade) == weight * total_at(left, blade ^ b.blade)

  sum_scaled(
    left,
    weight,
    a => term_at(a, blade ^ b.blade),
    a => pair_at(product, metric, a, b, blade),
  )
}

proof fn product_by_columns<S: Scalar>(
  product: Product,
  metric: Metric,
  left: [Term<S>],
  right: [Term<S>],
  blade: Blade,
) {
  claim product_at(product, metric, left, right, blade)
    == right.sum(b => column_at(product, metric, left, b, blade))
}

proof fn row_of_cells<S: Scalar>(
  product: Product,
  metric: Metric,
  x: Term<S>,
  b: [Term<S>],
  c: [Term<S>],
  bc: [Term<S>],
  blade: Blade,
) {
  require is_product(product, metric, b, c, bc)

  claim row_at(product, metric, x, bc, blade)
    == c.sum(z => cell_at(product, metric, x, b, z, blade))

  row_is_weighted(product, metric, x, bc, blade)
  product_by_columns(product, metric, b, c, x.blade ^ blade)
  sum_scaled(
    c,
    left_weight(product, metric, x, blade),
    z => column_at(product, metric, b, z, x.blade ^ blade),
    z => cell_at(product, metric, x, b, z, blade),
  )
}

proof fn column_of_cells<S: Scalar>(
  product: Product,
  metric: Metric,
  a: [Term<S>],
  b: [Term<S>],
  z: Term<S>,
  ab: [Term<S>],
  blade: Blade,
) {
  require product is :geometric | :outer, is_product(product, metric, a, b, ab)

  claim column_at(product, metric, ab, z, blade)
    == a.sum(x => cell_at(product, metric, x, b, z, blade))

  weight = right_weight(product, metric, z, blade)
  prove every x in a {
    cell_at(product, metric, x, b, z, blade)
      == weight * row_at(product, metric, x, b, blade ^ z.blade)
  } by {
    cell_associates(product, metric, x, b, z, blade)
  }

  column_is_weighted(product, metric, ab, z, blade)
  sum_scaled(
    a,
    weight,
    x => row_at(product, metric, x, b, blade ^ z.blade),
    x => cell_at(product, metric, x, b, z, blade),
  )
}

proof fn cell_associates<S: Scalar>(
  product: Product,
  metric: Metric,
  x: Term<S>,
  b: [Term<S>],
  z: Term<S>,
  blade: Blade,
) {
  require product is :geometric | :outer

  claim cell_at(product, metric, x, b, z, blade)
    == right_weight(product, metric, z, blade) * row_at(product, metric, x, b, blade ^ z.blade)

  middle = (x.blade ^ blade) ^ z.blade
  prove x.blade ^ (blade ^ z.blade) == middle by bits
  prove x.blade ^ middle == blade ^ z.blade and middle ^ z.blade == x.blade ^ blade by bits
  basis.signs_associate(product, metric, x.blade, middle, z.blade)
  prove left_weight(product, metric, x, blade) * right_weight(product, metric, z, x.blade ^ blade)
    == right_weight(product, metric, z, blade) * left_weight(product, metric, x, blade ^ z.blade)
  row_is_weighted(product, metric, x, b, blade ^ z.blade)
  column_is_weighted(product, metric, b, z, x.blade ^ blade)
}

// Two canonical sums with the same totals have the same last term, and so on down.
pub proof fn totals_decide_terms<S: Scalar>(a: [Term<S>], b: [Term<S>]) {
  require is_canonical(a), is_canonical(b)
  require every blade: Blade { total_at(a, blade) == total_at(b, blade) }

  claim have_same_terms(a, b)

  if a.size > 0 {
    last_term_is_highest(a)
    prove total_at(b, a[a.size - 1].blade) != 0
  }

  if b.size > 0 {
    last_term_is_highest(b)
    prove total_at(a, b[b.size - 1].blade) != 0
  }

  if a.size > 0 and b.size > 0 { totals_decide_terms(a[..a.size - 1], b[..b.size - 1]) }
}

spec fn have_same_terms<S: Scalar>(a: [Term<S>], b: [Term<S>]) -> Bool {
  a.size == b.size and every i in 0..a.size {
    a[i].blade == b[i].blade and a[i].coefficient.as_int() == b[i].coefficient.as_int()
  }
}

proof fn last_term_is_highest<S: Scalar>(terms: [Term<S>]) {
  require is_canonical(terms), terms.size > 0

  spec last = terms[terms.size - 1]
  spec others = terms[..terms.size - 1]

  claim every blade: Blade {
    total_at(terms, blade) == total_at(others, blade) + term_at(last, blade)
  }

  claim every blade: Blade {
    if blade >= last.blade { total_at(others, blade) == 0 }
  }
}
