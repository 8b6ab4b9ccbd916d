// Reading a sum's coefficients from its terms.

part of terms

// With no blade twice, a blade's total is the coefficient of its one term.
pub proof fn totals_are_coefficients<S: Scalar>(terms: [Term<S>]) {
  require is_ordered(terms)

  claim every term in terms { total_at(terms, term.blade) == term.coefficient.as_int() }
  claim every blade: Blade {
    total_at(terms, blade) == 0 or any term in terms { term.blade == blade }
  }

  if terms.size > 0 { totals_are_coefficients(terms[..terms.size - 1]) }
}

// The sum over pairs of terms is the product of the values that the terms stand for.
pub proof fn product_is_exact<S: Scalar>(
  product: Product,
  metric: Metric,
  left: [Term<S>],
  right: [Term<S>],
  answer: [Term<S>],
) {
  require is_product(product, metric, left, right, answer)

  claim exact(answer).matches(exact(left).multiplied(product, metric, exact(right)))

  prove every blade: Blade {
    product_at(product, metric, left, right, blade)
      == exact(left).product_at(product, metric, exact(right), blade)
  } by {
    prove every a in left {
      row_at(product, metric, a, right, blade)
        == a.coefficient.as_int() * exact(right).weight(product, metric, a.blade, blade)
    } by {
      row_is_weighted(product, metric, a, right, blade)
    }

    sum_by_blades(left, at => exact(right).weight(product, metric, at, blade))
  }
}

proof fn sum_by_blades<S: Scalar>(terms: [Term<S>], weight: fn(Blade) -> Int) {
  claim terms.sum(term => term.coefficient.as_int() * weight(term.blade))
    == dense.blades().sum(blade => exact(terms).at(blade) * weight(blade))

  prove every term in terms {
    term.coefficient.as_int() * weight(term.blade)
      == dense.blades().sum(blade => term_at(term, blade) * weight(blade))
  } by {
    dense.only_one_blade_counts(term.blade, blade => term_at(term, blade) * weight(blade))
  }

  sum_by_rows_or_columns(
    terms,
    dense.blades(),
    (term, blade) => term_at(term, blade) * weight(blade),
    term => term.coefficient.as_int() * weight(term.blade),
    blade => exact(terms).at(blade) * weight(blade),
  )
}

pub proof fn exact_is_within<S: Scalar>(terms: [Term<S>], whole: Blade) {
  require is_ordered(terms), is_within(terms, whole)

  claim exact(terms).is_within(whole)
}
