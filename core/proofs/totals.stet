// Reading a sum's coefficients from its terms.

part of terms

// With no blade twice, a blade's total is the coefficient of its one term.
pub proof fn totals_are_coefficients<S: Scalar>(terms: [Term<S>]) {
  require is_ordered(terms)

  claim every term in terms { total_at(terms, term.blade) == term.coefficient.as_int() }
  claim every blade: Blade {
    total_at(terms, blade) == 0 or any term in terms { term.blade == blade }
  }

  if terms.size > 0 {
    totals_are_coefficients(terms[..terms.size - 1])
    prove every blade: Blade {
      total_at(terms, blade)
        == total_at(terms[..terms.size - 1], blade) + term_at(terms[terms.size - 1], blade)
    }
  }
}
