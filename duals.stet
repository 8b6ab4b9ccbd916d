// Duals, and the intersections that they give.

part of multivector

// Replaces each product of axes by the product of the others, with the sign that makes
// `b.outer(b.dual())` the pseudoscalar. It ignores the axes' squares, so it works in any signature.
pub fn Multivector.dual(self) -> Multivector<S> fails S.Failure {
  claim if succeeds and S.is_integer { result.exact().matches(@exact().dual(@algebra.whole())) }

  proof @terms_have_complements()
  @complement((blade, others) => basis.outer_sign(blade, others))
}

// Undoes `dual`.
pub fn Multivector.undual(self) -> Multivector<S> fails S.Failure {
  claim if succeeds and S.is_integer { result.exact().matches(@exact().undual(@algebra.whole())) }

  proof @terms_have_complements()
  @complement((blade, others) => basis.outer_sign(others, blade))
}

// The Hodge dual, which takes a blade to the one at right angles to it. It's the same as `dual` if
// every axis squares to one, and it drops any term with an axis that squares to zero.
pub fn Multivector.metric_dual(self) -> Multivector<S> fails S.Failure {
  claim if succeeds and S.is_integer {
    result.is_exactly(
      @algebra,
      @exact().reversed().times(@metric(), dense.term(1, @algebra.whole())),
    )
  }

  @reversed().times(@algebra.pseudoscalar())
}

// The regressive product, which is the dual of the outer one. For two blades that span the whole
// space together, it's their intersection, and for any other two it's zero. In an algebra whose
// vectors stand for planes, it joins, and `outer` intersects.
pub fn Multivector.regressive(self, other: Multivector<S>) -> Multivector<S> fails S.Failure {
  spec whole = @algebra.whole()

  claim if succeeds and S.is_integer {
    result.exact()
      == @exact().dual(whole).multiplied(:outer, @metric(), other.exact().dual(whole)).undual(whole)
  }

  @dual().outer(other.dual()).undual()
}

fn Multivector.complement(self, sign: fn(Blade, Blade) -> Int) -> Multivector<S> fails S.Failure {
  claim if succeeds { identical(result.algebra, @algebra) }
  claim if succeeds and S.is_integer {
    every blade: Blade {
      result.exact().at(blade)
        == (if sign(blade ^ @algebra.whole(), blade) < 0 { -1 } else { 1 })
          * @exact().at(blade ^ @algebra.whole())
    }
  }

  whole = @algebra.whole()
  var found = List<Term<S>>()

  // Taking complements reverses the order of the blades.
  for at, term in reverse @terms {
    // A program with its own scalars proves this order again, so it's spelled out.
    invariant found.size == @terms.size - at
    invariant every i in 0..found.size {
      found[i].blade == whole - @terms[@terms.size - 1 - i].blade
    }

    invariant if S.is_integer {
      every blade: Blade {
        terms.total_at(found, blade)
          == (if sign(blade ^ whole, blade) < 0 { -1 } else { 1 })
            * terms.total_at(@terms[at..], blade ^ whole)
      }
    }

    blade = term.blade ^ whole
    proof basis.axes_come_off(term.blade, whole)
    found.push(Term {
      blade,
      coefficient: term.coefficient.negated_if(sign(term.blade, blade) < 0),
    })
  }

  @algebra.of(found)
}

proof fn Multivector.terms_have_complements(self) {
  spec whole = @algebra.whole()

  claim every blade: Blade {
    if @exact().at(blade ^ whole) != 0 {
      basis.outer_sign(blade ^ whole, blade).abs() == 1
        and basis.outer_sign(blade, blade ^ whole).abs() == 1
    }
  } by {
    terms.exact_is_within(@terms, whole)
  }
}
