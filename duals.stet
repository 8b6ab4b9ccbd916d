// Duals, and the intersections that they give.

part of multivector

// Replaces each product of axes by the product of the others, with the sign that makes
// `b.outer(b.dual())` the pseudoscalar. It ignores the axes' squares, so it works in any signature.
pub fn Multivector.dual(self) -> Multivector<S> fails S.Failure {
  @complement((blade, others) => basis.outer_sign(blade, others))
}

// Undoes `dual`.
pub fn Multivector.undual(self) -> Multivector<S> fails S.Failure {
  @complement((blade, others) => basis.outer_sign(others, blade))
}

// The Hodge dual, which takes a blade to the one at right angles to it. It's the same as `dual` if
// every axis squares to one, and it drops any term with an axis that squares to zero.
pub fn Multivector.metric_dual(self) -> Multivector<S> fails S.Failure {
  @reversed().times(@algebra.pseudoscalar())
}

// The regressive product, which is the dual of the outer one. For two blades that span the whole
// space together, it's their intersection, and for any other two it's zero. In an algebra whose
// vectors stand for planes, it joins, and `outer` intersects.
pub fn Multivector.regressive(self, other: Multivector<S>) -> Multivector<S> fails S.Failure {
  @dual().outer(other.dual()).undual()
}

fn Multivector.complement(self, sign: fn(Blade, Blade) -> Int) -> Multivector<S> fails S.Failure {
  whole = @algebra.whole()
  var found = List<Term<S>>()

  // Taking complements reverses the order of the blades.
  for at, term in reverse @terms {
    invariant found.size == @terms.size - at
    invariant every i in 0..found.size {
      found[i].blade == whole - @terms[@terms.size - 1 - i].blade
    }

    invariant terms.is_within(found, whole)

    blade = term.blade ^ whole
    proof basis.axes_come_off(term.blade, whole)
    found.push(Term {
      blade,
      coefficient: term.coefficient.negated_if(sign(term.blade, blade) < 0),
    })
  }

  @algebra.of(found)
}
