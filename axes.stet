// Selecting a value's terms by their axes.

part of multivector

// Up to this many axes, a versor has at most `few_terms` terms, so any work on it is quick, even
// the search for a logarithm. Beyond them, each speck on a new axis could double the work, and sums
// grow long. So exponentials drop specks, chains are kept flat, and sums may get extra digits.
const few_axes = 6

fn Multivector.used_axes(self) -> Blade {
  var used: Blade = 0
  for term in @terms { used |= term.blade }
  used
}

fn Multivector.uses_many_axes(self) -> Bool { basis.grade(@used_axes()) > few_axes }

fn Multivector.null_axes_of(self, term: Term<S>) -> Int {
  claim 0 <= result <= basis.grade(@algebra.metric.null)

  basis.grade(term.blade & @algebra.metric.null)
}

// The terms in which at most `count` of the axes square to zero.
fn Multivector.up_to_null_axes(self, count: Int) -> Multivector<S> {
  claim if count >= basis.grade(@algebra.metric.null) { identical(result.terms, @terms) }

  @algebra.of(@terms.filter(term => @null_axes_of(term) <= count))
}

// The terms with no null axis. They turn and boost, while the others translate.
fn Multivector.body(self) -> Multivector<S> { @up_to_null_axes(0) }

// The terms that have this axis.
fn Multivector.along(self, axis: Blade) -> Multivector<S> {
  @filter(term => term.blade & axis != 0)
}

// Takes `axes` off the end of the terms that have them all, and drops the other terms. What that
// leaves of a blade is a smaller blade that lies in it.
fn Multivector.strip(self, axes: Blade) -> Multivector<S> fails S.Failure {
  var found = List<Term<S>>()
  for at, term in @terms {
    // Taking the same axes off each term keeps them in order, so they need no sorting.
    invariant terms.is_ordered(found), terms.is_within(found, @algebra.whole())
    invariant every earlier in found {
      every i in at..@terms.size { earlier.blade + Int(axes) < @terms[i].blade }
    }

    if term.blade & axes != axes { continue }
    blade = term.blade ^ axes
    proof basis.axes_come_off(axes, term.blade)
    prove basis.is_within(blade, @algebra.whole())
    found.push(Term {
      blade,
      coefficient: term.coefficient.negated_if(basis.outer_sign(blade, axes) < 0),
    })
  }

  @algebra.of(found)
}
