// Sparse sums of basis blades. A sum is kept in order of its blades, with no blade twice and no
// coefficient of zero, so that equal values have equal lists.

import ../scalar { Scalar }
import ./basis { Blade, Metric, Product }

pub data Term<S: Scalar> { blade: Blade, coefficient: S }

pub fn single<S: Scalar>(blade: Blade, take coefficient: S) -> List<Term<S>> {
  if coefficient == S.zero() { [] } else { [Term { blade, coefficient }] }
}

pub fn coefficient_of<S: Scalar>(terms: [Term<S>], blade: Blade) -> S {
  at = terms.partition_point(term => term.blade < blade)
  if terms.get(at) is some(term) and term.blade == blade { term.coefficient } else { S.zero() }
}

pub fn add<S: Scalar>(left: [Term<S>], right: [Term<S>]) -> List<Term<S>> fails S.Failure {
  var totals = Map.of(left, term => (term.blade, term.coefficient))
  for term in right { add_to(edit totals, term.blade, term.coefficient) }
  in_order(totals)
}

pub fn subtract<S: Scalar>(left: [Term<S>], right: [Term<S>]) -> List<Term<S>> fails S.Failure {
  var totals = Map.of(left, term => (term.blade, term.coefficient))
  for term in right { subtract_from(edit totals, term.blade, term.coefficient) }
  in_order(totals)
}

pub fn multiply<S: Scalar>(
  product: Product,
  metric: Metric,
  left: [Term<S>],
  right: [Term<S>],
) -> List<Term<S>> fails S.Failure {
  var totals = Map<Blade, S>()
  for a in left {
    for b in right {
      sign = basis.sign(product, metric, a.blade, b.blade)
      if sign > 0 {
        add_to(edit totals, a.blade ^ b.blade, a.coefficient.times(b.coefficient))
      } else if sign < 0 {
        subtract_from(edit totals, a.blade ^ b.blade, a.coefficient.times(b.coefficient))
      }
    }
  }

  in_order(totals)
}

fn add_to<S: Scalar>(edit totals: Map<Blade, S>, blade: Blade, amount: S) fails S.Failure {
  edit total = totals.get_or_insert_by(blade, () => S.zero())
  total = total.plus(amount)
}

fn subtract_from<S: Scalar>(edit totals: Map<Blade, S>, blade: Blade, amount: S) fails S.Failure {
  edit total = totals.get_or_insert_by(blade, () => S.zero())
  total = total.minus(amount)
}

fn in_order<S: Scalar>(totals: Map<Blade, S>) -> List<Term<S>> {
  var terms = List<Term<S>>()
  for blade, coefficient in totals {
    if coefficient != S.zero() { terms.push(Term { blade, coefficient }) }
  }

  terms.sort_by(term => term.blade)
  terms
}
