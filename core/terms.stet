// Sparse sums of basis blades. A sum is kept in order of its blades, with no blade twice and no
// coefficient of zero, so that equal values have equal lists.

part proofs/associativity, proofs/totals

import ../scalar { Scalar }
import ./basis { Blade, Metric, Product }
import ./dense { Dense }

pub data Term<S> { blade: Blade, coefficient: S }

pub fn single<S: Scalar>(blade: Blade, take coefficient: S) -> List<Term<S>> {
  claim is_tidy(result), every term in result { term.blade == blade }
  claim if S.is_integer {
    exact(result).matches(dense.term(coefficient.as_int(), blade))
  }

  if coefficient == S.zero() { [] } else { [Term { blade, coefficient }] }
}

pub fn without_zeros<S: Scalar>(take terms: List<Term<S>>) -> List<Term<S>> {
  claim if is_ordered(terms) { is_tidy(result) }
  claim stays_within(terms, terms, result)
  claim if S.is_integer {
    every blade: Blade { total_at(result, blade) == total_at(terms, blade) }
  }

  terms.retain(term => term.coefficient != S.zero())
  terms
}

pub fn coefficient_of<S: Scalar>(terms: [Term<S>], blade: Blade) -> S {
  claim if S.is_integer and is_ordered(terms) { result.as_int() == total_at(terms, blade) }

  at = terms.partition_point(term => term.blade < blade)
  if terms.get(at) is some(term) and term.blade == blade { term.coefficient } else { S.zero() }
}

pub fn add<S: Scalar>(left: [Term<S>], right: [Term<S>]) -> List<Term<S>> fails S.Failure {
  claim if succeeds { is_tidy(result) and stays_within(left, right, result) }
  claim if succeeds and S.is_integer and is_ordered(left) {
    every blade: Blade {
      total_at(result, blade) == total_at(left, blade) + total_at(right, blade)
    }
  }

  var totals = as_totals(left)
  for at, term in right {
    invariant keys_stay_within(left, right, totals)
    invariant if S.is_integer and is_ordered(left) {
      every blade: Blade {
        held_at(totals, blade) == total_at(left, blade) + total_at(right[..at], blade)
      }
    }

    add_to(edit totals, term.blade, term.coefficient)
  }

  in_order(totals)
}

pub fn subtract<S: Scalar>(left: [Term<S>], right: [Term<S>]) -> List<Term<S>> fails S.Failure {
  claim if succeeds { is_tidy(result) and stays_within(left, right, result) }
  claim if succeeds and S.is_integer and is_ordered(left) {
    every blade: Blade {
      total_at(result, blade) == total_at(left, blade) - total_at(right, blade)
    }
  }

  var totals = as_totals(left)
  for at, term in right {
    invariant keys_stay_within(left, right, totals)
    invariant if S.is_integer and is_ordered(left) {
      every blade: Blade {
        held_at(totals, blade) == total_at(left, blade) - total_at(right[..at], blade)
      }
    }

    subtract_from(edit totals, term.blade, term.coefficient)
  }

  in_order(totals)
}

pub fn multiply<S: Scalar>(
  product: Product,
  metric: Metric,
  left: [Term<S>],
  right: [Term<S>],
) -> List<Term<S>> fails S.Failure {
  claim if succeeds { is_tidy(result) and stays_within(left, right, result) }
  claim if succeeds and S.is_integer { is_product(product, metric, left, right, result) }

  var totals = Map<Blade, S>()
  for row, a in left {
    invariant keys_stay_within(left, right, totals)
    invariant if S.is_integer {
      every blade: Blade {
        held_at(totals, blade) == product_at(product, metric, left[..row], right, blade)
      }
    }

    for column, b in right {
      invariant keys_stay_within(left, right, totals)
      invariant if S.is_integer {
        every blade: Blade {
          held_at(totals, blade)
            == product_at(product, metric, left[..row], right, blade)
              + row_at(product, metric, a, right[..column], blade)
        }
      }

      spec before = totals
      sign = basis.sign(product, metric, a.blade, b.blade)
      if sign > 0 {
        add_to(edit totals, a.blade ^ b.blade, a.coefficient.times(b.coefficient))
      } else if sign < 0 {
        subtract_from(edit totals, a.blade ^ b.blade, a.coefficient.times(b.coefficient))
      }

      prove if S.is_integer {
        every blade: Blade {
          held_at(totals, blade) == held_at(before, blade) + pair_at(product, metric, a, b, blade)
        }
      }
    }
  }

  in_order(totals)
}

fn as_totals<S: Scalar>(terms: [Term<S>]) -> Map<Blade, S> {
  claim keys_stay_within(terms, terms, result)
  claim if is_ordered(terms) {
    every blade: Blade { held_at(result, blade) == total_at(terms, blade) }
  }

  Map.of(terms, term => (term.blade, term.coefficient))
}

fn add_to<S: Scalar>(edit totals: Map<Blade, S>, blade: Blade, amount: S) fails S.Failure {
  claim if succeeds and S.is_integer { has_gained(totals, old totals, blade, amount.as_int()) }

  edit total = totals.get_or_insert_by(blade, () => S.zero())
  total = total.plus(amount)
}

fn subtract_from<S: Scalar>(edit totals: Map<Blade, S>, blade: Blade, amount: S) fails S.Failure {
  claim if succeeds and S.is_integer { has_gained(totals, old totals, blade, -amount.as_int()) }

  edit total = totals.get_or_insert_by(blade, () => S.zero())
  total = total.minus(amount)
}

fn in_order<S: Scalar>(totals: Map<Blade, S>) -> List<Term<S>> {
  claim is_tidy(result), every term in result { totals.has(term.blade) }
  claim if S.is_integer {
    every blade: Blade { total_at(result, blade) == held_at(totals, blade) }
  }

  var terms = List<Term<S>>()
  for blade, coefficient in totals {
    invariant every term in terms { totals.has(term.blade) and not _rest.has(term.blade) }
    invariant every j in 0..terms.size {
      every i in 0..j { terms[i].blade != terms[j].blade }
    }

    invariant if S.is_integer {
      every term in terms { term.coefficient.as_int() != 0 }
    }

    invariant if S.is_integer {
      every at: Blade {
        total_at(terms, at) == if _rest.has(at) { 0 } else { held_at(totals, at) }
      }
    }

    if coefficient != S.zero() { terms.push(Term { blade, coefficient }) }
  }

  terms.sort_by(term => term.blade)
  terms
}

// The claims are written in terms of these definitions, whose arithmetic is exact.

pub spec fn is_product<S: Scalar>(
  product: Product,
  metric: Metric,
  left: [Term<S>],
  right: [Term<S>],
  answer: [Term<S>],
) -> Bool {
  is_canonical(answer) and every blade: Blade {
    total_at(answer, blade) == product_at(product, metric, left, right, blade)
  }
}

pub spec fn is_canonical<S: Scalar>(terms: [Term<S>]) -> Bool {
  has_no_zero(terms) and is_ordered(terms)
}

pub spec fn is_tidy<S: Scalar>(terms: [Term<S>]) -> Bool {
  is_ordered(terms) and (not S.is_integer or has_no_zero(terms))
}

spec fn has_no_zero<S: Scalar>(terms: [Term<S>]) -> Bool {
  every term in terms { term.coefficient.as_int() != 0 }
}

pub spec fn is_ordered<S>(terms: [Term<S>]) -> Bool {
  every j in 0..terms.size {
    every i in 0..j { terms[i].blade < terms[j].blade }
  }
}

pub spec fn is_within<S>(terms: [Term<S>], whole: Blade) -> Bool {
  every term in terms { basis.is_within(term.blade, whole) }
}

// The answer has no axis that both of the others lack.
spec fn stays_within<S: Scalar>(left: [Term<S>], right: [Term<S>], answer: [Term<S>]) -> Bool {
  every whole: Blade {
    if is_within(left, whole) and is_within(right, whole) { is_within(answer, whole) }
  }
}

spec fn keys_stay_within<S: Scalar>(
  left: [Term<S>],
  right: [Term<S>],
  totals: Map<Blade, S>,
) -> Bool {
  every whole: Blade {
    if is_within(left, whole) and is_within(right, whole) {
      every blade: Blade {
        if totals.has(blade) { basis.is_within(blade, whole) }
      }
    }
  }
}

pub spec fn exact<S: Scalar>(terms: [Term<S>]) -> Dense {
  opaque

  claim every blade: Blade { result.at(blade) == total_at(terms, blade) }

  dense.of(blade => total_at(terms, blade))
}

pub spec fn total_at<S: Scalar>(terms: [Term<S>], blade: Blade) -> Int {
  terms.sum(term => term_at(term, blade))
}

pub spec fn term_at<S: Scalar>(term: Term<S>, blade: Blade) -> Int {
  if term.blade == blade { term.coefficient.as_int() } else { 0 }
}

spec fn held_at<S: Scalar>(totals: Map<Blade, S>, blade: Blade) -> Int {
  if totals.get(blade) is some(total) { total.as_int() } else { 0 }
}

spec fn has_gained<S: Scalar>(
  after: Map<Blade, S>,
  before: Map<Blade, S>,
  at: Blade,
  amount: Int,
) -> Bool {
  every blade: Blade {
    held_at(after, blade) == held_at(before, blade) + if blade == at { amount } else { 0 }
  }
}

// What all the pairs of a left and a right term add to one blade.
spec fn product_at<S: Scalar>(
  product: Product,
  metric: Metric,
  left: [Term<S>],
  right: [Term<S>],
  blade: Blade,
) -> Int {
  left.sum(a => row_at(product, metric, a, right, blade))
}

pub spec fn row_at<S: Scalar>(
  product: Product,
  metric: Metric,
  a: Term<S>,
  right: [Term<S>],
  blade: Blade,
) -> Int {
  right.sum(b => pair_at(product, metric, a, b, blade))
}

spec fn pair_at<S: Scalar>(
  product: Product,
  metric: Metric,
  a: Term<S>,
  b: Term<S>,
  blade: Blade,
) -> Int {
  opaque
  if a.blade ^ b.blade != blade { return 0 }
  basis.sign(product, metric, a.blade, b.blade) * a.coefficient.as_int() * b.coefficient.as_int()
}
