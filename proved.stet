// The laws that are proved of the public calls. Users can't import this file.
//
// Each law is a claim on a function that makes the calls. With Ints, it may fail with an Overflow.

part proofs/dependence, proofs/versor_laws

import big { Integer }
import ./core/basis { Blade }
import ./core/dense
import ./core/terms { Term, total_at }
import ./fraction { Fraction }
import ./multivector { Algebra, Multivector, Square, Versor }
import ./scalar { Scalar }

// Most claims begin `if S.is_integer` or `if S.is_exact`, and would say nothing without these.
pub proof fn the_exact_scalars_say_so() {
  claim Int.is_integer, Integer.is_integer
  claim Int.is_exact, Integer.is_exact, Fraction.is_exact
  claim not Int.is_float, not Integer.is_float
  claim Int.has_big_ratio, Integer.has_big_ratio
}

// The laws below say that two integer values are the same by `is_same`. These show that it's `==`.
pub proof fn same_ints_are_equal(a: Multivector<Int>, b: Multivector<Int>) {
  require is_same(a, b)

  claim a == b

  terms.totals_decide_terms(a.term_list(), b.term_list())
}

pub proof fn same_big_integers_are_equal(a: Multivector<Integer>, b: Multivector<Integer>) {
  require is_same(a, b)

  claim a == b

  terms.totals_decide_terms(a.term_list(), b.term_list())
  prove every m: Integer {
    every n: Integer { (m == n) == (m.value() == n.value()) }
  } by {
    m.equals_by_value(n)
  }
}

spec fn is_same<S: Scalar>(a: Multivector<S>, b: Multivector<S>) -> Bool {
  a.is_exactly(b.algebra, b.exact()) and b.is_in(a.algebra)
}

// An axis that's asked for by its name squares to what was declared for that name.
pub fn square_of_axis<S: Scalar>(axes: [(Str, Square)], index: Int) -> Multivector<S> {
  require 0 <= index < axes.size

  spec square = match axes[index].1 {
    :one => 1
    :minus_one => -1
    :zero => 0
  }

  claim if succeeds and S.is_integer { result.is_exactly(result.algebra, dense.scalar(square)) }

  axis = Algebra<S>.new(axes).axis(axes[index].0)
  proof {
    basis.axes_square_as_declared(axis.metric(), index)
    dense.terms_multiply(axis.metric(), basis.axis(index), basis.axis(index))
    prove basis.axis(index) ^ basis.axis(index) == 0
  }

  axis.times(axis)
}

// Swapping two axes with different names changes the sign of their product, which isn't zero.
pub fn swapped_axes<S: Scalar>(
  algebra: Algebra<S>,
  first: Str,
  second: Str,
) -> (Multivector<S>, Multivector<S>) {
  require first != second

  claim if succeeds and S.is_integer { is_same(result.0, result.1) and not result.0.is_zero() }

  (a, b) = (algebra.axis(first), algebra.axis(second))
  proof if algebra.axes().find_where(axis => axis.name == first) is some(i)
      and algebra.axes().find_where(axis => axis.name == second) is some(j) {
    dense.axes_swap(a.metric(), i, j)
  }

  (ab, ba) = (a.times(b), b.times(a))
  (ab, ba.negated())
}

// `inverse` claims that the value times its inverse is one. With integers, it never tests the other
// side, where a step might not fit in an Int.
pub fn inverse_comes_first<S: Scalar>(value: Multivector<S>) -> Multivector<S>? {
  claim if succeeds and S.is_exact and result is some(product) {
    if S.is_integer {
      is_same(product, value.algebra.one())
    } else {
      product == value.algebra.one()
    }
  }

  (try value.inverse()).times(value)
}

pub fn ints_associate(a: Multivector<Int>, b: Multivector<Int>, c: Multivector<Int>) -> Bool {
  claim if succeeds { result }

  (geometric, outer) = (geometric_both_ways(a, b, c), outer_both_ways(a, b, c))
  proof {
    same_ints_are_equal(geometric.0, geometric.1)
    same_ints_are_equal(outer.0, outer.1)
  }

  geometric.0 == geometric.1 and outer.0 == outer.1
}

pub fn big_integers_associate(
  a: Multivector<Integer>,
  b: Multivector<Integer>,
  c: Multivector<Integer>,
) -> Bool {
  claim result

  (geometric, outer) = (geometric_both_ways(a, b, c), outer_both_ways(a, b, c))
  proof {
    same_big_integers_are_equal(geometric.0, geometric.1)
    same_big_integers_are_equal(outer.0, outer.1)
  }

  geometric.0 == geometric.1 and outer.0 == outer.1
}

fn geometric_both_ways<S: Scalar>(
  a: Multivector<S>,
  b: Multivector<S>,
  c: Multivector<S>,
) -> (Multivector<S>, Multivector<S>) {
  claim if succeeds and S.is_integer { is_same(result.0, result.1) }

  (ab, bc) = (a.times(b), b.times(c))
  (ab_c, a_bc) = (ab.times(c), a.times(bc))
  proof if S.is_integer {
    terms.products_associate(
      :geometric,
      a.metric(),
      a.term_list(),
      b.term_list(),
      c.term_list(),
      ab.term_list(),
      bc.term_list(),
      ab_c.term_list(),
      a_bc.term_list(),
    )
  }

  (ab_c, a_bc)
}

fn outer_both_ways<S: Scalar>(
  a: Multivector<S>,
  b: Multivector<S>,
  c: Multivector<S>,
) -> (Multivector<S>, Multivector<S>) {
  claim if succeeds and S.is_integer { is_same(result.0, result.1) }

  (ab, bc) = (a.outer(b), b.outer(c))
  (ab_c, a_bc) = (ab.outer(c), a.outer(bc))
  proof if S.is_integer {
    terms.products_associate(
      :outer,
      a.metric(),
      a.term_list(),
      b.term_list(),
      c.term_list(),
      ab.term_list(),
      bc.term_list(),
      ab_c.term_list(),
      a_bc.term_list(),
    )
  }

  (ab_c, a_bc)
}

// The weights are only there to show that the vectors are dependent.
pub fn dependent_ints_give_zero(
  algebra: Algebra<Int>,
  vectors: [Multivector<Int>],
  weights: [Integer],
) -> Multivector<Int> {
  claim if succeeds and are_dependent(vectors, values_of(weights)) { result.is_zero() }

  outer_product(algebra, vectors, weights)
}

pub fn dependent_big_integers_give_zero(
  algebra: Algebra<Integer>,
  vectors: [Multivector<Integer>],
  weights: [Integer],
) -> Multivector<Integer> {
  claim if are_dependent(vectors, values_of(weights)) { result.is_zero() }

  outer_product(algebra, vectors, weights)
}

// This shows that `are_dependent` isn't so strict that nothing meets it.
pub proof fn equal_vectors_are_dependent(vectors: [Multivector<Int>]) {
  require vectors.size == 2, are_vectors(vectors), identical(vectors[0], vectors[1])

  claim are_dependent(vectors, [1, -1])
}

fn outer_product<S: Scalar>(
  algebra: Algebra<S>,
  vectors: [Multivector<S>],
  weights: [Integer],
) -> Multivector<S> {
  spec exact_weights = values_of(weights)

  claim if succeeds and S.is_integer and are_dependent(vectors, exact_weights) { result.is_zero() }

  var product = algebra.one()
  for start, vector in reverse vectors {
    invariant if S.is_integer { is_wedge(product, vectors, start) }

    spec before = product
    product = vector.outer(product)
    proof if S.is_integer {
      prove every blade: Blade {
        total_at(product.term_list(), blade) == wedge_at(vectors, start, blade)
      } by {
        wedge_grows(vectors, start, before, product, blade)
      }
    }
  }

  proof if S.is_integer and are_dependent(vectors, exact_weights) {
    prove every blade: Blade { wedge_at(vectors, 0, blade) == 0 } by {
      dependence_gives_zero(vectors, exact_weights, 0, blade)
    }

    terms.totals_decide_terms(product.term_list(), [])
  }

  product
}

spec fn values_of(numbers: [Integer]) -> [Int] { numbers.map(number => number.value()) }

spec fn are_dependent<S: Scalar>(vectors: [Multivector<S>], weights: [Int]) -> Bool {
  are_vectors(vectors) and sum_to_zero(vectors, weights) and any weight in weights { weight != 0 }
}

spec fn are_vectors<S: Scalar>(values: [Multivector<S>]) -> Bool {
  every value in values { is_vector(value.term_list()) }
}

spec fn is_vector<S: Scalar>(sum: [Term<S>]) -> Bool {
  every term in sum { basis.is_axis(term.blade) }
}

spec fn sum_to_zero<S: Scalar>(vectors: [Multivector<S>], weights: [Int]) -> Bool {
  weights.size == vectors.size and every number in blade_numbers() {
    range_list(0, vectors.size).sum(j => weighted_coordinate(vectors, weights, j, number)) == 0
  }
}

spec fn weighted_coordinate<S: Scalar>(
  vectors: [Multivector<S>],
  weights: [Int],
  j: Int,
  number: Int,
) -> Int {
  if 0 <= j < min(vectors.size, weights.size) {
    weights[j] * coordinate(vectors[j].term_list(), number)
  } else {
    0
  }
}

spec fn coordinate<S: Scalar>(v: [Term<S>], number: Int) -> Int {
  v.sum(a => numbered_at(a, number))
}

spec fn numbered_at<S: Scalar>(a: Term<S>, number: Int) -> Int {
  if a.blade == number { a.coefficient.as_int() } else { 0 }
}

spec fn blade_numbers() -> [Int] { range_list(0, 1 << 64) }
