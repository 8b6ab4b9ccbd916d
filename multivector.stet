// Geometric algebra: sparse multivectors in any signature, with scalars of the caller's choice.
//
// Declare an Algebra's axes, make values from it, and combine those with their methods. Values that
// are combined have to come from algebras with the same axes.

pub module

part algebra, products, grades, duals, division
part axes, sizes, conversion, rounding, cleanup, many_terms
part inverse, outer_factors, geometric_factors
part versor, versor_check, boost_limit, rounded_apply, drift, flat_chain
part exponential, float_exponential, logarithm, float_logarithm, blend
part turn, float_turn

import big { Integer }
import ./core/basis { Blade, Metric, Product }
import ./core/dense { Dense, Motion }
import ./core/divisors { Factor, divides }
import ./core/precise { Precise }
import ./core/terms { Term }
import ./scalar { Scalar }

// A sum of scalars, directions, oriented areas, volumes and so on.
pub type Multivector<S: Scalar> { pub readonly algebra: Algebra<S>, terms: List<Term<S>> }
  // The terms are in order, with no blade twice, and have only the algebra's axes.
  claim terms.is_ordered(@terms)
  claim terms.is_within(@terms, basis.first_axes(@algebra.declared.size))

Multivector is Equal

// One term of a multivector, such as 3 times the product of x and y.
pub data Component<S: Scalar> { coefficient: S, axes: List<Text> }

// Prints as "2 + x - 3 x^y".
Multivector<S: Scalar> is Shown {
  fn text(self) -> Text {
    if @is_zero() { return "0" }
    var text = ""
    for component in @components() {
      shown = component.text()
      if text.is_empty() {
        text.add(shown)
      } else if shown.strip_prefix("-") is some(magnitude) {
        text.add(" - {magnitude}")
      } else {
        text.add(" + {shown}")
      }
    }

    text
  }
}

fn Component.text(self) -> Text {
  number = "{@coefficient}"
  if @axes.is_empty() { return number }
  axes = @axes.join("^")
  match number {
    "1" => axes
    "-1" => "-{axes}"
    else => "{number} {axes}"
  }
}

// Returns the terms that aren't zero, lowest grade first.
pub fn Multivector.components(self) -> List<Component<S>> {
  @terms
    .sorted_by(term => basis.grade(term.blade))
    .map(term => Component { coefficient: term.coefficient, axes: @algebra.names_in(term.blade) })
}

// Returns the coefficient of the outer product of these axes, so ["y", "x"] gives minus what
// ["x", "y"] does.
pub fn Multivector.coefficient(self, names: [Str]) -> S fails AxisError | S.Failure {
  claim if succeeds and S.is_integer {
    @algebra.blade_of(names) returns (blade, is_swapped)
      and result.as_int() == (if is_swapped { -1 } else { 1 }) * @exact().at(blade)
  }

  (blade, is_swapped) = @algebra.blade_of(names)
  @at(blade).negated_if(is_swapped)
}

pub fn Multivector.scalar_part(self) -> S {
  claim if S.is_integer { result.as_int() == @exact().at(0) }

  @at(0)
}

pub fn Multivector.is_zero(self) -> Bool {
  claim if S.is_integer and result { @exact().matches(dense.scalar(0)) }
  claim if S.is_integer and terms.is_tidy(@terms) and not result {
    @exact().at(@terms[0].blade) != 0
  }

  @terms.is_empty()
}

pub fn Multivector.plus(self, other: Multivector<S>) -> Multivector<S> fails S.Failure {
  require @algebra == other.algebra

  claim if succeeds { result.is_in(@algebra) }
  claim if succeeds and S.is_integer {
    every blade: Blade {
      result.exact().at(blade) == @exact().at(blade) + other.exact().at(blade)
    }
  }

  @algebra.of(terms.add(@terms, other.terms))
}

pub fn Multivector.minus(self, other: Multivector<S>) -> Multivector<S> fails S.Failure {
  require @algebra == other.algebra

  claim if succeeds { result.is_in(@algebra) }
  claim if succeeds and S.is_integer {
    every blade: Blade {
      result.exact().at(blade) == @exact().at(blade) - other.exact().at(blade)
    }
  }

  @algebra.of(terms.subtract(@terms, other.terms))
}

pub fn Multivector.negated(self) -> Multivector<S> fails S.Failure {
  claim if succeeds and S.is_integer { result.is_exactly(@algebra, @exact().scaled(-1)) }

  @map(term => term.coefficient.negated())
}

pub fn Multivector.scaled(self, factor: S) -> Multivector<S> fails S.Failure {
  claim if succeeds and S.is_integer {
    result.is_exactly(@algebra, @exact().scaled(factor.as_int()))
  }

  @map(term => term.coefficient.times(factor))
}

fn Multivector.at(self, blade: Blade) -> S { terms.coefficient_of(@terms, blade) }

fn Multivector.filter(self, wanted: fn(Term<S>) -> Bool) -> Multivector<S> {
  @algebra.of(@terms.filter(wanted))
}

// Gives each term a new coefficient, and drops those that become zero.
fn Multivector.map(self, change: fn(Term<S>) -> S fails S.Failure) -> Multivector<S>
    fails S.Failure {
  claim if succeeds { result.is_in(@algebra) }

  claim if succeeds and S.is_integer {
    every blade: Blade {
      (@exact().at(blade) == 0 and result.exact().at(blade) == 0) or any term in @terms {
        term.blade == blade
          and term.coefficient.as_int() == @exact().at(blade)
          and change(term) returns changed
          and changed.as_int() == result.exact().at(blade)
      }
    }
  }

  changed = @terms.map(term => Term { blade: term.blade, coefficient: change(term) })
  proof {
    terms.totals_are_coefficients(@terms)
    terms.totals_are_coefficients(changed)
  }

  @algebra.of(terms.without_zeros(changed))
}

// What a value of integers stands for. The claims that name this say that an answer is what
// arithmetic with no limit gives, so it can't have been wrapped or rounded.
internal spec fn Multivector.exact(self) -> Dense { terms.exact(@terms) }

internal spec fn Multivector.is_exactly(self, algebra: Algebra<S>, meaning: Dense) -> Bool {
  @is_in(algebra) and @exact().matches(meaning)
}

// It has no term that's zero either, so equal values are `==`.
internal spec fn Multivector.is_in(self, algebra: Algebra<S>) -> Bool {
  identical(@algebra, algebra) and terms.is_tidy(@terms)
}

// These let proved.stet speak of a value's private parts.
internal spec fn Multivector.term_list(self) -> [Term<S>] { @terms }
internal spec fn Multivector.metric(self) -> Metric { @algebra.metric }
internal spec fn Multivector.whole(self) -> Blade { @algebra.whole() }

internal proof fn Multivector.stays_within(self) { claim @exact().is_within(@whole()) }
