// Selecting a value's parts by grade. A scalar has grade 0, a vector 1, an area 2, and so on.

part of multivector

// Returns the part that has this grade, which is zero if there's none.
pub fn Multivector.grade(self, grade: Int) -> Multivector<S> {
  claim if S.is_integer { result.exact().matches(@exact().grade(grade)) }

  @select(found => found == grade)
}

// Returns the parts whose grades pass the test.
pub fn Multivector.select(self, wanted: fn(Int) -> Bool) -> Multivector<S> {
  claim identical(result.algebra, @algebra)
  claim if terms.is_tidy(@terms) { terms.is_tidy(result.terms) }
  claim if S.is_integer {
    every blade: Blade {
      result.exact().at(blade) == if wanted(basis.grade(blade)) { @exact().at(blade) } else { 0 }
    }
  }

  @algebra.of(@terms.filter(term => wanted(basis.grade(term.blade))))
}

pub fn Multivector.even_part(self) -> Multivector<S> {
  claim if S.is_integer {
    result.exact().scaled(2).matches(@exact().plus(@exact().involuted()))
  }

  @select(grade => grade % 2 == 0)
}

pub fn Multivector.odd_part(self) -> Multivector<S> {
  claim if S.is_integer {
    result.exact().scaled(2).matches(@exact().minus(@exact().involuted()))
  }

  @select(grade => grade % 2 == 1)
}

fn Multivector.without_scalar(self) -> Multivector<S> { @select(grade => grade > 0) }

// Returns the grades whose parts aren't zero, lowest first.
pub fn Multivector.grades(self) -> List<Int> {
  claim every grade: Int {
    result.has(grade) == any term in @terms { basis.grade(term.blade) == grade }
  }

  var grades = @terms.map(term => basis.grade(term.blade))
  grades.sort()
  grades.dedup()
  grades
}

// Reverses the order of the vectors in each product.
pub fn Multivector.reversed(self) -> Multivector<S> fails S.Failure {
  claim if succeeds and S.is_integer { result.is_exactly(@algebra, @exact().reversed()) }

  @negate_grades(grade => grade % 4 >= 2)
}

// The grade involution, which negates every vector in each product.
pub fn Multivector.involuted(self) -> Multivector<S> fails S.Failure {
  claim if succeeds and S.is_integer { result.is_exactly(@algebra, @exact().involuted()) }

  @negate_grades(grade => grade % 2 == 1)
}

// The Clifford conjugate, which is both reversed and involuted.
pub fn Multivector.conjugated(self) -> Multivector<S> fails S.Failure {
  claim if succeeds and S.is_integer {
    result.is_exactly(@algebra, @exact().reversed().involuted())
  }

  @negate_grades(grade => grade % 4 is 1 | 2)
}

fn Multivector.negate_grades(self, is_negated: fn(Int) -> Bool) -> Multivector<S> fails S.Failure {
  @map(term => term.coefficient.negated_if(is_negated(basis.grade(term.blade))))
}

fn are_vectors<S: Scalar>(values: [Multivector<S>]) -> Bool {
  claim result == every value in values {
    every term in value.terms { basis.grade(term.blade) == 1 }
  }

  values.all(value => value.terms.all(term => basis.grade(term.blade) == 1))
}
