// The geometric product, and the products that are parts of it.

part of multivector

// The geometric product. For two vectors, it's their inner product plus their outer product.
pub fn Multivector.times(self, other: Multivector<S>) -> Multivector<S> fails S.Failure {
  claim if succeeds and S.is_integer { result.is_product(:geometric, self, other) }

  @multiply(:geometric, other)
}

// The outer or wedge product, which is the oriented area or volume that two values span.
pub fn Multivector.outer(self, other: Multivector<S>) -> Multivector<S> fails S.Failure {
  claim if succeeds and S.is_integer { result.is_product(:outer, self, other) }

  @multiply(:outer, other)
}

// For parts of grades r and s, this is the part of their geometric product that has grade |r - s|.
// For two vectors, it's the dot product.
pub fn Multivector.inner(self, other: Multivector<S>) -> Multivector<S> fails S.Failure {
  claim if succeeds and S.is_integer { result.is_product(:inner, self, other) }

  @multiply(:inner, other)
}

// Like `inner`, but zero where this value's grade is the higher. For two blades, it's what is left
// of `other` at right angles to this one.
pub fn Multivector.left_contraction(self, other: Multivector<S>) -> Multivector<S> fails S.Failure {
  claim if succeeds and S.is_integer { result.is_product(:left_contraction, self, other) }

  @multiply(:left_contraction, other)
}

// Like `inner`, but zero where the other value's grade is the higher.
pub fn Multivector.right_contraction(self, other: Multivector<S>) -> Multivector<S>
    fails S.Failure {
  claim if succeeds and S.is_integer { result.is_product(:right_contraction, self, other) }

  @multiply(:right_contraction, other)
}

// The scalar part of the geometric product.
pub fn Multivector.scalar_product(self, other: Multivector<S>) -> S fails S.Failure {
  claim if succeeds and S.is_integer {
    result.as_int() == @exact().multiplied(:scalar, @metric(), other.exact()).at(0)
  }

  @multiply(:scalar, other).scalar_part()
}

fn Multivector.multiply(self, product: Product, other: Multivector<S>) -> Multivector<S>
    fails S.Failure {
  require @algebra == other.algebra

  claim if succeeds and S.is_integer { result.is_product(product, self, other) }

  found = terms.multiply(product, @algebra.metric, @terms, other.terms)
  proof if S.is_integer {
    terms.product_is_exact(product, @metric(), @terms, other.terms, found)
  }

  @algebra.of(found)
}

spec fn Multivector.is_product(
  self,
  product: Product,
  a: Multivector<S>,
  b: Multivector<S>,
) -> Bool {
  @is_exactly(a.algebra, a.exact().multiplied(product, a.metric(), b.exact()))
}
