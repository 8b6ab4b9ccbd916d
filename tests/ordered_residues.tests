// A user's scalar that wraps around, and says which of two residues is further from zero. No
// multiple of such a number keeps growing, so a search mustn't wait for that.

import multivector/scalar { Scalar }
import ./samples { Coordinates, Signature }

type Residue = Int where -8 <= it <= 8
data Mod17 { residue: Residue }

fn modulo(n: Int) -> Mod17 { Mod17 { residue: (n + 8).floor_mod(17) - 8 } }

Mod17 is Scalar {
  fn zero() -> Mod17 { modulo(0) }
  fn one() -> Mod17 { modulo(1) }
  fn plus(self, other: Mod17) -> Mod17 { modulo(@residue + other.residue) }
  fn minus(self, other: Mod17) -> Mod17 { modulo(@residue - other.residue) }
  fn times(self, other: Mod17) -> Mod17 { modulo(@residue * other.residue) }

  fn divided_by(self, divisor: Mod17) -> (Mod17, Mod17) {
    (modulo(@residue * Int(divisor.residue).pow(15)), modulo(0))
  }

  fn is_larger(self, other: Mod17) -> Bool { @residue.abs() > other.residue.abs() }
}

test "a vector of residues is a product of vectors" {
  line = samples.with_squares<Mod17>([:one, :zero])
  expect line.vector([modulo(3), modulo(8)]).is_product_of_vectors()
}

test "every search ends with the right answer" (signature: Signature, rows: List<Coordinates>) {
  space = samples.algebra<Mod17>(signature)
  vectors = samples.vectors(space, rows)
  blade = samples.outer_product(space, vectors)
  product = samples.geometric_product(space, vectors)
  expect blade.outer_factors().map(factors => factors.product(space)) == blade
  expect product.geometric_factors().map(factors => factors.product(space)) == product

  value = product.times(space.scalar(modulo(3)).plus(space.pseudoscalar()))
  expect (value.inverse() is none) == vectors.any(vector => vector.times(vector).is_zero())
}
