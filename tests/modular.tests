// A scalar type of a user's own: the integers modulo five. It leaves out `is_exact`, as it may.

import multivector/scalar { Scalar }

pub data Mod5 { residue: Int } where 0 <= residue < 5

fn modulo(n: Int) -> Mod5 { Mod5 { residue: n.floor_mod(5) } }

pub Mod5 is Scalar {
  fn zero() -> Mod5 { modulo(0) }
  fn one() -> Mod5 { modulo(1) }
  fn plus(self, other: Mod5) -> Mod5 { modulo(@residue + other.residue) }
  fn minus(self, other: Mod5) -> Mod5 { modulo(@residue - other.residue) }
  fn times(self, other: Mod5) -> Mod5 { modulo(@residue * other.residue) }

  fn divided_by(self, divisor: Mod5) -> (Mod5, Mod5) {
    (modulo(@residue * divisor.residue.pow(3)), modulo(0))
  }
}
