#!/bin/sh
# A program that brings its own scalars proves the claims on this package's types again, with none
# of the saved proofs. So a proof that's fragile would stop its release, though the gate was green.
set -eu

package=$PWD
program=$(mktemp -d)
trap 'rm -rf "$program"' EXIT
cp package.stet "$program"
cd "$program"

cat > main.stet <<'END'
import geometry/multivector { Algebra, Versor }
import geometry/multivector/scalar { Scalar }

data Mod5 { residue: Int } where 0 <= residue < 5

fn modulo(n: Int) -> Mod5 { Mod5 { residue: n.floor_mod(5) } }

Mod5 is Scalar {
  is_exact = true

  fn zero() -> Mod5 { modulo(0) }
  fn one() -> Mod5 { modulo(1) }
  fn plus(self, other: Mod5) -> Mod5 { modulo(@residue + other.residue) }
  fn minus(self, other: Mod5) -> Mod5 { modulo(@residue - other.residue) }
  fn times(self, other: Mod5) -> Mod5 { modulo(@residue * other.residue) }

  fn divided_by(self, divisor: Mod5) -> (Mod5, Mod5) {
    (modulo(@residue * divisor.residue.pow(3)), modulo(0))
  }
}

fn main() {
  space = Algebra<Mod5>.new([("x", :one), ("y", :minus_one), ("w", :zero)])
  (x, v) = (space.axis("x"), space.vector([modulo(2), modulo(1), modulo(3)]))
  turn = Versor.new(v.times(x))
  area = space.term(modulo(2), ["y", "x"])
  shift = Versor.new(space.term(modulo(3), ["x", "w"]).exponential())
  holds = [
    turn.then(turn.inverse()).apply(v) == v,
    v.inverse() is some(inverse) and inverse.times(v) == space.one(),
    area.is_blade() and area.plus(space.one()).is_product_of_vectors(),
    area.dual().undual() == area and area.regressive(space.pseudoscalar()) == area,
    area.metric_dual().inner(x).even_part().conjugated().coefficient([]) == modulo(0),
    turn.blend(turn.then(shift), modulo(2)).apply(v) == turn.then(shift).then(shift).apply(v),
    space.axis("y").turn_to(x.scaled(modulo(2))).apply(space.axis("y")) == x.scaled(modulo(2)),
  ]
  Console.print("{holds}")
}
END

stet add "$package" geometry/multivector
stet release main.stet -o main
test "$(./main)" = "[true, true, true, true, true, true, true]"
