# multivector

Geometric algebra for Stet: one kind of value for directions, oriented areas and volumes. Declare up to 64 named axes that square to one, minus one or zero, and choose a scalar type. A value stores only the terms that aren't zero.

Add it with `stet add FOLDER geometry/multivector`.

```stet
import geometry/multivector { Algebra }

fn main() {
  space = Algebra<Int>.new([("x", :one), ("y", :one), ("z", :one)])
  (x, diagonal) = (space.axis("x"), space.vector([1, 1, 0]))
  Console.print("{x.outer(diagonal)}")  // x^y

  // Reflecting by x and then by the diagonal is a quarter turn.
  turn = diagonal.times(x)
  Console.print("{turn.apply(space.vector([1, 2, 3]))}")  // -2 x + y + 3 z

  if turn.geometric_factors() is some(factors) {
    Console.print("{factors.vectors}")  // [x + y, x]
  }
}
```

demo/main.stet also rotates by an angle, intersects lines, and inverts with fractions.

## The calls

| To | Call |
|-|-|
| Declare axes | `Algebra<S>.new(axes)`, `Algebra<S>.euclidean(names)` |
| Make a value from an algebra | `axis("x")`, `vector([1, 2, 3])`, `term(3, ["x", "y"])`, `scalar(2)`, `zero()`, `one()`, `pseudoscalar()` |
| Read a value | `coefficient(["x", "y"])`, `scalar_part()`, `components()`, `is_zero()`, `==` |
| Add and scale | `plus`, `minus`, `negated`, `scaled`, `divided_by` |
| Multiply | `times` (geometric), `outer`, `inner`, `left_contraction`, `right_contraction`, `scalar_product` |
| Select parts by dimension | `grade(2)`, `grades()`, `even_part()`, `odd_part()`, `select(grade => grade < 2)` |
| Change signs by grade | `reversed`, `involuted`, `conjugated` |
| Take duals, and intersect | `dual`, `undual`, `metric_dual`, `regressive` |
| Invert | `inverse()`, which is none if there's none with scalars of that type |
| Reflect or rotate | `value.apply(target)`. To repeat or chain it, use `Versor.new(value)`, which has `apply`, `then` and `inverse` |
| Factor an outer product | `is_blade()`, `outer_factors()` |
| Factor a geometric product | `is_product_of_vectors()`, `geometric_factors()` |
| Multiply factors back | `factors.product(algebra)` |

It's a panic to combine values whose algebras have different axes, or to give `vector` the wrong number of coordinates.

A product takes time for each pair of terms, so the number of terms matters more than the dimension. With floats, rotating a vector in space by a Versor takes about half a microsecond. In 12 dimensions, with all 4,096 terms, a product takes 0.2 s and an inverse about 5 s.

## Scalars

| Type | What to expect |
|-|-|
| `Int` | Exact. A call fails with `Overflow` if any step doesn't fit. Inverses and geometric factors pass through numbers far larger than their input, so prefer `big.Integer` for those. |
| `big.Integer` | Exact, at any size. With either integer, `apply` fails with `NotWhole` if the answer would need fractions. |
| `Fraction`, from `geometry/multivector/fraction` | Exact, and can always divide. `Fraction(2, 3)` is two thirds. |
| `F64`, `F32` | Rounded. Inverses, versors and factors put up with an error of 1e-10, or 1e-4 for F32, relative to the largest numbers involved. A strong boost makes `apply` lose more than that, as NOTES.md says. |
| Your own | Give it a line for the trait `Scalar`, from `geometry/multivector/scalar`, as tests/modular.tests does for the integers modulo five. If it never rounds, say `is_exact = true` there. Your first release then proves some of this package's claims again, which takes from ten seconds to a minute or so. Where 2 or 3 is zero, `geometric_factors` may miss factors that exist, and `is_product_of_vectors` then says no. Modulo 2, that's about one product in eight. |

With floats, a product such as `m.times(v).times(m)` often has a *speck* of rounding in another grade. A speck is a term that's within the error above of zero, relative to the largest term that has no more axes squaring to zero than it has. A value with specks tests, factors, reflects and rotates as it would without them, to within that error, and a larger stray term is refused, but for the exceptions at the top of NOTES.md. So `1e-17 + x^y` is a blade, but the long translation `1 + 1e12 x^w` isn't. Exact scalars have no specks. Sums, products, `==` and printing keep every term. An inverse, and the `product` of geometric factors, drop what's only in the last few bits.

## How sure it is

"Integers" here means `Int` and `big.Integer`, in any signature of up to 64 axes. The proofs cover the calls that return an answer, so with `Int`, not those that fail with `Overflow`. They take the claims of Stet's own `std` and `big` as given. proved.stet has the laws, and each call has its own claims.

**Proved, for any scalars:**
- `Algebra.new` succeeds just when it has at most 64 names, with none blank or repeated. The rule that gives products their signs then has the square that you declared for each name, and changes the sign when two axes are swapped.
- A value never has two terms with the same axes, or an axis that its algebra lacks.

**Proved, for integers:**
- The axis that you ask for by name squares to what you declared, and swapping two axes changes the sign of their product.
- The geometric and outer products are exactly associative.
- The outer product of any number of dependent vectors is zero.
- No answer is wrapped or rounded. Sums, multiples, quotients, every product, parts by grade, the changes of sign by grade, duals, `apply` and `factors.product` all give what arithmetic with no limit gives. `divided_by` gives none only for a remainder or a divisor of zero, and `apply` fails with `NotWhole` only if its answer isn't whole. That an `Overflow` has a real cause is only tested.
- A versor keeps every grade and every scalar product, and so every length and angle. That goes for one from `then` or `inverse` too. That it's the reflection or rotation you meant, that `then` and `inverse` chain and undo it, and that every product of vectors with an inverse is accepted, are only tested.
- If a value times its inverse is one, so is the inverse times the value.

**Checked on every call,** since a search finds these answers and isn't proved:
- An inverse is returned only if it multiplies back to one. Integers test one side, and the other is proved. Other scalars that say `is_exact`, such as fractions, test both. The rest, such as floats, test only the value times the inverse.
- Factors are returned only if they're vectors and rebuild the value.

For scalars that say `is_exact`, it's proved that no answer gets around those checks, and that they compare exactly. They multiply by this package's own products, which are proved only for integers. With floats, they allow the error above, which for factors is relative to the value's largest term, and that's only tested.

**Only tested:** everything else. That includes:
- that an inverse or factors are found whenever they exist, and that the searches end;
- the arithmetic of fractions and floats, and so the laws above with those scalars;
- the accuracy of floats, which specks are forgiven, that their inverses and factors stay sparse, and that a long chain of them stays a versor;
- the sign that the order of the names gives in `term` and `coefficient`, `components`, and printing.

Generated tests compare the arithmetic with a model worked by hand, in algebras of up to 64 axes. Their values have few terms. Inverses, versors and factors are tested there too, on values that use a few of the axes. test/large.stet has full values in eight dimensions.
