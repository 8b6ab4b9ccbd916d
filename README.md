# multivector

Geometric algebra for Stet: one kind of value for directions, oriented areas and volumes. Declare up to 64 named axes that square to one, minus one or zero, and choose a scalar type. A value stores only the terms that aren't zero.

Add it with `stet add FOLDER geometry/multivector`.

```stet
import geometry/multivector { Algebra }

fn main() {
  space = Algebra<Int>.new([("x", :one), ("y", :one), ("z", :one)])
  (x, diagonal) = (space.axis("x"), space.vector([1, 1, 0]))
  Console.print("{x.outer(diagonal)}")  // x^y

  // Reflecting by x and then by the diagonal is a quarter turn.
  turn = diagonal.times(x)
  Console.print("{turn.apply(space.vector([1, 2, 3]))}")  // -2 x + y + 3 z

  if turn.geometric_factors() is some(factors) {
    Console.print("{factors.vectors}")  // [x + y, x]
  }
}
```

demo/main.stet also rotates by an angle, intersects lines, and inverts with fractions.

## The calls

| To | Call |
|-|-|
| Declare axes | `Algebra<S>.new(axes)`, `Algebra<S>.euclidean(names)` |
| Make a value from an algebra | `axis("x")`, `vector([1, 2, 3])`, `term(3, ["x", "y"])`, `scalar(2)`, `zero()`, `one()`, `pseudoscalar()` |
| Read a value | `coefficient(["x", "y"])`, `scalar_part()`, `components()`, `is_zero()`, `==` |
| Add and scale | `plus`, `minus`, `negated`, `scaled`, `divided_by` |
| Multiply | `times` (geometric), `outer`, `inner`, `left_contraction`, `right_contraction`, `scalar_product` |
| Select parts by dimension | `grade(2)`, `grades()`, `even_part()`, `odd_part()`, `select(grade => grade < 2)` |
| Change signs by grade | `reversed`, `involuted`, `conjugated` |
| Take duals, and intersect | `dual`, `undual`, `metric_dual`, `regressive` |
| Invert | `inverse()`, which is none if there's none with scalars of that type |
| Reflect or rotate | `value.apply(target)`. To repeat or chain it, use `Versor.new(value)`, which has `apply`, `then` and `inverse` |
| Factor an outer product | `is_blade()`, `outer_factors()` |
| Factor a geometric product | `is_product_of_vectors()`, `geometric_factors()` |
| Multiply factors back | `factors.product(algebra)` |

It's a panic to combine values whose algebras have different axes, or to give `vector` the wrong number of coordinates.

A product takes time for each pair of terms, so the number of terms matters more than the dimension. With floats, rotating a vector in space by a Versor takes about half a microsecond. In 12 dimensions, with all 4,096 terms, a product takes 0.2 s and an inverse about 5 s.

## Scalars

| Type | What to expect |
|-|-|
| `Int` | Exact. A call fails with `Overflow` if any step doesn't fit. Inverses and geometric factors pass through numbers far larger than their input, so prefer `big.Integer` for those. |
| `big.Integer` | Exact, at any size. With either integer, `apply` fails with `NotWhole` if the answer would need fractions. |
| `Fraction`, from `geometry/multivector/fraction` | Exact, and can always divide. `Fraction(2, 3)` is two thirds. |
| `F64`, `F32` | Rounded. Inverses, versors and factors put up with an error of 1e-10, or 1e-4 for F32, relative to the largest numbers involved. |
| Your own | Give it a line for the trait `Scalar`, from `geometry/multivector/scalar`, as tests/modular.tests does for the integers modulo five. |

With floats, a product such as `m.times(v).times(m)` often has a *speck* of rounding in another grade. A speck is a term that's within the error above of zero, relative to the largest term that has no more axes squaring to zero than it has. A value with specks tests, factors, reflects and rotates as it would without them, to within that error, and a larger stray term is refused, but for the exceptions at the top of NOTES.md. So `1e-17 + x^y` is a blade, but the long translation `1 + 1e12 x^w` isn't. Exact scalars have no specks. Sums, products, `==` and printing keep every term.

## How sure it is

**Proved,** for every signature:
- In the rule that gives products their signs, each axis has the square that the signature gives it, and swapping two axes changes the sign. Turning named axes into a signature is only tested.
- With `Int` or `big.Integer`, the geometric and outer products are exactly associative.
- With those scalars, the outer product of any number of dependent vectors is zero.

With `Int`, these cover the calls that don't fail with `Overflow`.

**Checked on every call:** an inverse is returned only if it multiplies back to one, and factors only if they rebuild the value. That's exact for exact scalars, and to within the error above for floats. For factors, that error is relative to the value's largest term.

**Only tested:** everything else. That includes that an inverse or factors are found whenever they exist, that a versor keeps lengths, angles and grades, the inner products and duals, fractions, the accuracy of floats, and which specks are forgiven.
