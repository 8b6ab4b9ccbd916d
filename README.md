# multivector

Geometric algebra for Stet: one kind of value for directions, oriented areas and volumes. Declare up to 64 named axes that square to one, minus one or zero, and choose a scalar type. A value stores only the terms that aren't zero.

Add it with `stet add FOLDER geometry/multivector`.

```stet
import geometry/multivector { Algebra }

fn main() {
  space = Algebra<Int>.new([("x", :one), ("y", :one), ("z", :one)])
  (x, diagonal) = (space.axis("x"), space.vector([1, 1, 0]))
  Console.print("{x.outer(diagonal)}")  // x^y

  // Reflecting by x and then by the diagonal is a quarter turn.
  turn = diagonal.times(x)
  Console.print("{turn.apply(space.vector([1, 2, 3]))}")  // -2 x + y + 3 z

  if turn.geometric_factors() is some(factors) {
    Console.print("{factors.vectors}")  // [x + y, x]
  }
}
```

demo/main.stet also rotates by an angle, intersects lines, inverts with fractions, animates a body between two rigid poses, and aims a camera.

## The calls

| To | Call |
|-|-|
| Declare axes | `Algebra<S>.new(axes)`, `Algebra<S>.euclidean(names)` |
| Make a value from an algebra | `axis("x")`, `vector([1, 2, 3])`, `term(3, ["x", "y"])`, `scalar(2)`, `zero()`, `one()`, `pseudoscalar()` |
| Read a value | `coefficient(["x", "y"])`, `scalar_part()`, `components()`, `is_zero()`, `==` |
| Add and scale | `plus`, `minus`, `negated`, `scaled`, `divided_by` |
| Multiply | `times` (geometric), `outer`, `inner`, `left_contraction`, `right_contraction`, `scalar_product` |
| Select parts by dimension | `grade(2)`, `grades()`, `even_part()`, `odd_part()`, `select(grade => grade < 2)` |
| Change signs by grade | `reversed`, `involuted`, `conjugated` |
| Take duals, and intersect | `dual`, `undual`, `metric_dual`, `regressive` |
| Invert | `inverse()`, which is none if there's none with scalars of that type |
| Reflect or rotate | `value.apply(target)`. To repeat or chain it, use `Versor.new(value)`, which has `apply`, `then` and `inverse` |
| Turn one direction to another | `from.turn_to(to)` |
| Step by a velocity, or read one back | `area.exponential()`, and `logarithm()` on a value or a Versor |
| Animate between two Versors | `first.blend(second, t)` |
| Factor an outer product | `is_blade()`, `outer_factors()` |
| Factor a geometric product | `is_product_of_vectors()`, `geometric_factors()` |
| Multiply factors back | `factors.product(algebra)` |

It's a panic to combine values whose algebras have different axes, or to give `vector` the wrong number of coordinates.

A product takes time for each pair of terms, so the number of terms matters more than the dimension. With floats, rotating a vector in space by a Versor takes about half a microsecond. In 12 dimensions, with all 4,096 terms, a product takes 0.2 s and an inverse about 5 s.

## Scalars

| Type | What to expect |
|-|-|
| `Int` | Exact. A call fails with `Overflow` if any step doesn't fit. Inverses and geometric factors pass through numbers far larger than their input, so prefer `big.Integer` for those. |
| `big.Integer` | Exact, at any size. With either integer, `apply` fails with `NotWhole` if the answer would need fractions. |
| `Fraction`, from `geometry/multivector/fraction` | Exact, and can always divide. `Fraction(2, 3)` is two thirds. |
| `F64`, `F32` | Rounded. Inverses, versors and factors put up with an error of 1e-10, or 1e-4 for F32, relative to the largest numbers involved. A strong boost loses more than that, as "Strong boosts" says below. |
| Your own | Give it a line for the trait `Scalar`, from `geometry/multivector/scalar`, as tests/modular.tests does for the integers modulo five. If it never rounds, say `is_exact = true` there. Your first release then proves some of this package's claims again, which takes from ten seconds to a minute or so. Where 2 or 3 is zero, `geometric_factors` may miss factors that exist, and `is_product_of_vectors` then says no. Modulo 2, that's about one product in eight. |

With floats, a product such as `m.times(v).times(m)` often has a *speck* of rounding in another grade. A speck is a term that's within the error above of zero, relative to the largest term that has no more axes squaring to zero than it has. A value with specks tests, factors, reflects and rotates as it would without them, to within that error, and a larger stray term is refused, but for the exceptions in NOTES.md. So `1e-17 + x^y` is a blade, but the long translation `1 + 1e12 x^w` isn't. Exact scalars have no specks. Sums, products, `==` and printing keep every term. An inverse, and the `product` of geometric factors, drop what's only in the last few bits. But an inverse that isn't a multiple of the value's reverse may keep its rounding: that of `2 + a + b^c`, for full vectors in 32 axes, has a million terms and takes minutes.

## Smooth motions

Here a rotation may also be a translation, a screw or a boost.

- `area.exponential()` is 1 + B + B B / 2! and so on, for a value B of grade two, or zero, in any signature. That of `-angle / 2 x^y` turns from x toward y by that angle.
- `rotation.logarithm()` is a B whose exponential is a multiple of the rotation. It turns by at most half a turn in each plane, so every multiple of a rotation has the same one, except that a half turn may go either way.
- `first.blend(second, t)` is a Versor that acts as `first` at 0 and `second` at 1, and moves steadily between and beyond them. Both may be reflections. Whatever t is, it fails if `first.inverse().then(second).logarithm()` does.

| Failure | Why |
|-|-|
| `:not_grade_two` | An exponential was given a term of another grade that isn't a speck. |
| `:not_finite` | An infinity or a NaN was given, or would result. |
| `:not_a_versor`, `:not_invertible` | The rotation, given or resulting, can't be applied. These are `Versor.new`'s failures, so a value with a NaN is no versor, and too strong a boost isn't invertible. |
| `:reflection` | A logarithm was given a reflection, or a blend just one. |
| `:no_logarithm` | The rotation has none, as with `u^v` where u squares to one and v to minus one. |
| `:logarithm_not_found` | A float rotation may have one, but it's beyond the limit below. |
| `:not_exact` | The scalars aren't floats, and the series doesn't end. |
| `NotWhole` | Integers would need fractions. |

**Floats** of both sizes keep the promised error for up to ten revolutions and for long translations, and keep very small turns. A blade's exponential has only grades zero and two. The exception is a value that's a blade only because a long translation or a large angle hides a second motion, such as the screw `x^y + 1e12 z^w`.

**The limit on float logarithms.** One that exists is found if the rotation uses at most six axes, apart from specks, and all but at most one of them square to one, or to minus one. It doesn't matter what other axes the algebra has. It's also looked for, and usually found, in two more cases:
- The rotation has only grades zero and two, in any number of axes.
- It uses at most six axes, any number of them null, and has fewer than two that square to one or fewer than two that square to minus one. Translations of over 10,000 on two null axes may be refused.

Any other fails with `:logarithm_not_found`.

**Exact scalars** get an exponential if its series ends, as a translation's does, and a logarithm if the rotation is a multiple of such an exponential. There's no limit on their axes.

**Your own scalar type** needs no change, and gets what exact scalars do, even if it rounds, so long as it then gives `is_larger` and `is_negligible`. So a turn by an angle fails with `:not_exact`, however small it is, unless it's only a speck beside a translation. So does a series that would divide by zero, such as one with a fifth power modulo five, and so does `u^v`, since the package can't tell your numbers' signs.

With floats, a turn in space takes about 1 microsecond for its exponential, 2 for a Versor's logarithm and 4 for a blend. A screw takes about 25, 90 and 120, also among 64 axes, and a blend in six full axes takes a millisecond. For many frames, take the logarithm once and scale it. An exponential that mixes 12 axes takes 0.2 s, and each further axis about four times as long, though a blade in all 64 takes 0.2 s.

## Turns

`from.turn_to(to)` is the Versor that makes one vector point the way of another, whatever their lengths. It moves in their plane, the short way, and leaves alone whatever is at right angles to both. It may be a translation or a boost. Vectors that already point the same way give the Versor that moves nothing, even if they square to zero.

```stet
turn = ahead.turn_to(target) catch TurnError.opposite { Versor.new(up.dual()) }  // a half turn, in space
```

| Failure | Why |
|-|-|
| `:opposite` | The vectors span no plane, so choose a half turn yourself. |
| `:zero_vector`, `:not_a_vector` | One is zero, or has a term of another grade that isn't a speck. |
| `:unlike_squares` | One squares to a positive number and the other to a negative one, or just one squares to zero. |
| `:no_turn` | No steady motion in their plane joins them. Both square to zero, or they face apart in a plane that only translates or boosts, as `x` and `-x + w` do. |
| `:irrational` | With integers or fractions, the ratio of their lengths isn't a fraction, as from `x` to `x + y`. |
| `:unequal_lengths` | With your own scalar type, their lengths differ. |
| `:not_finite` | An infinity or a NaN was given, or a translation is too long for a float. It's a `MotionError`, and those above are `TurnError`s. |
| `:not_invertible` | A float boost is too strong, as below. It's a `VersorError`. |

**Floats** of both sizes keep the promised error at any length, since only the answer is rounded. That holds for very small turns and nearly opposite vectors too. Directions count as opposite if each coordinate is within an eighth of that error. Vectors that are nearly opposite but for a null axis turn about a distant point, and `apply`'s error on that axis is relative to the distance. A turn in space takes about 2 microseconds. One in 64 full axes takes under 10 ms, and applying it to a vector takes under 0.1 s.

A chain or a blend of floats that stays in one plane has no more terms than one turn, from seven axes up, and so applies as quickly. In 64 full axes, each link takes half a second, and a blend under 2 s. NOTES.md has the exceptions.

**Integers and fractions** get an exact turn. `Int` fails with `Overflow` only if the turn in its lowest terms, or a step of its squared norm, doesn't fit. As with any exact rotation, it blends only if its logarithm's series ends.

**Your own scalar type** needs no change. The package can't take its square roots or tell its signs, so it gets a turn only between vectors with the same square, and that takes the first to the second itself. Any other pair fails with `:unequal_lengths`, even `x` and `2 x`, so scale one first. Parallel vectors that square to zero fail with `:no_turn`, unless they're equal or each other's negative. If your type rounds, the lengths have to agree well enough for the turn to arrive within its own error. A pair that faces apart in a plane that boosts isn't refused, and gets a rotation with no logarithm.

## Strong boosts

A float versor's *strength* is its largest coefficient with no null axis, squared, over its squared norm. `apply`, exponentials, logarithms and blends can lose about as many digits as that has, with no failure, until it's refused as `:not_invertible`. A turn is refused there too. In a conformal algebra, a translation by d along an axis is a boost of strength d² / 4.

| | `F64` | `F32` |
|-|-|-|
| The promised error | 1e-10 | 1e-4 |
| A conformal translation can pass it, in `apply`, from a distance of about | 1,200 | 50 |
| One along an axis is refused from a distance of | 200,000 | 200 |
| A boost that also turns can pass it, in a logarithm, from a strength of about | 10,000 | 100 |
| Any boost is refused from a strength of | 1e10 | 1e4 |
| The exponential of `a u^v` is refused once a is over | 12.2 | 5.29 |

That limit holds in any number of axes. A boost with hundreds of large terms loses more digits, as if its strength counted the squares of them all. So it's also refused once the last bits of those squares could add up to its norm, which with F32 can be a little sooner.

A translation along a diagonal of space is refused 1.7 times as far out. The errors were measured on points within a unit or two of the origin, relative to the answer's largest coefficient. A translation on a null axis is no boost, and has none of these limits.

A boost that shrinks a vector's coordinates also costs it as many digits as they shrink by. So a turn from a nearly null vector is refused sooner, if applying it to that vector would leave no digit right. That's when its strength times that shrinkage passes about 2e15, or 4e6 for F32, or less if the boost mixes many axes.

## How sure it is

"Integers" here means `Int` and `big.Integer`, in any signature of up to 64 axes. The proofs say what an answer is if you get one. That a call doesn't refuse without cause, as with `Overflow`, is only tested, except where a line below says so. The proofs take the claims of Stet's own `std` and `big` as given. proved.stet has the laws, and each call has its own claims.

**Proved, for any scalars:**
- `Algebra.new` succeeds just when it has at most 64 names, with none blank or repeated. The rule that gives products their signs then has the square that you declared for each name, and changes the sign when two axes are swapped.
- A value never has two terms with the same axes, or an axis that its algebra lacks.
- A blend is returned only if the logarithm between its motions is, whatever t is.

**Proved, for integers:**
- The axis that you ask for by name squares to what you declared, and swapping two axes changes the sign of their product.
- The geometric and outer products are exactly associative.
- The outer product of any number of dependent vectors is zero.
- No answer is wrapped or rounded. Sums, multiples, quotients, every product, parts by grade, the changes of sign by grade, duals, `apply` and `factors.product` all give what arithmetic with no limit gives. `divided_by` gives none only for a remainder or a divisor of zero, and `apply` fails with `NotWhole` only if its answer isn't whole.
- A versor keeps every grade and every scalar product, and so every length and angle. That goes for one from `then`, `inverse`, `blend` or `turn_to` too. That it's the reflection or rotation you meant, that `then` and `inverse` chain and undo it, and that every product of vectors with an inverse is accepted, are only tested.
- A turn is a rotation that takes its first vector to a positive multiple of its second. That multiple may not be whole, as from `x` to `3 x + 4 y`, and then `apply` fails with `NotWhole`.
- If a value times its inverse is one, so is the inverse times the value.
- An exponential is returned only for a value of grade two, or zero, whose series ends, and it's exactly that series' sum.

**Checked on every call,** since a search finds these answers and isn't proved:
- An inverse is returned only if it multiplies back to one. Integers test one side, and the other is proved. Other scalars that say `is_exact`, such as fractions, test both. The rest, such as floats, test only the value times the inverse.
- Factors are returned only if they're vectors and rebuild the value.
- A logarithm is returned only if its exponential is a multiple of the rotation.
- With your own scalar type, a turn is returned only if it takes the first vector to the second.

These checks use the package's own products, which are proved only for integers. For scalars that say `is_exact`, it's proved that every inverse and every set of factors has passed its check exactly. For integers, the same is proved of a Versor's logarithm, and that it has only grade two.

With floats, the checks are only tested, and allow the promised error:
- For an inverse, it's relative to the value's largest term times the inverse's, and with many terms it also allows the last few bits of their sum. So the check is loose for a value that nearly has no inverse.
- For factors, it's relative to the value's largest term. So they may leave out a turn beside a very long translation.
- For a logarithm, it grows with a boost's strength.

**Only tested:** everything else. That includes:
- that an inverse or factors are found whenever they exist, but for the misses named above and in NOTES.md, and that the searches end;
- that exponentials and logarithms are found within the limits above, that a logarithm takes the shortest way, and that a refusal gives the right reason;
- that a turn is found within the limits above, stays in its plane and goes the short way, that a refusal gives the right reason, and that it arrives with fractions and floats;
- that a blend acts as its two motions at its ends, and moves steadily;
- the arithmetic of fractions and floats, and so the laws above with those scalars;
- the accuracy of floats, which specks are forgiven, that their inverses and factors stay sparse, that a long chain of them stays a versor, that a chain in one plane stays there, and that a boost past the limit is refused;
- the sign that the order of the names gives in `term` and `coefficient`, `components`, and printing.

Generated tests compare the arithmetic with a model worked by hand, in algebras of up to 64 axes. Their values have few terms. Inverses, versors and factors are tested there too, on values that use a few of the axes. Float rotations and boosts with hundreds of terms are compared with their mirrors. test/large.stet has full values in eight dimensions, and a rotation with 4,096 terms.
