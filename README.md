# multivector

This is a geometric algebra package for graphics and physics programs in Stet. It has one kind of value for directions, oriented areas and volumes. You declare up to 64 named axes and choose a number type. Then you can reflect, rotate and intersect values with the same few calls in any dimension.

## Try it

Make a program and add this package, with its path in place of `FOLDER`:

```sh
stet new turning tool empty
cd turning
stet add FOLDER geometry/multivector
```

Replace src/main.stet with this:

```stet
import geometry/multivector { Algebra }

fn main() {
  space = Algebra<Int>.new([("x", :one), ("y", :one), ("z", :one)])
  (x, diagonal) = (space.axis("x"), space.vector([1, 1, 0]))
  Console.print("area: {x.outer(diagonal)}")

  // Reflecting by x and then by the diagonal is a quarter turn.
  turn = diagonal.times(x)
  Console.print("turned: {turn.apply(space.vector([1, 2, 3]))}")

  if turn.geometric_factors() is some(factors) {
    Console.print("mirrors: {factors.vectors}")
  }
}
```

Then `stet run` prints:

```text
area: x^y
turned: -2 x + y + 3 z
mirrors: [x + y, x]
```

For a longer tour, run `stet run demo/main.stet` in this folder. It also intersects lines, animates a body and aims a camera.

## Words used here

- Each *axis* squares to `:one`, `:minus_one` or `:zero`. An axis or a vector that squares to zero is *null*. Below, x, y, z and u square to one, v to minus one, and w to zero.
- A value is a sum of *terms*, such as `3 x^y`, which is three units of area in the plane of x and y. The 3 is a *scalar*. A term's *grade* is its number of axes, so a vector has grade one.
- A *blade* is an outer product of vectors: the line, area or volume that they span.
- A *versor* is a geometric product of vectors that has an inverse. It reflects in each vector in turn, and an even number of reflections is a *rotation*.
- A rotation may turn by an angle, as in the plane `x^y`, or translate, as in `x^w`. A *screw* does both. In `u^v` it's a *boost*, which stretches one diagonal and shrinks the other, as in relativity.
- A *conformal* algebra adds u and v to ordinary space, and translates in planes such as `x^(u + v)`.

## Everyday calls

| To | Call |
|-|-|
| Declare axes | `Algebra<S>.new(axes)`, `Algebra<S>.euclidean(names)` |
| Make a value from an algebra | `axis("x")`, `vector([1, 2, 3])`, `term(3, ["x", "y"])`, `scalar(2)`, `zero()`, `one()`, `pseudoscalar()` |
| Read a value | `coefficient(["x", "y"])`, `scalar_part()`, `components()`, `is_zero()`, `==` |
| Add and scale | `plus`, `minus`, `negated`, `scaled`, `divided_by` |
| Multiply | `times` (geometric), `outer`, `inner`, `left_contraction`, `right_contraction`, `scalar_product` |
| Select parts by grade | `grade(2)`, `grades()`, `even_part()`, `odd_part()`, `select(grade => grade < 2)` |
| Change signs by grade | `reversed`, `involuted`, `conjugated` |
| Take duals, and intersect | `dual`, `undual`, `metric_dual`, `regressive` |
| Invert | `inverse()`, which is none if there's none with scalars of that type |
| Reflect or rotate | `value.apply(target)`. To repeat or chain it, use `Versor.new(value)`, which has `apply`, `then` and `inverse` |
| Factor an outer product | `is_blade()`, `outer_factors()` |
| Factor a geometric product | `is_product_of_vectors()`, `geometric_factors()` |
| Multiply factors back | `factors.product(algebra)` |

Four more calls make and read motions:

- `from.turn_to(to)` gives the *turn*, a Versor that makes one vector point the way of another, whatever their lengths. It moves in their plane, the short way, and leaves alone whatever is at right angles to both. If they already point the same way, it moves nothing, even if they're null.
- `area.exponential()` is the series 1 + B + B B / 2! and so on, for a value B of grade two, or zero. That of `-angle / 2 x^y` turns from x toward y by that angle.
- `rotation.logarithm()`, on a value or a Versor, is a B whose exponential is a multiple of the rotation. It turns by at most half a turn in each plane.
- `first.blend(second, t)` is a Versor that acts as `first` at 0 and `second` at 1, and moves steadily between and beyond them. Both may be reflections. Whatever t is, it fails if `first.inverse().then(second).logarithm()` does.

### Choosing scalars

| Type | What to expect |
|-|-|
| `F64`, `F32` | These round, and can turn by any angle. The *promised error* is 1e-10, or 1e-4 for F32, relative to the largest numbers involved. |
| `Int` | It's exact, and fails with `Overflow` if any step doesn't fit. |
| `big.Integer` | It's exact at any size. Prefer it to `Int` for inverses and geometric factors, which pass through very large numbers. |
| `Fraction` | It's exact, and can always divide. Import it from `geometry/multivector/fraction`, and write two thirds as `Fraction(2, 3)`. |
| Your own | Implement `Scalar`, from `geometry/multivector/scalar`, as tests/modular.tests does. If it never rounds, say `is_exact = true`. If it does, give `is_larger` and `is_negligible`. |

### When a call fails

It's a panic to combine values whose algebras have different axes, or to give `vector` the wrong number of coordinates. These failures can be caught, as in `catch TurnError.opposite { … }`:

| Type | Case | Why |
|-|-|-|
| `NotWhole` | | Integers would need fractions. |
| `VersorError` | `:not_a_versor` | The value doesn't act as a product of vectors, or has an infinity or a NaN. |
| | `:not_invertible` | The versor, given or resulting, has no inverse or is too strong a boost. |
| `MotionError` | `:not_grade_two` | An exponential was given a term of another grade, beyond rounding. |
| | `:not_finite` | An infinity or a NaN was given, or would result. A turn can fail so too. |
| | `:reflection` | A logarithm was given a reflection, or a blend just one. |
| | `:no_logarithm` | The rotation has none, as with `u^v`. |
| | `:logarithm_not_found` | A float rotation may have one, but it's beyond the limits below. |
| | `:not_exact` | The scalars aren't floats, and the series doesn't end. |
| `TurnError` | `:opposite` | The vectors span no plane, so choose a half turn yourself. |
| | `:zero_vector`, `:not_a_vector` | One is zero, or has a term of another grade, beyond rounding. |
| | `:unlike_squares` | Their squares differ in sign, or just one is null. |
| | `:no_turn` | No steady motion in their plane joins them. Both are null, or they face apart in a plane that only translates or boosts, as `x` and `-x + w` do. |
| | `:irrational` | With integers or fractions, the ratio of their lengths isn't a fraction, as from `x` to `x + y`. |
| | `:unequal_lengths` | With your own scalars, their lengths differ. |

## What is proved, and what is only tested

To check it all, run `stet prove --thorough` and then `stet test --thorough --scripts`. proved.stet has the laws, and each call has its own claims.

The proofs say what an answer is if you get one. That a call doesn't refuse without cause is only tested, except where a line below says so. They take the claims of Stet's `std` and `big` as given.

**These are proved for any scalars:**
- `Algebra.new` succeeds just when it has at most 64 names, with none blank or repeated. The rule that gives products their signs then has the square that you declared for each name, and changes the sign when two axes are swapped.
- A value never has two terms with the same axes, or an axis that its algebra lacks.
- A blend is returned only if the logarithm between its motions is, whatever t is.

**These are proved for `Int` and `big.Integer`, with any axes:**
- The axis that you ask for by name squares to what you declared, and swapping two axes changes the sign of their product.
- The geometric and outer products are exactly associative.
- The outer product of any number of dependent vectors is zero.
- No answer is wrapped or rounded. Sums, multiples, quotients, every product, parts by grade, the changes of sign by grade, duals, `apply` and `factors.product` all give what arithmetic with no limit gives. `divided_by` gives none only for a remainder or a divisor of zero, and `apply` fails with `NotWhole` only if its answer isn't whole.
- A versor keeps every grade and every scalar product, and so every length and angle. That goes for one from `then`, `inverse`, `blend` or `turn_to` too.
- A turn is a rotation that takes its first vector to a positive multiple of its second.
- If a value times its inverse is one, so is the inverse times the value.
- An exponential is returned only for a value of grade two, or zero, whose series ends, and it's exactly that series' sum.

**These are checked on every call,** since the searches that find them aren't proved:
- An inverse multiplies back to one. Integers test one side, and the other is proved. Other scalars that say `is_exact`, such as fractions, test both. The rest test only the value times the inverse.
- Factors are vectors, and rebuild the value.
- A logarithm's exponential is a multiple of the rotation.
- With your own scalars, a turn takes the first vector to the second.

The checks use the package's own products, which are proved only for integers. For scalars that say `is_exact`, it's proved that every inverse and every set of factors has passed its check exactly. For integers, the same is proved of a Versor's logarithm, and that it has only grade two. With floats, the checks are only tested.

**Everything else is only tested.** That includes:
- that a versor is the motion that you meant, that `then` and `inverse` chain and undo it, and that every product of vectors with an inverse is accepted;
- that inverses, factors, exponentials, logarithms and turns are found within the limits below, that the searches end, and that a refusal gives the right reason;
- that logarithms and turns go the short way, and that a turn stays in its plane, and arrives with fractions and floats;
- that a blend acts as its two motions at its ends, and moves steadily;
- the arithmetic of fractions and floats, and so the laws above with those scalars;
- the accuracy of floats, which rounding is forgiven or dropped, that a chain stays a versor and in its plane, and that too strong a boost is refused;
- the sign that the order of the names gives in `term` and `coefficient`, `components`, and printing.

Generated tests use mostly sparse values in up to 64 axes, and test/large.stet runs larger ones.

## Limits

NOTES.md has the finer rules and the rarest misses.

### Speed

A value stores only the terms that aren't zero. A product takes time for each pair of terms, so their number matters more than the dimension. These are rough times with floats:

| Job | Time |
|-|-|
| A rotation in space | 0.5 µs for a Versor's `apply`, 1 for an exponential, 2 for a logarithm or `turn_to`, 4 for a blend |
| A screw, even among 64 axes | 25 µs for an exponential, 90 for a logarithm, 120 for a blend |
| A blend in six full axes | 1 ms. For many frames, take the logarithm once and scale it. |
| All 4,096 terms of 12 axes | 0.2 s for a product, 5 s for an inverse |
| An exponential that mixes 12 axes | 0.2 s, and four times as long for each further axis |
| One plane in 64 full axes | 10 ms for `turn_to`, 0.1 s for `apply`, 0.2 s for an exponential, 0.5 s for `then`, 2 s for a blend |

From seven axes up, a float chain or blend that stays in one plane has no more terms than one turn, and so applies as quickly. NOTES.md has the exceptions.

### Rounding in floats

A product such as `m.times(v).times(m)` often has a *speck* of rounding in another grade. That's a term within the promised error of zero, relative to the largest term that has no more null axes than it has. A value with specks is accepted, factored and applied as it would be without them, to within that error, and a larger stray term is refused, except as NOTES.md says. So `1e-17 + x^y` is a blade, but the long translation `1 + 1e12 x^w` isn't. Exact scalars have no specks.

- Sums, products, `==` and printing keep every term.
- An inverse, and the `product` of geometric factors, usually drop what's only in the last few bits. But an inverse that isn't a multiple of the value's reverse may keep its rounding: that of `2 + a + b^c`, for full vectors in 32 axes, has a million terms and takes minutes.
- An inverse's check is relative to the value's largest term times the inverse's, and with many terms it also allows the last few bits of their sum. So it's loose for a value that nearly has no inverse.
- Factors are checked relative to the value's largest term, so they may leave out a turn beside a very long translation.
- The area between nearly parallel vectors may be no blade, since its rounding is more than a speck, and its exponential can then take minutes in 20 axes.

### Float exponentials and logarithms

These keep the promised error for up to ten revolutions and for long translations, and keep very small turns. A blade's exponential has only grades zero and two, unless it's a blade only because a long translation or a large angle hides a second motion, as in `x^y + 1e12 z^w`.

Every multiple of a rotation has the same logarithm, except that a half turn may go either way. One that exists is found if the rotation itself uses at most six axes, apart from specks, and all but at most one of them square to one, or to minus one. It's usually found in two more cases, and any other fails with `:logarithm_not_found`:
- The rotation has only grades zero and two, in any number of axes.
- It uses at most six axes, any number of them null, and has fewer than two that square to one or fewer than two that square to minus one. Translations of over 10,000 on two null axes may be refused.

### Float turns

A turn keeps the promised error at any length, even if it's very small or its vectors are nearly opposite.

- Directions count as opposite if each coordinate is within an eighth of that error.
- Vectors that are nearly opposite but for a null axis turn about a distant point, and `apply`'s error on that axis is relative to the distance.
- Distant conformal planes may get the turn that moves nothing, as `x + d (u + v)` and `y + d (u + v)` do with F32 when d is 100,000.

### Strong boosts

A float versor's *strength* is its largest coefficient with no null axis, squared, over its squared norm, which is the versor times its reverse. `apply`, exponentials, logarithms and blends can silently lose about as many digits as the strength has, and a logarithm's check allows for that. Past a limit, any call that makes the boost fails with `:not_invertible`, in any number of axes.

A conformal translation by d along an axis is a boost of strength d² / 4. A translation on a null axis is no boost, and has none of these limits.

| | `F64` | `F32` |
|-|-|-|
| Any boost is refused from a strength of | 1e10 | 1e4 |
| The exponential of `a u^v` is refused once a is over | 12.2 | 5.29 |
| The logarithm of a boost that also turns can miss the promised error from a strength of about | 10,000 | 100 |
| A conformal translation can miss it in `apply` from a distance of about | 1,200 | 50 |
| One along an axis is refused from a distance of | 200,000 | 200 |

A translation along a diagonal of space is refused 1.7 times as far out. The errors were measured within a unit or two of the origin, relative to the answer's largest coefficient. Two kinds of boost are refused sooner:
- One with hundreds of large terms loses digits as if its strength counted all their squares. It's refused once the last bits of those squares could add up to its norm, which with F32 can be a little before the limit.
- One that shrinks a vector's coordinates also costs as many digits as they shrink by. So a turn from a nearly null vector is refused if it would leave no digit of that vector right. That's when its strength times the shrinkage passes about 2e15, or 4e6 for F32, or less if it mixes many axes.

### Integers and fractions

- They get an exponential only if its series ends, as a translation's does, and a logarithm or a blend only for a multiple of such an exponential. There's no limit on their axes.
- Their turns are exact. `Int` overflows only if the turn in its lowest terms, or a step of its squared norm, doesn't fit. The turned vector may not be whole, as from `x` to `3 x + 4 y`, and with integers `apply` then fails with `NotWhole`.

### Your own scalars

- Your first release proves some of this package's claims again, which takes from ten seconds to a minute or so.
- You get the exponentials and logarithms that fractions do, even if your type rounds. So a turn by any angle fails with `:not_exact`, unless it's only a speck beside a translation. So does a series that would divide by zero, such as one with a fifth power modulo five, and so does `u^v`, since the package can't tell your numbers' signs.
- `turn_to` needs vectors with the same square, so even `x` and `2 x` fail with `:unequal_lengths`. If your type rounds, the lengths have to agree well enough for the turn to arrive within its own error.
- Parallel null vectors fail with `:no_turn`, unless they're equal or each other's negative. A pair that faces apart in a plane that boosts isn't refused, and gets a rotation with no logarithm.
- Where 2 or 3 is zero, `geometric_factors` and `is_product_of_vectors` may miss factors that exist. Modulo 2, that's about one product in eight.

### Printing

Printing can mislead: with complex scalars, `x + (-1+2i) y` prints as `x - 1+2i y`, and an axis named "2" prints just as the number 2 does.
