# Reviews

## 2027-01-08, at 2592fd7

I called the package from a built program, and compared it with a separate model in fractions and in floats of 50 digits or more.

- About 29,000 exact turns, with their refusals, and 17,000 products of vectors to factor and invert, at scales from 1e-200 to 1e200. All were right.
- About 30,000 float turns (any angle, nearly parallel, nearly opposite, long on null axes), 20,000 float inverses, 5,700 blends of chained turns, and 4,700 exponentials and logarithms with tied angles and half turns. They showed only the gaps listed last.
- The largest and smallest floats, and the same calls in 8 to 64 axes. These showed four bugs, all with floats.

I read the code for a user's own scalars, but didn't run it.

### Bugs, worst first

In the first two, all n axes square to one, `a` is (1, 1, …, 1), `b` is (1, 2, …, n), and `turn` is `a.turn_to(b)`. The scalars are F64.

**1. A chained or blended float turn takes minutes to apply in 28 axes.**
- Input: `turn.then(turn).apply(a)`, with n = 28.
- Right: well under a second. A turn is to be "ready to apply, chain or blend", and this chain is still a turn in one plane. `turn.apply(turn.apply(a))` takes 0.05 s. With fractions, chaining the turn from `b` to (n, …, 2, 1) and applying it takes 0.06 s.
- Seen: 172 s. With n = 20 it's 1.7 s, and with n = 24 it's 23 s, or 15 s with F32. There the chain has 10,667 terms to the turn's 277, and each extra one is under 1e-17. Applying `turn.blend(turn.inverse(), 0.25)` takes 14 s with n = 24.
- `turn.then(turn)` alone takes 39 s with n = 48. With n = 64 I stopped it after five minutes, though `turn.value.times(turn.value)` takes 0.3 s.

**2. A blend between two nearly equal turns takes minutes in 26 axes.**
- Input: `turn.blend(a.turn_to(c), 0.5)`, with n = 26, where `c` is `b` with 1.000001 as its first coordinate. Nothing is applied.
- Right: under a second. The motion between them is in one plane, and with n = 24 and 1.001 the same call takes 0.3 s.
- Seen: 203 s, and 68 s with n = 24. With n = 20, it takes 0.07 s for 1.0001 and 10 s for 1.00001. The logarithm between them is slow too: 2.7 s with n = 20 and 1.000001.

**3. In many mixed axes, an F32 boost far past the limit is accepted, and changes lengths.**
- Input: F32, with 22 axes e0 to e21 that square to one, and then 22 that square to minus one. `m` is 1 on each of the first 22, and 0.99999 on the rest. `k` is `m` with every second coordinate negated, from e1 on. Call `Versor.new(m).then(Versor.new(k)).apply(e0 - e2)`, or `k.times(m).apply(e0 - e2)`.
- Right: `:not_invertible`. Its strength is 2e7, and README.md says that any F32 boost is refused from 1e4. Failing that, `e0 - e2`, which is at right angles to both mirrors.
- Seen: `0.8286 e0 - 0.8286 e2`, with no failure. With 20 axes of each sign and 0.9999, the strength is 250,000 and the factor is 0.946.

**4. A turn takes a vector near the largest float to infinity.** This one is minor.
- Input: `from.turn_to(y).apply(from)`, where `from` is `2e38 x` with F32, or `1e308 x` with F64.
- Right: `2e38 y` or `1e308 y`, which fit. A turn is to arrive "however long or short the vectors are".
- Seen: an infinite coefficient on y, with no failure.

### For the owner to decide

README.md or NOTES.md allows each of these, but a user could be hurt. Here x, y, z and u square to one, v, p and q to minus one, and w to zero.

- **A boost that shrinks its vector misses the promised error long before it's refused.** With F32, the turn from `100.005 u + 60 p + 80 q` to `u` has a strength of only 50, and lands 4e-4 off. From `2000.00025 u + 1200 p + 1600 q` it lands on `1.06 u - 0.07 p - 0.04 q`.
- **A turn from a distant plane to a near one loses the near one's place,** since the error is relative to the largest number involved. With F32, the turn from `0.6 x + 0.8 y + 10000 w` to `x + w` lands on `x + 0.9995 w`.
- **Nearly opposite planes do too.** With F64, the turn from `3 x + 4 y + w` to `-2.99999996 x - 4.00000003 y + 2 w` lands on `1.99999997 w`. README.md says so, but rule 12 in NOTES.md makes no such exception.
- **Two distant conformal planes at right angles get the turn that moves nothing.** With F32, that's so from `x + d (u + v)` to `y + d (u + v)` where d is 100,000. Where it's 30,000, they're refused.
- **A turn that's given may not blend.** With two null axes and long coordinates on them, 59 of my drawn turns failed with `:logarithm_not_found`. Yet `4 u` to `-5 u + 3 v` is refused just because it wouldn't blend.
- **A plain rotation may get no logarithm.** The exponential of `x^y + 0.5 p^q` fails with `:logarithm_not_found`.
- **Long coordinates on several null axes cost accuracy.** With F32, half a turn taken twice was up to 1% off the whole turn, and two inverses were 1.4e-4 off, relative to the answer's largest term.
- **Float factors can drop a whole turn.** `x^y + 1e12 z^w` is a blade, whose factors rebuild only `1e12 z^w`.

## 2027-01-08, at 8d58526

The code is as it was for the review above, so I looked where that one didn't. I called the package from a built program, and compared it with a separate model.

- **A user's own scalars:** the integers modulo 2, 3, 5 and 7, integers that divide downward, and a wrapped F64. These showed bugs 4 and 6.
- **Values with many null vectors,** in 0 to 7 axes, with those scalars, big integers, fractions and floats: 200,000 products of each kind to factor, and 100,000 inverses in up to four axes, checked by a matrix's rank. All were right, but for the misses modulo 2 that README.md names.
- **Products, intersections, and exact logarithms and blends,** 4,000 of each. All were right.
- **One call's answer given to the next:** 90,000 pairs of rigid and conformal float poses, chains of up to a million steps, and 750,000 exponentials, 30,000 of them checked to 60 digits. They went wrong only with two or more null axes: bug 5, and the loss on long coordinates that's listed above.
- **Inverses and factors in 8 to 64 axes,** with their times. These showed bugs 1 to 3.

### Bugs, worst first

In the first three, the n axes e0, e1 and so on all square to one. `a` is (1, 1, …, 1), `b` is (1, 2, …, n), and `c` is (1, -1, 1, -1, …). `R(k)` is the rotation (1 + 0.9 e0^e1) (1 + 0.9 e2^e3) …, with k factors, in 2 k axes. In the rest, x, y, z and u square to one, v to minus one, and r and s to zero.

**1. With F32, a plain rotation has no inverse in 14 axes.**
- Input: `R(7).inverse()`, or `a.times(c).inverse()` with n = 22.
- Right: the value's reverse, over 1.81 to the seventh power, or over 484. Neither is near to having no inverse, and the second has only the exact coefficients 2 and -2. F64 finds both, and F32 applies `R(7)` correctly.
- Seen: none. Drawn values show it too: 1 of 4 products of twelve vectors in 12 axes, 2 of 6 products of three in 20 axes, and 4 of 12 products of two in 64.

**2. With F32, a plain rotation can't be applied or factored in 18 axes, even if the package made it.**
- Input: `R(9).apply(e0)` and `R(9).is_product_of_vectors()`.
- Right: `0.10497 e0 - 0.99448 e1` and true, as with F64. There's no boost or null axis here.
- Seen: `:not_a_versor` and false. The exponential of `0.7 (e0^e1 + e2^e3 + … + e16^e17)` is returned, and then fails in `apply` in the same way. So does `Versor.new(chain.value)`, where `chain` joins the nine factors by `then`, though NOTES.md says that a chain stays a versor.

**3. A float inverse of a few hundred terms takes minutes, and has a million terms of rounding.**
- Input: the inverse of `2 + a + b^c`, with n = 32, in F64 or F32.
- Right: 4,369 terms, none above grade three, in seconds at most. Fractions give that in 6 s. README.md says that an inverse drops what's only in the last few bits, and stays sparse.
- Seen: 147 s and 1,132,901 terms with F64, and about the same with F32. With F64, those above grade three are all under 1e-20, beside a largest term of 1.7e-4. With n = 28 it takes 46 s, and with n = 16 it already has 14,662 terms for 585.

**4. A user's own type that rounds is refused translations and blends that fractions get.**
- Input: `Rounded`, the wrapped F64 of tests/own_turns.tests, and the conformal translation B = (0.3 x + 0.1 y)^(u + v). Take the exponential of B, the logarithm of 1 + B, or the blend from 1 to 1 + B at 0.5. Or blend `1 + 0.1 (x^y + x^z + y^z)` with itself.
- Right: 1 + B, B, 1 + B / 2, and that rotation itself, as with fractions and F64. README.md says that such a type "gets what exact scalars do, even if it rounds". The series ends even for B as it's stored, since its coefficients on u and v are the same numbers.
- Seen: `:not_exact` for all four. Of the 1,000 translations in space whose coordinates are tenths from 0 to 0.9, 552 were refused.

**5. With two null axes, a short float motion that can be applied and inverted has no factors.**
- Input: `geometric_factors()` or `is_product_of_vectors()` on the exponential of `0.1 x^s + 0.001 y^r + 10 r^s` with F32, or of `0.00001 x^r + 0.0002 y^s + 5000 r^s` with F64. The algebra has just x, y, r and s.
- Right: factors, and true, as with fractions. NOTES.md excuses only a product that has no inverse and is millions long.
- Seen: none, and false. It's rare: 152 of 600,000 sparse exponentials, about a quarter of which were in algebras with two or more null axes.

**6. With a user's own scalars, parallel null vectors get the wrong refusal.** This one is minor.
- Input: the turn from `r` to `2 r`, from `u + v` to `2 u + 2 v`, or from `r` to `-2 r`, with `Rounded`.
- Right: the turn that moves nothing for the first two, which README.md promises "even if they square to zero", and `:opposite` for the third. Their squares are equal, so its exception for unequal lengths doesn't cover them. Since such a type has no signs, `:unequal_lengths` would do if README.md said so.
- Seen: `:no_turn`, which says that no steady motion joins them.

### For the owner to decide

- **The area between two nearly parallel float vectors is no blade, and its exponential may take minutes.** With F32 in 20 axes, take the outer product of (0.1, 0.2, …, 2) and the same vector with 0.001 added to each coordinate. `is_blade` says no, and I stopped the exponential of 100 times it after 200 s. With 0.01 added, it's a blade, and the exponential of 10 times it takes a millisecond. README.md allows both, since the value's rounding is more than a speck of it.
- **Printing can mislead.** With a complex scalar type, `x + (-1+2i) y` prints as `x - 1+2i y`. With axes named "1" and "2", the second axis prints just as the number 2 does.
