# Reviews

## 2027-01-08, at 2592fd7

I called the package from a built program, and compared it with a separate model in fractions and in floats of 50 digits or more.

- About 29,000 exact turns, with their refusals, and 17,000 products of vectors to factor and invert, at scales from 1e-200 to 1e200. All were right.
- About 30,000 float turns (any angle, nearly parallel, nearly opposite, long on null axes), 20,000 float inverses, 5,700 blends of chained turns, and 4,700 exponentials and logarithms with tied angles and half turns. They showed only the gaps listed last.
- The largest and smallest floats, and the same calls in 8 to 64 axes. These showed four bugs, all with floats.

I read the code for a user's own scalars, but didn't run it.

### Bugs, worst first

In the first two, all n axes square to one, `a` is (1, 1, …, 1), `b` is (1, 2, …, n), and `turn` is `a.turn_to(b)`. The scalars are F64.

**1. A chained or blended float turn takes minutes to apply in 28 axes.**
- Input: `turn.then(turn).apply(a)`, with n = 28.
- Right: well under a second. A turn is to be "ready to apply, chain or blend", and this chain is still a turn in one plane. `turn.apply(turn.apply(a))` takes 0.05 s. With fractions, chaining the turn from `b` to (n, …, 2, 1) and applying it takes 0.06 s.
- Seen: 172 s. With n = 20 it's 1.7 s, and with n = 24 it's 23 s, or 15 s with F32. There the chain has 10,667 terms to the turn's 277, and each extra one is under 1e-17. Applying `turn.blend(turn.inverse(), 0.25)` takes 14 s with n = 24.
- `turn.then(turn)` alone takes 39 s with n = 48. With n = 64 I stopped it after five minutes, though `turn.value.times(turn.value)` takes 0.3 s.

**2. A blend between two nearly equal turns takes minutes in 26 axes.**
- Input: `turn.blend(a.turn_to(c), 0.5)`, with n = 26, where `c` is `b` with 1.000001 as its first coordinate. Nothing is applied.
- Right: under a second. The motion between them is in one plane, and with n = 24 and 1.001 the same call takes 0.3 s.
- Seen: 203 s, and 68 s with n = 24. With n = 20, it takes 0.07 s for 1.0001 and 10 s for 1.00001. The logarithm between them is slow too: 2.7 s with n = 20 and 1.000001.

**3. In many mixed axes, an F32 boost far past the limit is accepted, and changes lengths.**
- Input: F32, with 22 axes e0 to e21 that square to one, and then 22 that square to minus one. `m` is 1 on each of the first 22, and 0.99999 on the rest. `k` is `m` with every second coordinate negated, from e1 on. Call `Versor.new(m).then(Versor.new(k)).apply(e0 - e2)`, or `k.times(m).apply(e0 - e2)`.
- Right: `:not_invertible`. Its strength is 2e7, and README.md says that any F32 boost is refused from 1e4. Failing that, `e0 - e2`, which is at right angles to both mirrors.
- Seen: `0.8286 e0 - 0.8286 e2`, with no failure. With 20 axes of each sign and 0.9999, the strength is 250,000 and the factor is 0.946.

**4. A turn takes a vector near the largest float to infinity.** This one is minor.
- Input: `from.turn_to(y).apply(from)`, where `from` is `2e38 x` with F32, or `1e308 x` with F64.
- Right: `2e38 y` or `1e308 y`, which fit. A turn is to arrive "however long or short the vectors are".
- Seen: an infinite coefficient on y, with no failure.

### For the owner to decide

README.md or NOTES.md allows each of these, but a user could be hurt. Here x, y, z and u square to one, v, p and q to minus one, and w to zero.

- **A boost that shrinks its vector misses the promised error long before it's refused.** With F32, the turn from `100.005 u + 60 p + 80 q` to `u` has a strength of only 50, and lands 4e-4 off. From `2000.00025 u + 1200 p + 1600 q` it lands on `1.06 u - 0.07 p - 0.04 q`.
- **A turn from a distant plane to a near one loses the near one's place,** since the error is relative to the largest number involved. With F32, the turn from `0.6 x + 0.8 y + 10000 w` to `x + w` lands on `x + 0.9995 w`.
- **Nearly opposite planes do too.** With F64, the turn from `3 x + 4 y + w` to `-2.99999996 x - 4.00000003 y + 2 w` lands on `1.99999997 w`. README.md says so, but rule 12 in NOTES.md makes no such exception.
- **Two distant conformal planes at right angles get the turn that moves nothing.** With F32, that's so from `x + d (u + v)` to `y + d (u + v)` where d is 100,000. Where it's 30,000, they're refused.
- **A turn that's given may not blend.** With two null axes and long coordinates on them, 59 of my drawn turns failed with `:logarithm_not_found`. Yet `4 u` to `-5 u + 3 v` is refused just because it wouldn't blend.
- **A plain rotation may get no logarithm.** The exponential of `x^y + 0.5 p^q` fails with `:logarithm_not_found`.
- **Long coordinates on several null axes cost accuracy.** With F32, half a turn taken twice was up to 1% off the whole turn, and two inverses were 1.4e-4 off, relative to the answer's largest term.
- **Float factors can drop a whole turn.** `x^y + 1e12 z^w` is a blade, whose factors rebuild only `1e12 z^w`.
