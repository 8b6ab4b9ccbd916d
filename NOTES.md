# Notes

## Open questions
None.

## Rules that always hold
1. Each axis squares to what I declared, and swapping two different axes changes the sign.
2. With integer scalars, it never matters how I bracket a geometric or an outer product.
3. The outer product of dependent vectors is zero.
4. With exact scalars, an inverse that I'm given multiplies back to one, from either side.
5. The factors that I'm given are vectors, and rebuild my value: exactly with exact scalars, and within the promised error with floats.
6. A reflection or a rotation never changes a length, an angle or a grade. With floats, a strong boost loses accuracy, and a stronger one is refused. Exponentials, logarithms, blends and turns share that limit, which README.md gives in figures.
7. An integer answer is never wrapped or rounded. If it can't be exact, I'm told.
8. A float value that's accepted as a blade or a product of vectors without its specks is accepted with them, whatever their grades. A speck is a term that's within the promised error of zero, beside the largest term with no more null axes than it has. So `1e-17 + x^w` has no speck, and is no blade.
9. The exponential of a logarithm that I'm given is a multiple of my rotation: exactly with exact scalars, and within the promised error with floats. A strong boost's logarithm may miss that error before it's refused.
10. A logarithm turns by at most half a turn in each of its planes.
11. A blend acts as its first motion at 0 and its second at 1. It fails, whatever t is, where the logarithm between them does.
12. A turn that I'm given takes my first vector to a positive multiple of my second: exactly with exact scalars, and within the promised error with floats, but for the strong boosts of rule 6. On a null axis, that error is relative to the longest distance involved, which for nearly opposite planes is where they meet.
13. A turn moves in the plane of its two vectors, the short way, and leaves alone whatever is at right angles to both. Vectors that point the same way give the turn that moves nothing, and opposite ones have a failure of their own.
14. With either size of float, a rotation whose axes all square to one can be inverted, applied and factored, so long as the answer fits. An inverse doesn't fit if it's too near zero for a float to keep the promised error.

## Other rules
- "A pure product of vectors" means both kinds: the outer one (a blade) and the geometric one. The package tests for each and factors each.
- `inner` is the symmetric inner product: it keeps the part whose grade is the difference of the two grades, scalars included. Both contractions and the scalar product have their own names.
- `dual` is the complement, which ignores the squares and can always be undone. `metric_dual` multiplies by the whole space.
- An algebra has 0 to 64 axes.
- An axis's name can't be blank or repeated. Two algebras with the same axes in the same order are the same algebra.
- `term` and `coefficient` take axes in any order, with the sign that it implies, and refuse a repeated axis.
- Zero and the other scalars count as products of no vectors, of both kinds.
- Outer factors needn't be at right angles or of unit length, and geometric factors needn't be the fewest.
- With integers, geometric factors may come with a divisor, which divides their product exactly.
- A vector reflects in the mirror at right angles to it. `apply` refuses a value that has no inverse, or that doesn't act as a product of vectors does.
- Specks of a value's own grade, or for a product of vectors its own parity, are kept if it passes with them, so a very small turn still turns. Otherwise they're all dropped together. So a value may be refused if it needs some specks and is spoiled by others, which takes both to be near the promised error.
- In a float versor with hundreds of large terms, a stray term of a few times the promised error may pass for their rounding.
- A value with an infinity or a NaN has no inverse or factors, and isn't a versor. Nor has a float value an inverse if it's within rounding error of having none.
- With floats, an inverse and the product of geometric factors usually leave out terms that are within the last few bits of the numbers that made them, so they're as sparse as exact ones. README.md says which inverses may not be.
- With floats, a chain made by `then` stays a versor, however long it is. Rounding still adds up in its angles and distances.
- A float chain that uses more than six axes drops the rounding that would take it out of its links' one plane. A turn in another plane is kept, however small it is, unless it's within the last few bits of larger motions that have cancelled on each of its axes. Rounding that can't be told from such a turn is kept too, and the chain is then slow. That can happen with two or more null axes, or with links that aren't within an eighth of the promised error of one plane, such as an F32 product of two mirrors that are a thousandth of a radian apart.
- A float versor may be refused if its lengths on two null axes overflow when they're multiplied.
- With floats, `geometric_factors` may miss the factors of a product that has no inverse and is millions long on two or more null axes. It misses a few in a million of those, and no mend is known. With two or more null axes, it also misses about one in a thousand short, sparse exponentials, though they can be applied and inverted.
- A long translation can hide a fault within a value's own grade, so `x^y + 1e12 z^w` is a blade, as the meeting of two parallel float planes has to be. In the same way, `1 + 1e12 v^w`, with both axes null, gets the geometric factors of `1e12 v^w`.
- Rounding that isn't a speck is refused. So with two null axes and coordinates of 1e12 on them, most products `m v m` of vectors are no blade.
- Where every axis squares to zero, an exponential can be applied, chained and inverted, but has no factors, since `1 + a^b` is no product of such vectors.
- A screw that passes as a blade, such as `π/4 x^y + 1e12 z^w`, keeps the higher grades of its exponential, if leaving them out would cost anything near the promised error. Past ten revolutions, a second motion that's a speck beside the angle counts as rounding. So does one in the last few bits of the product of two long translations on different null axes.
- A float exponential drops the specks of a value that uses more than six axes, unless they'd be more than specks of the answer.
- A float logarithm keeps a rotation's specks if it can, so a very small turn is read back. Otherwise it drops them all, and their axes don't count toward its limit.
- With integers, a blend needs a whole logarithm, but not a whole exponential, since any multiple of a motion will do.
- If long translations cancel in a float chain, what's left of them is rounding, and its logarithm leads back to it only to within that rounding.
- A rotation whose squared norm is negative fails as having no logarithm, even with exact scalars.
- Two float vectors that both square to zero within their last few bits, and point the same way within the promised error, give the turn that moves nothing.
- Two float vectors that count as opposite but for their null axes have no turn, though rounding may make their planes meet.
- A turn is refused with `:no_turn` if no steady motion makes it, even where a rotation does, as from `4 u` to `-5 u + 3 v`, where u squares to one and v to minus one.
- With floats, `apply` gives an infinity just for a coefficient that doesn't fit, and doesn't fail.
- With a user's scalars that round, a chain or a series drops each term whose sum cancels to its last few bits. So a conformal translation that's millions long, and too strong to apply, can hide a turn in an exponential.
- With those scalars, an exponential or a logarithm keeps a value's specks if its series ends with them, and otherwise drops them. If the specks are its only motion, they're kept.
