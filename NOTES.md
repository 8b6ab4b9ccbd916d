# Notes

README.md explains the words used here, such as speck and promised error.

## Open questions
None.

## Rules that always hold
1. Each axis squares to what I declared, and swapping two different axes changes the sign.
2. With integer scalars, it never matters how I bracket a geometric or an outer product.
3. The outer product of dependent vectors is zero.
4. With exact scalars, an inverse that I'm given multiplies back to one, from either side.
5. The factors that I'm given are vectors, and rebuild my value: exactly with exact scalars, and within the promised error with floats.
6. A reflection or a rotation never changes a length, an angle or a grade. With floats, a strong boost loses accuracy, and a stronger one is refused. Exponentials, logarithms, blends and turns share that limit, which README.md gives in figures.
7. An integer answer is never wrapped or rounded. If it can't be exact, I'm told.
8. A float value that's accepted as a blade or a product of vectors without its specks is accepted with them, whatever their grades.
9. The exponential of a logarithm that I'm given is a multiple of my rotation: exactly with exact scalars, and within the promised error with floats, but for the strong boosts of rule 6.
10. A logarithm turns by at most half a turn in each of its planes.
11. A blend acts as its first motion at 0 and its second at 1. It fails, whatever t is, where the logarithm between them does.
12. A turn that I'm given takes my first vector to a positive multiple of my second: exactly with exact scalars, and within the promised error with floats, but for the strong boosts of rule 6. On a null axis, that error is relative to the longest distance involved, which for nearly opposite planes is where they meet.
13. A turn moves in the plane of its two vectors, the short way, and leaves alone whatever is at right angles to both. Vectors that point the same way give the turn that moves nothing, and opposite ones have a failure of their own.
14. With either size of float, a rotation whose axes all square to one can be inverted, applied and factored, so long as the answer fits. An inverse doesn't fit if it's too near zero for a float to keep the promised error.

## Other rules

### In general
- Two algebras with the same axes in the same order are the same algebra.
- `term` and `coefficient` take axes in any order, with the sign that it implies, and refuse a repeated axis.
- `inner` is the symmetric inner product: it keeps the part whose grade is the difference of the two grades, scalars included.
- `dual` is the complement, which ignores the squares and can always be undone. `metric_dual` multiplies by the whole space.
- Zero and the other scalars count as both outer and geometric products of no vectors.
- Outer factors needn't be at right angles or of unit length. Geometric factors needn't be the fewest, and with integers they may come with a divisor, which divides their product exactly.
- A vector reflects in the mirror at right angles to it.
- Where every axis is null, an exponential can be applied, chained and inverted, but has no factors, since `1 + a^b` is no product of such vectors.
- A rotation whose squared norm is negative fails as having no logarithm, even with exact scalars.
- With integers, a blend needs a whole logarithm, but not a whole exponential, since any multiple of a motion will do.
- A turn is refused with `:no_turn` even where a rotation makes it, if no steady motion does, as from `4 u` to `-5 u + 3 v`.

### With scalars that round
- **Specks are kept where they can be,** so a very small turn still turns, and its logarithm is read back. Otherwise they're all dropped together. So a value may be refused if it needs some specks and is spoiled by others, which takes both to be near the promised error.
  - A blade keeps those of its own grade, and a product of vectors those of its own parity, if it passes with them.
  - A float exponential in more than six axes drops them, unless they'd be more than specks of the answer.
  - With a user's scalars, an exponential or a logarithm keeps them if its series ends with them, or if they're its only motion.
- **Large numbers can hide a fault that's more than a speck.**
  - A long translation can hide one within a value's own grade, so `x^y + 1e12 z^w` is a blade, as the meeting of two parallel float planes has to be. Such a screw keeps the higher grades of its exponential, if leaving them out would cost anything near the promised error.
  - Past ten revolutions, a second motion that's a speck beside the angle counts as rounding.
  - In a float versor with hundreds of large terms, a stray term of a few times the promised error may pass for their rounding.
- **Two or more null axes cost floats more.** Here r and s are null.
  - A versor may be refused if its lengths on two of them overflow when they're multiplied.
  - `geometric_factors` misses a few in a million products that have no inverse and are millions long on them, and no mend is known. It also misses about one in a thousand short, sparse exponentials, though they can be applied and inverted.
  - `1 + 1e12 r^s` gets the geometric factors of `1e12 r^s`.
  - With coordinates of 1e12 on them, most products `m v m` of vectors are no blade, since their rounding isn't a speck.
  - In an exponential, a second motion counts as rounding if it's in the last few bits of the product of long translations on r and on s.
- **A float chain made by `then` stays a versor,** however long it is, though rounding adds up in its angles and distances.
  - If long translations cancel in it, what's left of them is rounding, and its logarithm leads back to it only to within that.
  - In more than six axes, it drops the rounding that would take it out of its links' one plane. A turn in another plane is kept, however small it is, unless it's within the last few bits of larger motions that have cancelled on each of its axes.
  - Rounding that can't be told from such a turn is kept too, and the chain is then slow. That can happen with two or more null axes, or with links that aren't within an eighth of the promised error of one plane, such as an F32 product of two mirrors that are a thousandth of a radian apart.
- With a user's scalars, a chain or a series drops each term whose sum cancels to its last few bits. So a conformal translation that's millions long, and too strong to apply, can hide a turn in an exponential.
- A value with an infinity or a NaN has no inverse or factors. Nor has a float value an inverse if it's within rounding error of having none.
- With floats, `apply` gives an infinity just for a coefficient that doesn't fit, and doesn't fail.
- Two float vectors that are both null within their last few bits, and point the same way within the promised error, give the turn that moves nothing. Two that count as opposite but for their null axes have no turn, though rounding may make their planes meet.
