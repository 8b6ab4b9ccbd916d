# Notes

## Open questions
- **Should a long translation hide a fault within a blade's own grade?** A stray term is to be judged against terms with no more null axes, and by that rule `x^y + 1e12 z^w` is no blade. But two parallel float planes meet in a value of just that form, which is a blade but for rounding, so rule 8 wins and both are blades. In the same way, `1 + 1e12 v^w`, with both axes null, gets the geometric factors of `1e12 v^w`, which meet rule 5.
- **Should rounding in another grade be forgiven where the rule for specks can't tell it from a fault?** `1e-17 + x^w` is refused, since it's a multiple of a long translation. So is rounding in a term with two null axes, if it's large beside a value whose real terms have only one. Both could be blades but for rounding, and the second is common: with two null axes and coordinates of 1e12 on them, nine in ten products `m v m` of vectors are no blade. I followed the rule for specks, since accepting them would let a long translation hide a fault.
- **Should a strong boost be refused, or moved less accurately?** Today it's both, by its strength, which is its largest coefficient, squared, over its squared norm. `apply` loses about as many digits as that has, so it can pass the promised error and break rule 6 with no failure. From 1e10, or 1e4 for F32, the versor is refused as having no inverse. A translation in a conformal algebra is such a boost, so F32 refuses one longer than 200. The alternatives are to refuse sooner, or to let the caller choose the error.
- **Should `geometric_factors` be complete where 2 is zero?** Modulo 2, it misses about one product in eight, and `is_product_of_vectors` then says no. The alternatives are another search, or to rule out such scalars.

## Rules that always hold
1. Each axis squares to what I declared, and swapping two different axes changes the sign.
2. With integer scalars, it never matters how I bracket a geometric or an outer product.
3. The outer product of dependent vectors is zero.
4. With exact scalars, an inverse that I'm given multiplies back to one, from either side.
5. The factors that I'm given are vectors, and rebuild my value: exactly with exact scalars, and within the promised error with floats.
6. A reflection or a rotation never changes a length, an angle or a grade.
7. An integer answer is never wrapped or rounded. If it can't be exact, I'm told.
8. A float value that's a blade or a product of vectors but for rounding is accepted as one, whatever grade the rounding falls in.

## Other rules
- "A pure product of vectors" means both kinds: the outer one (a blade) and the geometric one. The package tests for each and factors each.
- `inner` is the symmetric inner product: it keeps the part whose grade is the difference of the two grades, scalars included. Both contractions and the scalar product have their own names.
- `dual` is the complement, which ignores the squares and can always be undone. `metric_dual` multiplies by the whole space.
- An algebra has 0 to 64 axes.
- An axis's name can't be blank or repeated. Two algebras with the same axes in the same order are the same algebra.
- `term` and `coefficient` take axes in any order, with the sign that it implies, and refuse a repeated axis.
- Zero and the other scalars count as products of no vectors, of both kinds.
- Outer factors needn't be at right angles or of unit length, and geometric factors needn't be the fewest.
- With integers, geometric factors may come with a divisor, which divides their product exactly.
- A vector reflects in the mirror at right angles to it. `apply` refuses a value that has no inverse, or that doesn't act as a product of vectors does.
- Specks of a value's own grade, or for a product of vectors its own parity, are kept if it passes with them, so a very small turn still turns. Otherwise they're all dropped together. So a value may be refused if it needs some specks and is spoiled by others, which takes both to be near the promised error.
- A value with an infinity or a NaN has no inverse or factors, and isn't a versor. Nor has a float value an inverse if it's within rounding error of having none.
- With floats, an inverse and the product of geometric factors usually leave out terms that are within the last few bits of the numbers that made them, so they're as sparse as exact ones.
- With floats, a chain made by `then` stays a versor, however long it is. Rounding still adds up in its angles and distances.
- A float versor may be refused if its lengths on two null axes overflow when they're multiplied.
- With floats, `geometric_factors` may miss the factors of a product that has no inverse and is millions long on two or more null axes. It misses a few in a million of those, which falls short of rule 8, and no mend is known.
- With scalars in which 2 or 3 is zero, `geometric_factors` may miss factors that exist.
