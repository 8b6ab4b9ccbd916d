# multivector

Sparse multivectors for geometric algebra, as a Stet package. SPEC.md says what it's for.
