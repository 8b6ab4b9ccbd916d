// What a multivector of integers means, for claims to use: a coefficient for every blade, with no
// limit on its size. Nothing here runs.

part proofs/sums, proofs/dense_laws, proofs/both_sides, proofs/versors, proofs/motions
part proofs/series, proofs/turns

import ./basis { Blade, Metric, Product }
import ./divisors { Factor }

pub spec data Dense { coefficients: List<Int> } where coefficients.size == 1 << 64

pub spec fn blades() -> [Blade] {
  opaque

  claim result.size == 1 << 64, every i in 0..result.size { result[i] == i }

  range_list(0, 1 << 64).map(number => u64.of(number) else 0)
}

pub spec fn Dense.at(self, blade: Blade) -> Int {
  opaque
  @coefficients[blade]
}

pub spec fn of(coefficient: fn(Blade) -> Int) -> Dense {
  opaque

  claim every blade: Blade { result.at(blade) == coefficient(blade) }

  Dense { coefficients: blades().map(blade => coefficient(blade)) }
}

pub spec fn term(amount: Int, place: Blade) -> Dense {
  opaque

  claim every blade: Blade {
    result.at(blade) == if blade == place { amount } else { 0 }
  }

  of(blade => if blade == place { amount } else { 0 })
}

pub spec fn scalar(amount: Int) -> Dense { term(amount, 0) }

pub spec fn Dense.plus(self, other: Dense) -> Dense {
  opaque

  claim every blade: Blade { result.at(blade) == @at(blade) + other.at(blade) }

  of(blade => @at(blade) + other.at(blade))
}

pub spec fn Dense.scaled(self, factor: Int) -> Dense {
  opaque

  claim every blade: Blade { result.at(blade) == factor * @at(blade) }

  of(blade => factor * @at(blade))
}

pub spec fn Dense.is_multiple_of(self, other: Dense) -> Bool {
  any factor: Factor { other.scaled(factor.value) == self }
}

pub spec fn Dense.minus(self, other: Dense) -> Dense { @plus(other.scaled(-1)) }

// Each blade of this value reaches `blade` from just one blade of the other.
pub spec fn Dense.multiplied(self, product: Product, metric: Metric, other: Dense) -> Dense {
  opaque

  claim every blade: Blade {
    result.at(blade) == @product_at(product, metric, other, blade)
  }

  of(blade => @product_at(product, metric, other, blade))
}

pub spec fn Dense.product_at(
  self,
  product: Product,
  metric: Metric,
  other: Dense,
  blade: Blade,
) -> Int {
  opaque
  blades().sum(left => @at(left) * other.weight(product, metric, left, blade))
}

// The coefficient of `blade` in the product of the blade `left` and this value.
pub spec fn Dense.weight(self, product: Product, metric: Metric, left: Blade, blade: Blade) -> Int {
  opaque
  basis.sign(product, metric, left, left ^ blade) * @at(left ^ blade)
}

pub spec fn Dense.times(self, metric: Metric, other: Dense) -> Dense {
  @multiplied(:geometric, metric, other)
}

pub spec fn Dense.grade(self, grade: Int) -> Dense {
  opaque

  claim every blade: Blade {
    result.at(blade) == if basis.grade(blade) == grade { @at(blade) } else { 0 }
  }

  of(blade => if basis.grade(blade) == grade { @at(blade) } else { 0 })
}

pub spec fn Dense.reversed(self) -> Dense {
  opaque

  claim every blade: Blade {
    result.at(blade) == if basis.grade(blade) % 4 < 2 { @at(blade) } else { -@at(blade) }
  }

  of(blade => if basis.grade(blade) % 4 < 2 { @at(blade) } else { -@at(blade) })
}

pub spec fn Dense.involuted(self) -> Dense {
  opaque

  claim every blade: Blade {
    result.at(blade) == if basis.grade(blade) % 2 == 0 { @at(blade) } else { -@at(blade) }
  }

  of(blade => if basis.grade(blade) % 2 == 0 { @at(blade) } else { -@at(blade) })
}

pub spec fn Dense.dual(self, whole: Blade) -> Dense {
  opaque

  claim every blade: Blade {
    result.at(blade) == basis.outer_sign(blade ^ whole, blade) * @at(blade ^ whole)
  }

  of(blade => basis.outer_sign(blade ^ whole, blade) * @at(blade ^ whole))
}

pub spec fn Dense.undual(self, whole: Blade) -> Dense {
  opaque

  claim every blade: Blade {
    result.at(blade) == basis.outer_sign(blade, blade ^ whole) * @at(blade ^ whole)
  }

  of(blade => basis.outer_sign(blade, blade ^ whole) * @at(blade ^ whole))
}

pub spec fn Dense.is_within(self, whole: Blade) -> Bool {
  every blade: Blade { @at(blade) == 0 or basis.is_within(blade, whole) }
}

// This is `==`, in a form that can be proved a blade at a time.
pub spec fn Dense.matches(self, other: Dense) -> Bool {
  claim result == (self == other) by {
    if result { equal_by_blades(self, other) }
  }

  every blade: Blade { @at(blade) == other.at(blade) }
}

proof fn equal_by_blades(x: Dense, y: Dense) {
  require every blade: Blade { x.at(blade) == y.at(blade) }

  claim x == y
}
