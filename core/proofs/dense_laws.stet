// The laws of algebra that dense values obey.

part of dense

pub proof fn terms_multiply(metric: Metric, a: Blade, b: Blade) {
  claim term(1, a)
    .times(metric, term(1, b))
    .matches(term(basis.sign(:geometric, metric, a, b), a ^ b))

  prove every blade: Blade {
    term(1, a).product_at(:geometric, metric, term(1, b), blade)
      == term(1, b).weight(:geometric, metric, a, blade)
  } by {
    only_one_blade_counts(
      a,
      left => term(1, a).at(left) * term(1, b).weight(:geometric, metric, left, blade),
    )
  }

  prove every blade: Blade { (a ^ blade == b) == (blade == a ^ b) }
}

pub proof fn axes_swap(metric: Metric, i: Int, j: Int) {
  require 0 <= i < basis.max_axes, 0 <= j < basis.max_axes, i != j

  spec (a, b) = (term(1, basis.axis(i)), term(1, basis.axis(j)))

  claim a.times(metric, b).matches(b.times(metric, a).scaled(-1))
  claim a.times(metric, b).at(basis.axis(i) ^ basis.axis(j)) != 0

  basis.axes_anticommute(metric, basis.axis(min(i, j)), max(i, j))
  terms_multiply(metric, basis.axis(i), basis.axis(j))
  terms_multiply(metric, basis.axis(j), basis.axis(i))
  prove basis.axis(i) ^ basis.axis(j) == basis.axis(j) ^ basis.axis(i)
}

pub proof fn products_associate(metric: Metric, x: Dense, y: Dense, z: Dense) {
  claim x.times(metric, y).times(metric, z).matches(x.times(metric, y.times(metric, z)))

  (xy, yz) = (x.times(metric, y), y.times(metric, z))
  prove every blade: Blade {
    xy.product_at(:geometric, metric, z, blade) == x.product_at(:geometric, metric, yz, blade)
  } by {
    prove every a: Blade {
      yz.weight(:geometric, metric, a, blade) == blades()
        .sum(b => y.weight(:geometric, metric, a, b) * z.weight(:geometric, metric, b, blade))
    } by {
      weights_multiply(metric, y, z, a, blade)
    }

    sums_regroup(
      a => x.at(a),
      (a, b) => y.weight(:geometric, metric, a, b),
      b => z.weight(:geometric, metric, b, blade),
      b => xy.at(b),
      a => yz.weight(:geometric, metric, a, blade),
    )
  }
}

// This is associativity where the first of the three is the blade `a`.
proof fn weights_multiply(metric: Metric, y: Dense, z: Dense, a: Blade, blade: Blade) {
  claim y.times(metric, z).weight(:geometric, metric, a, blade) == blades()
    .sum(b => y.weight(:geometric, metric, a, b) * z.weight(:geometric, metric, b, blade))

  sign = basis.sign(:geometric, metric, a, a ^ blade)
  prove every b: Blade {
    y.weight(:geometric, metric, a, b) * z.weight(:geometric, metric, b, blade)
      == sign * (y.at(b ^ a) * z.weight(:geometric, metric, b ^ a, a ^ blade))
  } by {
    weights_associate(metric, y, z, a, b, blade)
  }

  sums_shuffle(
    a,
    b => sign * (y.at(b) * z.weight(:geometric, metric, b, a ^ blade)),
    b => y.weight(:geometric, metric, a, b) * z.weight(:geometric, metric, b, blade),
  )
  sum_scaled(
    blades(),
    sign,
    b => y.at(b) * z.weight(:geometric, metric, b, a ^ blade),
    b => sign * (y.at(b) * z.weight(:geometric, metric, b, a ^ blade)),
  )
}

proof fn weights_associate(metric: Metric, y: Dense, z: Dense, a: Blade, b: Blade, blade: Blade) {
  claim y.weight(:geometric, metric, a, b) * z.weight(:geometric, metric, b, blade)
    == basis.sign(:geometric, metric, a, a ^ blade)
      * (y.at(b ^ a) * z.weight(:geometric, metric, b ^ a, a ^ blade))

  prove b ^ a == a ^ b and a ^ (a ^ b) == b by bits
  prove (a ^ b) ^ (a ^ blade) == b ^ blade and (a ^ b) ^ (b ^ blade) == a ^ blade by bits

  basis.signs_associate(:geometric, metric, a, a ^ b, b ^ blade)
}

pub proof fn scalars_scale(metric: Metric, amount: Int, x: Dense) {
  claim scalar(amount).times(metric, x).matches(x.scaled(amount))
  claim x.times(metric, scalar(amount)).matches(x.scaled(amount))

  prove every blade: Blade {
    scalar(amount).product_at(:geometric, metric, x, blade) == amount * x.at(blade)
  } by {
    basis.scalars_have_no_sign(metric, blade)
    only_one_blade_counts(0, a => scalar(amount).at(a) * x.weight(:geometric, metric, a, blade))
  }

  prove every blade: Blade {
    x.product_at(:geometric, metric, scalar(amount), blade) == amount * x.at(blade)
  } by {
    prove every a: Blade {
      a == blade or scalar(amount).weight(:geometric, metric, a, blade) == 0
    }

    prove scalar(amount).weight(:geometric, metric, blade, blade) == amount
  }
}

pub proof fn multiples_come_out(metric: Metric, factor: Int, x: Dense, y: Dense) {
  claim x.scaled(factor).times(metric, y) == x.times(metric, y).scaled(factor)
  claim x.times(metric, y.scaled(factor)) == x.times(metric, y).scaled(factor)

  scalars_scale(metric, factor, x)
  scalars_scale(metric, factor, y)
  scalars_scale(metric, factor, x.times(metric, y))
  products_associate(metric, scalar(factor), x, y)
  products_associate(metric, x, y, scalar(factor))
}

proof fn both_multiples_come_out(metric: Metric, factor: Int, x: Dense, y: Dense) {
  claim x.scaled(factor)
    .times(metric, y.scaled(factor))
    .matches(x.times(metric, y).scaled(factor * factor))

  multiples_come_out(metric, factor, x, y.scaled(factor))
  multiples_come_out(metric, factor, x, y)
}

pub proof fn is_a_multiple(multiple: Dense, factor: Factor, x: Dense) {
  require x.scaled(factor.value).matches(multiple)

  claim multiple.is_multiple_of(x)
}

proof fn multiples_cancel(factor: Int, x: Dense, y: Dense) {
  require factor != 0

  claim (x.scaled(factor) == y.scaled(factor)) == x.matches(y)
}

proof fn differences_distribute(metric: Metric, x: Dense, y: Dense, z: Dense) {
  claim x.minus(y).times(metric, z).matches(x.times(metric, z).minus(y.times(metric, z)))
  claim z.times(metric, x.minus(y)).matches(z.times(metric, x).minus(z.times(metric, y)))

  prove every blade: Blade {
    x.minus(y).product_at(:geometric, metric, z, blade)
      == x.product_at(:geometric, metric, z, blade) - y.product_at(:geometric, metric, z, blade)
  } by {
    sums_combine(
      1,
      a => x.at(a) * z.weight(:geometric, metric, a, blade),
      -1,
      a => y.at(a) * z.weight(:geometric, metric, a, blade),
      a => x.minus(y).at(a) * z.weight(:geometric, metric, a, blade),
    )
  }

  prove every blade: Blade {
    z.product_at(:geometric, metric, x.minus(y), blade)
      == z.product_at(:geometric, metric, x, blade) - z.product_at(:geometric, metric, y, blade)
  } by {
    sums_combine(
      1,
      a => z.at(a) * x.weight(:geometric, metric, a, blade),
      -1,
      a => z.at(a) * y.weight(:geometric, metric, a, blade),
      a => z.at(a) * x.minus(y).weight(:geometric, metric, a, blade),
    )
  }
}

// The scalar part of a product doesn't depend on its order.
proof fn scalar_parts_commute(metric: Metric, x: Dense, y: Dense) {
  claim x.times(metric, y).at(0) == y.times(metric, x).at(0)

  sum_same(
    blades(),
    a => x.at(a) * y.weight(:geometric, metric, a, 0),
    a => y.at(a) * x.weight(:geometric, metric, a, 0),
  )
}

proof fn no_pair_reaches(metric: Metric, x: Dense, y: Dense, blade: Blade) {
  require every a: Blade { x.at(a) == 0 or y.at(a ^ blade) == 0 }

  claim x.product_at(:geometric, metric, y, blade) == 0

  sum_bounds(blades(), a => x.at(a) * y.weight(:geometric, metric, a, blade), 0, 0)
}

proof fn products_stay_within(metric: Metric, whole: Blade, x: Dense, y: Dense) {
  require x.is_within(whole), y.is_within(whole)

  claim x.times(metric, y).is_within(whole)

  prove every blade: Blade {
    if not basis.is_within(blade, whole) { x.product_at(:geometric, metric, y, blade) == 0 }
  } by {
    no_pair_reaches(metric, x, y, blade)
  }
}

// A product is also a sum over the blades of its second value.
proof fn products_by_columns(metric: Metric, x: Dense, y: Dense, blade: Blade) {
  claim x.times(metric, y).at(blade)
    == blades().sum(b => y.at(b) * (basis.sign(:geometric, metric, b ^ blade, b) * x.at(b ^ blade)))

  prove every b: Blade { (b ^ blade) ^ blade == b }

  sums_shuffle(
    blade,
    a => x.at(a) * y.weight(:geometric, metric, a, blade),
    b => y.at(b) * (basis.sign(:geometric, metric, b ^ blade, b) * x.at(b ^ blade)),
  )
}

proof fn products_add_up(metric: Metric, x: Dense, y: Dense, blade: Blade) {
  claim x.times(metric, y).at(blade)
    == blades().sum(b => y.at(b) * x.times(metric, term(1, b)).at(blade))

  prove every b: Blade {
    x.times(metric, term(1, b)).at(blade)
      == basis.sign(:geometric, metric, b ^ blade, b) * x.at(b ^ blade)
  } by {
    products_by_columns(metric, x, term(1, b), blade)
    only_one_blade_counts(
      b,
      c => term(1, b).at(c) * (basis.sign(:geometric, metric, c ^ blade, c) * x.at(c ^ blade)),
    )
  }

  sum_same(
    blades(),
    b => y.at(b) * x.times(metric, term(1, b)).at(blade),
    b => y.at(b) * (basis.sign(:geometric, metric, b ^ blade, b) * x.at(b ^ blade)),
  )
}

proof fn products_reverse(metric: Metric, x: Dense, y: Dense) {
  claim x.times(metric, y).reversed().matches(y.reversed().times(metric, x.reversed()))

  prove every blade: Blade {
    y.reversed().product_at(:geometric, metric, x.reversed(), blade)
      == basis.reversal_sign(blade) * x.times(metric, y).at(blade)
  } by {
    prove every b: Blade {
      y.reversed().at(b) * x.reversed().weight(:geometric, metric, b, blade)
        == basis.reversal_sign(blade)
          * (y.at(b) * (basis.sign(:geometric, metric, b ^ blade, b) * x.at(b ^ blade)))
    } by {
      pairs_reverse(metric, x, y, b, blade)
    }

    products_by_columns(metric, x, y, blade)
    sum_scaled(
      blades(),
      basis.reversal_sign(blade),
      b => y.at(b) * (basis.sign(:geometric, metric, b ^ blade, b) * x.at(b ^ blade)),
      b => y.reversed().at(b) * x.reversed().weight(:geometric, metric, b, blade),
    )
  }
}

proof fn pairs_reverse(metric: Metric, x: Dense, y: Dense, b: Blade, blade: Blade) {
  claim y.reversed().at(b) * x.reversed().weight(:geometric, metric, b, blade)
    == basis.reversal_sign(blade)
      * (y.at(b) * (basis.sign(:geometric, metric, b ^ blade, b) * x.at(b ^ blade)))

  prove (b ^ blade) ^ b == blade by bits

  basis.signs_reverse(metric, b ^ blade, b)
}

pub proof fn scalar_products_are_parts(metric: Metric, x: Dense, y: Dense) {
  claim x.multiplied(:scalar, metric, y).at(0) == x.times(metric, y).at(0)

  sum_same(
    blades(),
    a => x.at(a) * y.weight(:scalar, metric, a, 0),
    a => x.at(a) * y.weight(:geometric, metric, a, 0),
  )
}

proof fn involutions_keep_scalar_products(metric: Metric, x: Dense, y: Dense) {
  claim x.involuted().times(metric, y.involuted()).at(0) == x.times(metric, y).at(0)

  sum_same(
    blades(),
    a => x.involuted().at(a) * y.involuted().weight(:geometric, metric, a, 0),
    a => x.at(a) * y.weight(:geometric, metric, a, 0),
  )
}
