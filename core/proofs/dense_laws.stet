// The laws of algebra that dense values obey.

part of dense

pub proof fn only_one_blade_counts(place: Blade, amount: fn(Blade) -> Int) {
  require every blade: Blade { blade == place or amount(blade) == 0 }

  claim blades().sum(blade => amount(blade)) == amount(place)

  sum_differs_at(blades(), place, blade => amount(blade), _ => 0)
}

pub proof fn terms_multiply(metric: Metric, a: Blade, b: Blade) {
  claim term(1, a)
    .times(metric, term(1, b))
    .matches(term(basis.sign(:geometric, metric, a, b), a ^ b))

  prove every blade: Blade {
    term(1, a).product_at(:geometric, metric, term(1, b), blade)
      == term(1, b).weight(:geometric, metric, a, blade)
  } by {
    only_one_blade_counts(
      a,
      left => term(1, a).at(left) * term(1, b).weight(:geometric, metric, left, blade),
    )
  }

  prove every blade: Blade { (a ^ blade == b) == (blade == a ^ b) }
}

pub proof fn axes_swap(metric: Metric, i: Int, j: Int) {
  require 0 <= i < basis.max_axes, 0 <= j < basis.max_axes, i != j

  spec (a, b) = (term(1, basis.axis(i)), term(1, basis.axis(j)))

  claim a.times(metric, b).matches(b.times(metric, a).scaled(-1))
  claim a.times(metric, b).at(basis.axis(i) ^ basis.axis(j)) != 0

  basis.axes_anticommute(metric, basis.axis(min(i, j)), max(i, j))
  terms_multiply(metric, basis.axis(i), basis.axis(j))
  terms_multiply(metric, basis.axis(j), basis.axis(i))
  prove basis.axis(i) ^ basis.axis(j) == basis.axis(j) ^ basis.axis(i)
}
