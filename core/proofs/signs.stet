// The laws of basis blades. The first three are enough to fix every sign of the geometric product.

part of basis

pub proof fn axes_square_as_declared(metric: Metric, index: Int) {
  require 0 <= index < max_axes

  spec one = axis(index)
  spec square = if metric.null & one != 0 { 0 } else if metric.negative & one != 0 { -1 } else { 1 }

  claim sign(:geometric, metric, one, one) == square
}

// A blade is the product of its axes in order, and swapping two axes changes the sign.
pub proof fn axes_anticommute(metric: Metric, earlier: Blade, index: Int) {
  require 0 <= index < max_axes, earlier < axis(index)

  claim sign(:geometric, metric, earlier, axis(index)) == 1
  claim if earlier != 0 and earlier & (earlier - 1) == 0 {
    sign(:geometric, metric, axis(index), earlier) == -1
  }
}

pub proof fn signs_associate(product: Product, metric: Metric, a: Blade, b: Blade, c: Blade) {
  require product is :geometric | :outer

  claim sign(product, metric, a, b) * sign(product, metric, a ^ b, c)
    == sign(product, metric, a, b ^ c) * sign(product, metric, b, c)

  // The flips between two blades add up in each of them, so both sides count those of all three
  // pairs.
  flips_add_up(metric, a, b, c)
  parities_add_up(flips(metric, a) & c, flips(metric, b) & c)
  parities_add_up(flips(metric, a) & b, flips(metric, a) & c)
}

proof fn flips_add_up(metric: Metric, a: Blade, b: Blade, c: Blade) {
  claim flips(metric, a ^ b) & c == (flips(metric, a) & c) ^ (flips(metric, b) & c) by bits
  claim flips(metric, a) & (b ^ c) == (flips(metric, a) & b) ^ (flips(metric, a) & c) by bits
}

proof fn parities_add_up(a: Blade, b: Blade) {
  claim is_odd(a ^ b) == (is_odd(a) != is_odd(b)) by bits
}

pub spec fn is_axis(blade: Blade) -> Bool { blade != 0 and blade & (blade -% 1) == 0 }

pub proof fn outer_signs_ignore_squares(metric: Metric, a: Blade, b: Blade) {
  claim sign(:outer, metric, a, b) == outer_sign(a, b)

  prove if a & b == 0 {
    flips(metric, a) & b == flips(Metric { negative: 0, null: 0 }, a) & b
  } by bits
}

// Taking two axes off the front of a blade in the other order changes the sign.
pub proof fn front_axes_swap(a: Blade, b: Blade, blade: Blade) {
  require is_axis(a), is_axis(b)

  claim b ^ (a ^ blade) == a ^ (b ^ blade)
  claim outer_sign(a, a ^ blade) * outer_sign(b, b ^ (a ^ blade))
    == -(outer_sign(b, b ^ blade) * outer_sign(a, a ^ (b ^ blade)))

  rest = b ^ (a ^ blade)
  axes_go_in_order(a, b)
  axes_go_in_order(b, a)
  prove rest == a ^ (b ^ blade)
    and b ^ rest == a ^ blade
    and a ^ rest == b ^ blade
    and a ^ b == b ^ a by bits
  signs_associate(:outer, Metric { negative: 0, null: 0 }, a, b, rest)
  signs_associate(:outer, Metric { negative: 0, null: 0 }, b, a, rest)
}

proof fn axes_go_in_order(a: Blade, b: Blade) {
  require is_axis(a), is_axis(b)

  claim outer_sign(a, b) == if a < b { 1 } else if a > b { -1 } else { 0 }

  prove odd_from(a >> 1) == a -% 1 by bits
  prove (a -% 1) & b == if a > b { b } else { 0 } by bits
  prove (a & b != 0) == (a == b) by bits
  prove is_odd(b) by bits
}

// Taking some axes out of a blade subtracts their bits.
pub proof fn axes_come_off(axes: Blade, blade: Blade) {
  require is_within(axes, blade)

  claim axes ^ blade == blade - axes, blade ^ axes == blade - axes, is_within(axes ^ blade, blade)
}

pub proof fn scalars_have_no_sign(metric: Metric, blade: Blade) {
  claim sign(:geometric, metric, 0, blade) == 1, sign(:geometric, metric, blade, 0) == 1
}

pub spec fn reversal_sign(blade: Blade) -> Int {
  if grade(blade) % 4 < 2 { 1 } else { -1 }
}

// Reversing a product reverses its two blades, and swaps them.
pub proof fn signs_reverse(metric: Metric, a: Blade, b: Blade) {
  claim sign(:geometric, metric, a, b) * reversal_sign(a ^ b)
    == sign(:geometric, metric, b, a) * reversal_sign(a) * reversal_sign(b)

  plain = Metric { negative: 0, null: 0 }
  reversal_swaps_every_pair(a)
  reversal_swaps_every_pair(b)
  reversal_swaps_every_pair(a ^ b)
  flips_add_up(plain, a ^ b, a, b)
  flips_add_up(plain, a, b, a)
  flips_add_up(plain, a, b, b)
  parities_add_up(flips(plain, a ^ b) & a, flips(plain, a ^ b) & b)
  parities_add_up(flips(plain, a) & a, flips(plain, b) & a)
  parities_add_up(flips(plain, a) & b, flips(plain, b) & b)

  // The squares flip the sign alike in either order.
  squares = a & b & metric.negative
  prove flips(metric, a) & b == (flips(plain, a) & b) ^ squares by bits
  prove flips(metric, b) & a == (flips(plain, b) & a) ^ squares by bits
  parities_add_up(flips(plain, a) & b, squares)
  parities_add_up(flips(plain, b) & a, squares)
}

proof fn reversal_swaps_every_pair(blade: Blade) {
  claim (reversal_sign(blade) < 0)
    == is_odd(flips(Metric { negative: 0, null: 0 }, blade) & blade) by bits
}

pub proof fn first_axis_comes_off(metric: Metric, blade: Blade, whole: Blade) {
  require blade != 0, is_within(blade, whole)

  spec rest = blade & (blade - 1)
  spec first = blade ^ rest

  claim is_axis(first),
    is_within(first, whole),
    is_within(rest, whole),
    first ^ rest == blade,
    rest < blade
  claim grade(rest) == grade(blade) - 1
  claim sign(:geometric, metric, first, rest) == 1
}

pub proof fn an_axis_changes_a_grade_by_one(axis: Blade, blade: Blade) {
  claim if grade(axis) == 1 { (grade(axis ^ blade) - grade(blade)).abs() == 1 }
}

// Each product is the part of the geometric one that has a certain grade.
pub proof fn products_keep_their_grades(product: Product, metric: Metric, a: Blade, b: Blade) {
  spec wanted = match product {
    :geometric => grade(a ^ b)
    :outer => grade(a) + grade(b)
    :inner => (grade(a) - grade(b)).abs()
    :left_contraction => grade(b) - grade(a)
    :right_contraction => grade(a) - grade(b)
    :scalar => 0
  }

  claim sign(product, metric, a, b)
    == if grade(a ^ b) == wanted { sign(:geometric, metric, a, b) } else { 0 }

  (shared, only_a, only_b) = (a & b, a & ~b, b & ~a)
  grades_add_up(shared, only_a)
  grades_add_up(shared, only_b)
  grades_add_up(only_a, only_b)
  prove shared ^ only_a == a and shared ^ only_b == b and only_a ^ only_b == a ^ b by bits
}

proof fn grades_add_up(a: Blade, b: Blade) {
  require a & b == 0

  claim grade(a ^ b) == grade(a) + grade(b),
    (grade(a) == 0) == (a == 0),
    (grade(b) == 0) == (b == 0)
}
