// The laws of basis blades. The first three are enough to fix every sign of the geometric product.

part of basis

pub proof fn axes_square_as_declared(metric: Metric, index: Int) {
  require 0 <= index < max_axes

  spec one = axis(index)
  spec square = if metric.null & one != 0 { 0 } else if metric.negative & one != 0 { -1 } else { 1 }

  claim sign(:geometric, metric, one, one) == square
}

// A blade is the product of its axes in order, and swapping two axes changes the sign.
pub proof fn axes_anticommute(metric: Metric, earlier: Blade, index: Int) {
  require 0 <= index < max_axes, earlier < axis(index)

  claim sign(:geometric, metric, earlier, axis(index)) == 1
  claim if earlier != 0 and earlier & (earlier - 1) == 0 {
    sign(:geometric, metric, axis(index), earlier) == -1
  }
}

pub proof fn signs_associate(product: Product, metric: Metric, a: Blade, b: Blade, c: Blade) {
  require product is :geometric | :outer

  claim sign(product, metric, a, b) * sign(product, metric, a ^ b, c)
    == sign(product, metric, a, b ^ c) * sign(product, metric, b, c)

  flips_add_up(metric, a, b, c)
  parities_add_up(flips(metric, a) & c, flips(metric, b) & c)
  parities_add_up(flips(metric, a) & b, flips(metric, a) & c)
}

proof fn flips_add_up(metric: Metric, a: Blade, b: Blade, c: Blade) {
  claim flips(metric, a ^ b) & c == (flips(metric, a) & c) ^ (flips(metric, b) & c) by bits
  claim flips(metric, a) & (b ^ c) == (flips(metric, a) & b) ^ (flips(metric, a) & c) by bits
}

proof fn parities_add_up(a: Blade, b: Blade) {
  claim is_odd(a ^ b) == (is_odd(a) != is_odd(b)) by bits
}
