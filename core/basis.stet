// Basis blades, and the signs that arise when two of them are multiplied. Nothing here depends on
// the scalar type.

part proofs/signs

// A product of distinct axes, in the order that they were declared. Bit i stands for axis i, so 0
// is the number one. The product of two basis blades is a multiple of their exclusive or.
pub type Blade = u64

pub const max_axes = 64

pub type Sign = Int where -1 <= it <= 1

// The axes that square to minus one, and those that square to zero. The rest square to one.
pub data Metric { negative: Blade, null: Blade }

// Each product is the geometric one, with some pairs of basis blades left out.
pub type Product = geometric | outer | inner | left_contraction | right_contraction | scalar

pub fn axis(index: Int) -> Blade {
  require 0 <= index < max_axes

  u64(1) << index
}

pub fn first_axes(count: Int) -> Blade {
  require 0 <= count <= max_axes

  if count == max_axes { u64.max_value() } else { axis(count) - 1 }
}

// Returns each axis of a blade as a blade of its own, in order.
pub fn axes_in(blade: Blade) -> List<Blade> {
  claim every found in result { is_within(found, blade) }
  claim every found: Blade {
    result.has(found) == (is_axis(found) and is_within(found, blade))
  }

  var axes = List<Blade>()
  for index in 0..blade.bit_width() {
    invariant every found: Blade {
      axes.has(found) == (is_axis(found) and is_within(found, blade) and found < 1 << index)
    }

    prove every found: Blade {
      (is_axis(found) and found < 2 << index)
        == (found == axis(index) or (is_axis(found) and found < 1 << index))
    }

    if blade & axis(index) != 0 { axes.push(axis(index)) }
  }

  axes
}

pub spec fn is_within(blade: Blade, whole: Blade) -> Bool { blade & whole == blade }

pub fn grade(blade: Blade) -> Int { blade.count_ones() }

// The product of `left` and `right` is this sign times the blade `left ^ right`.
pub fn sign(product: Product, metric: Metric, left: Blade, right: Blade) -> Sign {
  shared = left & right
  if not keeps(product, left, right) or shared & metric.null != 0 { return 0 }
  if is_odd(flips(metric, left) & right) { -1 } else { 1 }
}

// The sign of an outer product, which is the same in every metric.
pub fn outer_sign(left: Blade, right: Blade) -> Sign {
  sign(:outer, Metric { negative: 0, null: 0 }, left, right)
}

fn keeps(product: Product, left: Blade, right: Blade) -> Bool {
  shared = left & right
  match product {
    :geometric => true
    :outer => shared == 0
    :inner => shared == left or shared == right
    :left_contraction => shared == left
    :right_contraction => shared == right
    :scalar => left == right
  }
}

// The axes that change the sign when `left` is multiplied by them. An axis flips it once for each
// later axis of `left` that it has to pass, and once more if it meets itself and squares to minus
// one.
fn flips(metric: Metric, left: Blade) -> Blade { odd_from(left >> 1) ^ (left & metric.negative) }

// Bit i of the result says whether an odd number of the bits from i upward are set.
fn odd_from(bits: u64) -> u64 {
  var odd = bits
  odd ^= odd >> 1
  odd ^= odd >> 2
  odd ^= odd >> 4
  odd ^= odd >> 8
  odd ^= odd >> 16
  odd ^ (odd >> 32)
}

pub fn is_odd(blade: Blade) -> Bool { blade.count_ones() % 2 == 1 }
