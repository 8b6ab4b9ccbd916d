// Multiplies as one would by hand: write both blades' axes in a row, swap neighbors until they're
// in order, and replace each repeated axis by its square.
fn sign_by_hand(metric: Metric, left: Blade, right: Blade) -> Int {
  var row = axes_of(left) + axes_of(right), total = 1
  for end in reverse 0..row.size {
    for at in 0..end {
      if row[at] > row[at + 1] {
        row.swap(at, at + 1)
        total = -total
      }
    }
  }

  for at in 1..row.size {
    if row[at - 1] != row[at] { continue }
    if metric.null & row[at] != 0 { return 0 }
    if metric.negative & row[at] != 0 { total = -total }
  }

  total
}

fn axes_of(blade: Blade) -> List<Blade> {
  List.filled_by(max_axes, index => axis(index)).filter(bit => blade & bit != 0)
}

test "signs match those found by hand" (negative: u64, null: u64, left: u64, right: u64) {
  metric = Metric { negative, null: each(0, null) }
  expect sign(:geometric, metric, left, right) == sign_by_hand(metric, left, right)
}

test "each axis passes the right number of others in the largest algebra" {
  metric = Metric { negative: 0xf0f0_f0f0_f0f0_f0f0, null: 0 }
  whole = u64.max_value()
  one = axis(each(0..max_axes))
  expect sign(:geometric, metric, whole, one) == sign_by_hand(metric, whole, one)
  expect sign(:geometric, metric, one, whole) == sign_by_hand(metric, one, whole)
}

expect outer_sign(0b01, 0b10) == 1 and outer_sign(0b10, 0b01) == -1 and outer_sign(0b11, 0b01) == 0
