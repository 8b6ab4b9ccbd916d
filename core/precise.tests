import random

test "it keeps the digits that an F64 rounds off" {
  (one, tiny) = (Precise(1.0), Precise(1e-25))
  expect one.plus(tiny).minus(one) == tiny
  near_one = Precise(1.0 + F64.epsilon())
  square = near_one.times(near_one)
  expect square.minus(Precise(square.high)) == Precise(F64.epsilon() * F64.epsilon())
}

test "its arithmetic is good to 30 digits" (seed: u64) {
  var rng = random.new(seed)
  [a, b, c] = List.filled_by(3, _ => Precise(1.0 + rng.float()).divided_by(Precise(3.0)).0)
    else panic("there are three")
  expect a.divided_by(b).0.times(b).minus(a).high.abs() < 1e-30
  expect a.plus(b).times(c).minus(a.times(c)).minus(b.times(c)).high.abs() < 1e-30
}

test "an overflow is never negligible" {
  huge = Precise(1e200).times(Precise(1e200))
  expect not huge.high.is_finite() and not huge.is_negligible(huge)
}
