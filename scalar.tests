test "Int arithmetic gives the exact answer if it fits, and otherwise fails" (a: Int, b: Int) {
  (big_a, big_b) = (Integer.from_int(a), Integer.from_int(b))
  expect (some(a.plus(b)) catch Overflow(_) { none }) == Scalar.plus(big_a, big_b).to_int()
  expect (some(a.minus(b)) catch Overflow(_) { none }) == big_a.minus(big_b).to_int()
  expect (some(a.times(b)) catch Overflow(_) { none }) == big_a.times(big_b).to_int()
  expect a.is_larger(b) == big_a.is_larger(big_b)
}

expect Int(-7).divided_by(2) == (-3, -1)
expect Int.min_value().divided_by(-1) fails Overflow {}

test "only floats have rounding error" {
  expect Int(0).is_negligible(1) and not Int(1).is_negligible(Int.max_value())
  expect F64(-1e-12).is_negligible(-1.0) and not F64(1e-12).is_negligible(1e-6)
  expect F32(1e-6).is_negligible(1.0) and not F32(1e-3).is_negligible(1.0)
  expect not F64.infinity().is_negligible(F64.infinity())
}
