expect "{Fraction(6, -4)}" == "-3/2" and "{Fraction(-8, -4)}" == "2"
expect Fraction(0, -5) == Fraction.zero() and Fraction(7, 7) == Fraction.one()
expect "{Fraction(Int.min_value(), -1)}" == "9223372036854775808"

type NonZero = i16 where it != 0

test "arithmetic follows the school rules" (top: i16, others: [NonZero; 3]) {
  (a, b, c, d) = (Int(top), Int(others[0]), Int(others[1]), Int(others[2]))
  (left, right) = (Fraction(a, b), Fraction(c, d))
  expect left.plus(right) == Fraction(a * d + c * b, b * d)
  expect left.minus(right) == Fraction(a * d - c * b, b * d)
  expect left.times(right) == Fraction(a * c, b * d)
  expect left.divided_by(right) == (Fraction(a * d, b * c), Fraction(0))
}
