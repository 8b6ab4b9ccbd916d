// What an exponential means, where its series ends.

part of dense

pub spec fn factorial(count: Int) -> Int {
  claim result >= 1

  if count <= 0 { 1 } else { factorial(count - 1) * count }
}

// The product of `count` copies, where that's one or more.
pub spec fn Dense.power(self, metric: Metric, count: Int) -> Dense {
  if count <= 1 { self } else { @power(metric, count - 1).times(metric, self) }
}

// The sum 1 + B + B B / 2! and so on as far as the power `last`, times the factorial of `last`.
pub spec fn Dense.series(self, metric: Metric, last: Int) -> Dense {
  if last <= 0 { return scalar(1) }
  @series(metric, last - 1).scaled(last).plus(@power(metric, last))
}

// The series ends at the power `last`, and `factor` times its sum is `value`.
pub spec fn Dense.series_ends_in(
  self,
  metric: Metric,
  last: Int,
  factor: Int,
  value: Dense,
) -> Bool {
  @power(metric, last + 1) == scalar(0)
    and @series(metric, last).scaled(factor).matches(value.scaled(factorial(last)))
}
