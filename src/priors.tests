fn linear(low: F64, high: F64) -> Prior { Prior { name: "x", low, high } }
fn log(low: F64, high: F64) -> Prior { Prior { name: "x", low, high, scale: :log } }

test "a position is spread evenly over a linear range, and by ratios over a log range" {
  values = values_at([linear(-2.0, 6.0), log(0.01, 100.0)], [0.25, 0.75])
  expect values[0] == 0.0
  expect values[1].is_near(10.0, 1e-12)
}

test "a fixed parameter takes no coordinate" {
  priors = [linear(3.0, 3.0), linear(0.0, 8.0), log(5.0, 5.0), linear(0.0, 4.0)]
  expect values_at(priors, [0.25, 0.75]) == [3.0, 2.0, 5.0, 3.0]
}

test "the widest range doesn't overflow" {
  widest = linear(-F64.max_value(), F64.max_value())
  expect widest.value_at(0.5) == 0.0
  expect (widest.value_at(0.75) / F64.max_value()).is_near(0.5, 1e-15)
}

test "rounding never carries a value out of its range" {
  prior = each(linear(0.1, 0.1), log(0.1, 0.1), log(3.0, 10.0), log(5e-324, F64.max_value()))
  expect prior.low <= prior.value_at(each(0.0, 0.3, 1.0 - F64.epsilon(), 1.0)) <= prior.high
}

test "a range that nothing can be drawn from is refused" {
  expect check_priors([]) fails :no_priors
  expect check_priors([linear(0.0, F64.infinity())]) fails :not_finite("x")
  expect check_priors([linear(F64.nan(), 1.0)]) fails :not_finite("x")
  expect check_priors([linear(0.0, 1.0), linear(2.0, 1.0)]) fails :reversed("x")
  expect check_priors([log(0.0, 1.0)]) fails :not_positive("x")
}
