// Ordinary fits have to stay affordable. Each test gives the limit that NOTES.md sets, and then the
// exact count, which only a deliberate change to the search should alter.

import math
import ./fitting { aiming_at, linear, linear_priors, noise_of, run_to_target }

test "one parameter with normal noise is affordable" {
  outcome = run_to_target([linear(-10.0, 10.0)], aiming_at(0.1), proposal => {
    (proposal.values[0] + noise_of(proposal)).abs()
  })

  expect outcome.proposals <= 138_000
  expect outcome.proposals == 98_146
}

test "a straight ridge is affordable" {
  outcome = run_to_target(linear_priors(2, 0.0, 1.0), aiming_at(0.0001), proposal => {
    (proposal.values[0] + proposal.values[1] - 1.0).abs()
  })

  expect outcome.proposals <= 66_000
  expect outcome.proposals == 38_599
}

test "eight parameters are affordable" {
  set_time_limit(120s)
  outcome = run_to_target(linear_priors(8, 0.0, 1.0), aiming_at(0.05), proposal => {
    math.sum_of(proposal.values, value => (value - 0.4).powi(2)).sqrt()
  })

  expect outcome.proposals <= 1_070_000
  expect outcome.proposals == 202_408
}
