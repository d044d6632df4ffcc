// Whole fits of models whose posteriors are known exactly. Each margin is a few standard errors.
// The search is nearly even in these, so they say little about the weights, which
// tests/importance.tests checks.

import random
import simfit { Options, Prior }
import ./fitting { linear, linear_priors, noise_of, posterior }

const usual = Options { size: 1000, budget: 1_000_000 }

test "7 heads in 10 tosses give Beta(8, 4)" {
  generation = posterior([linear(0.0, 1.0, "bias")], Options { ..usual, size: 4000 }, proposal => {
    var noise = random.new(proposal.seed), heads = 0
    for _ in 0..10 { heads += Int(noise.chance(proposal.values[0])) }
    F64((heads - 7).abs())
  })

  bias = generation.estimates(0.95)[0]
  expect bias.mean.is_near(8.0 / 12.0, 0.015)
  expect bias.low.is_near(0.3903, 0.035) and bias.high.is_near(0.8907, 0.02)
}

test "a count of 3 under a log prior gives Gamma(3, 1)" {
  prior = Prior { name: "rate", low: 0.01, high: 30.0, scale: :log }
  generation = posterior([prior], usual, proposal => {
    var noise = random.new(proposal.seed)
    var count = 0, product = noise.float()
    while product > (-proposal.values[0]).exp() {
      product *= noise.float()
      count += 1
    }

    F64((count - 3).abs())
  })

  rate = generation.estimates()[0]
  expect rate.mean.is_near(3.0, 0.2) and rate.median.is_near(2.674, 0.2)
}

test "a thin ridge is followed cheaply, and keeps its full length" {
  options = Options { ..usual, target_tolerance: 0.002 }
  generation = posterior(linear_priors(2, 0.0, 1.0), options, proposal => {
    (proposal.values[0] + proposal.values[1] - 1.0).abs()
  })

  expect generation.acceptance_rate() > 0.25
  for estimate in generation.estimates(0.8) {
    expect estimate.low.is_near(0.1, 0.035) and estimate.high.is_near(0.9, 0.035)
  }
}

test "a linear range 10^12 times as wide as the noise, as README.md allows, gives its interval" {
  options = Options { ..usual, size: 500, target_tolerance: 0.1 }
  generation = posterior([linear(-5e11, 5e11)], options, proposal => {
    (proposal.values[0] + noise_of(proposal)).abs()
  })

  x = generation.estimates(0.95)[0]
  expect x.low.is_near(-1.96, 0.4) and x.high.is_near(1.96, 0.4)
}
