// A parameter whose prior has equal ends is a constant, and should cost a fit nothing.

import random
import simfit { Fit, Options, Prior }

fn constant(value: F64) -> Prior { Prior { name: "constant", low: value, high: value } }

test "one unknown among 25 constants gets its whole interval" {
  var priors = List.filled(25, constant(1.0))
  priors.push(Prior { name: "x", low: -10.0, high: 10.0 })
  options = Options { size: 200, budget: 100_000, target_tolerance: 0.001 }
  var fit = Fit.new(priors, options, random.new(2))
  outcome = fit.run(proposal => proposal.values[25].abs())
  generation = outcome.generation else panic("the first generation keeps everything")

  // The posterior is uniform from -0.001 to 0.001.
  x = generation.estimates(0.95)[25]
  expect x.low.is_near(-0.00095, 0.0001) and x.high.is_near(0.00095, 0.0001)
  expect generation.effective_size() > 190.0
}
