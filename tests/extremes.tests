// Whole fits at the edges of what floats can hold, where the arithmetic that isn't proved could
// panic, or give a weight or an estimate that isn't a number.

import math
import random
import simfit { Fit, Options, Prior, Scale }
import ./by_hand { start_unlimited }
import ./draws { one_of }
import ./fitting { linear_priors }

// Returns the first thing that's wrong with a save, or any generation's weights or estimates.
fn find_flaw(fit: Fit) -> Text? {
  if Fit.restore(fit.save()).generations != fit.generations { return "restoring changed it" }

  for generation in fit.generations {
    total = math.sum_of(generation.samples, sample => sample.weight)
    if not total.is_near(1.0, 1e-9) { return "the weights add up to {total}" }
    if generation.samples.any(sample => sample.weight < 0.0) { return "a weight is negative" }

    for level in [0.0, 0.95, 1.0] {
      for i, estimate in generation.estimates(level) {
        prior = fit.priors[i]
        is_sound = estimate.name == prior.name
          and prior.low <= estimate.low <= estimate.median <= estimate.high <= prior.high
          and prior.low <= estimate.mean <= prior.high

        if not is_sound { return "{estimate} doesn't fit {prior}" }
      }
    }
  }

  none
}

const ranges: List<(F64, F64, Scale)> = [
  (-F64.max_value(), F64.max_value(), :linear),
  (F64.max_value(), F64.max_value(), :linear),
  (-F64.max_value(), -F64.max_value(), :linear),
  (-5e-324, 5e-324, :linear),
  (0.0, -0.0, :linear),
  (1.0, 1.0 + F64.epsilon(), :linear),
  (5e-324, F64.max_value(), :log),
  (5e-324, 5e-324, :log),
  (F64.max_value(), F64.max_value(), :log),
  (-F64.max_value(), F64.max_value(), :whole),
  (0.0, F64.max_value(), :whole),
  (F64.max_value(), F64.max_value(), :whole),
  (-5e-324, 5e-324, :whole),
  (0.0, 1.0, :whole),
]

test "the widest and narrowest priors give sound results" (seed: u64) {
  var rng = random.new(seed)
  priors = List.filled_by(1 + rng.below(3), i => {
    (low, high, scale) = one_of(ranges, edit rng)
    Prior { name: "x{i}", low, high, scale }
  })

  var fit = start_unlimited(priors, Options { size: 1 + rng.below(20), budget: 150 }, rng)
  outcome = fit.run(proposal => F64(proposal.seed))
  expect outcome.generation is not none and find_flaw(fit) is none
}

test "a population that shrinks to a point stays sound, even at an end of its range" {
  best = each(0.0, 0.3, 1.0)
  priors = linear_priors(each(1, 3), 0.0, 1.0)
  var fit = Fit.new(priors, Options { size: 30, budget: 90_000, quantile: 0.2 }, random.new(1))
  outcome = fit.run(proposal => math.sum_of(proposal.values, value => (value - best).abs()))
  expect outcome.generation is some(last) and last.tolerance < 1e-15
  expect find_flaw(fit) is none
}

test "many parameters of very different precision give sound results" {
  priors = linear_priors(15, 0.0, 1.0)
  var fit = Fit.new(priors, Options { size: each(15, 16, 40), budget: 3_000 }, random.new(1))
  _ = fit.run(proposal => (proposal.values[0] - proposal.values[1]).abs())
  expect fit.generations.size > 3 and find_flaw(fit) is none
}
