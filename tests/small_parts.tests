// Posteriors with a part that's worth about 20 samples, which the search mustn't lose. The first
// two are smaller than the fits in slow/many_seeds.stet, but have as many samples at stake.

import math
import random
import simfit { Fit, Generation, Options, Prior, Proposal, Sample }

fn posterior(
  priors: [Prior],
  size: Int,
  target_tolerance: F64,
  seed: Int,
  distance: fn(Proposal) -> F64,
) -> Generation {
  options = Options { size, budget: 100_000_000, target_tolerance }
  var fit = Fit.new(priors, options, random.new(seed))
  outcome = fit.run(distance)
  if outcome.reason != :target_reached { panic("stopped early: {outcome.reason}") }
  outcome.generation else panic("a fit that reached its target has a generation")
}

fn share_of(generation: Generation, is_in_part: fn(Sample) -> Bool) -> F64 {
  math.sum_of(generation.samples, sample => if is_in_part(sample) { sample.weight } else { 0.0 })
}

fn luck_of(proposal: Proposal) -> F64 {
  var noise = random.new(proposal.seed)
  noise.float()
}

fn largest(values: [F64]) -> F64 { values.map(value => value.abs()).max() else 0.0 }

fn linear(name: Str) -> Prior { Prior { name, low: -1.0, high: 1.0 } }

// Each margin below is three standard errors.

test "a broad part around a narrow mode keeps its share, and widens the intervals" {
  generation = posterior(["x", "y", "z"].map(linear), 250, 0.12, each(1, 2), proposal => {
    min(largest(proposal.values), (10.0 * luck_of(proposal)).cbrt())
  })

  expect share_of(generation, sample => largest(sample.values) > 0.12).is_near(0.091, 0.06)
  expect generation.estimates(0.95).all(estimate => estimate.high - estimate.low > 0.24)
}

test "a model that only fits by luck isn't ruled out" {
  priors = [Prior { name: "m", low: 0.0, high: 1.0, scale: :whole }, linear("x"), linear("y")]
  generation = posterior(priors, 450, 0.08, each(1, 2), proposal => {
    if proposal.values[0] == 0.0 {
      largest(proposal.values[1..])
    } else {
      (20.0 * luck_of(proposal)).sqrt()
    }
  })

  expect share_of(generation, sample => sample.values[0] == 1.0).is_near(0.048, 0.033)
}

test "a distant whole number with 2% of the weight keeps it" {
  priors = [Prior { name: "n", low: 1.0, high: 100.0, scale: :whole }]
  generation = posterior(priors, 1000, 1.0, 9, proposal => {
    n = proposal.values[0]
    if n == 90.0 { 49.0 * luck_of(proposal) } else { (n - 20.0).abs() + luck_of(proposal) }
  })

  expect share_of(generation, sample => sample.values[0] == 90.0).is_near(0.02, 0.014)
}
