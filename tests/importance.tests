// The weights that a user gets, against their formula and against their purpose.

import math { tau }
import random
import simfit { Fit, Options, Prior, Sample }

const priors: List<Prior> = [
  Prior { name: "x", low: -2.0, high: 6.0 },
  Prior { name: "y", low: 0.1, high: 10.0, scale: :log },
]

// Returns the share of each prior's probability that's below the sample.
fn shares_of(sample: Sample) -> [F64; 2] {
  [(sample.values[0] + 2.0) / 8.0, (sample.values[1].log10() + 1.0) / 2.0]
}

fn mean_of(samples: [Sample], measure: fn([F64; 2]) -> F64) -> F64 {
  math.sum_of(samples, sample => sample.weight * measure(shares_of(sample)))
}

fn covariance(samples: [Sample], i: Int, j: Int) -> F64 {
  mean_of(samples, at => at[i] * at[j])
    - mean_of(samples, at => at[i]) * mean_of(samples, at => at[j])
}

// One try in a thousand is from the priors. The rest are normal steps from a parent that's chosen
// by its chance, with twice the parents' covariance.
fn search_density(parents: [Sample], chances: [F64], sample: Sample) -> F64 {
  xx = 2.0 * covariance(parents, 0, 0)
  xy = 2.0 * covariance(parents, 0, 1)
  yy = 2.0 * covariance(parents, 1, 1)
  determinant = xx * yy - xy * xy
  end = shares_of(sample)
  steps = math.sum_of_pairs(parents, chances, (parent, chance) => {
    start = shares_of(parent)
    (x, y) = (end[0] - start[0], end[1] - start[1])
    exponent = -(yy * x * x - 2.0 * xy * x * y + xx * y * y) / (2.0 * determinant)
    chance * exponent.exp() / (tau * determinant.sqrt())
  })

  0.001 + 0.999 * steps / math.sum(chances)
}

// A parent's chance is in proportion to its weight, divided by the density that a search by weight
// would have there.
fn chances_of(parents: [Sample]) -> List<F64> {
  weights = parents.map(parent => parent.weight)
  parents.map(parent => parent.weight / search_density(parents, weights, parent))
}

test "each sample is weighed at its own values, against the generation before it" (seed: u64) {
  var fit =
    Fit.new(priors, Options { size: 12, budget: 100_000, max_generations: 4 }, random.new(seed))
  _ = fit.run(proposal => (proposal.values[0] - proposal.values[1]).abs())
  expect fit.generations.size == 4
  expect fit.generations[0].samples.all(sample => sample.weight == 1.0 / 12.0)

  for number in 1..4 {
    parents = fit.generations[number - 1].samples
    samples = fit.generations[number].samples
    chances = chances_of(parents)
    ratios = samples.map(sample => 1.0 / search_density(parents, chances, sample))
    for i, sample in samples {
      expect sample.weight.is_near(ratios[i] / math.sum(ratios), 1e-6)
    }
  }
}

test "data that says nothing gives back the priors, though the search avoids their ends" {
  options = Options { size: 200, budget: 100_000, max_generations: 3 }
  var samples = List<Sample>(), seeds = random.new(1)
  for _ in 0..50 {
    var fit = Fit.new(priors, options, random.new(seeds.next()))
    _ = fit.run(proposal => F64(proposal.seed))
    samples.extend(fit.generations[2].samples)
  }

  // The outer tenths hold 0.2 of each prior, but only 0.16 of the steps that stay in range. Each
  // margin is about three standard errors.
  for i in 0..2 {
    outer = samples.filter(sample => (shares_of(sample)[i] - 0.5).abs() > 0.4)
    expect (F64(outer.size) / F64(samples.size)).is_near(0.16, 0.012)
    expect (math.sum_of(outer, sample => sample.weight) / 50.0).is_near(0.2, 0.014)
  }
}
