// A caller who passes a generator to `Fit.new` can go on using it, since the fit is given a copy.

import random
import simfit { Fit, Options, Prior }

const priors: List<Prior> = [Prior { name: "bias", low: 0.0, high: 1.0 }]

test "1 head in 2 tosses gives Beta(2, 2), when one generator seeds the fit and the simulator" {
  var rng = random.new(1)
  var fit = Fit.new(priors, Options { size: 1000, budget: 100_000, initial_tolerance: 0.0 }, rng)
  var noise = random.new(rng.next())
  outcome = fit.run(proposal => {
    heads = Int(noise.chance(proposal.values[0])) + Int(noise.chance(proposal.values[0]))
    F64((heads - 1).abs())
  })

  // The margin is four standard errors.
  generation = outcome.generation else panic("a third of the proposals match")
  expect generation.estimates()[0].mean.is_near(0.5, 0.03)
}
