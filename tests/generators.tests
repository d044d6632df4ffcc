// A caller who passes a generator to `Fit.new` can go on using it, since the fit is given a copy.

import random
import simfit { Fit, Options, Prior }

const priors: List<Prior> = [Prior { name: "bias", low: 0.0, high: 1.0 }]

test "1 head in 2 tosses gives Beta(2, 2), when one generator seeds the fit and the simulator" {
  var rng = random.new(1)
  var fit = Fit.new(priors, Options { size: 1000, budget: 100_000, initial_tolerance: 0.0 }, rng)
  var noise = random.new(rng.next())
  outcome = fit.run(proposal => {
    heads = Int(noise.chance(proposal.values[0])) + Int(noise.chance(proposal.values[0]))
    F64((heads - 1).abs())
  })

  // The margin is four standard errors.
  generation = outcome.generation else panic("a third of the proposals match")
  expect generation.estimates()[0].mean.is_near(0.5, 0.03)
}

// Returns a generator, and those that its owner would make from it in the usual ways.
fn family_of(parent: random.Rng) -> List<random.Rng> {
  var family: List<random.Rng> = [parent], seeds = copy parent
  for _ in 0..10 {
    seed = seeds.next()
    family.push(random.new(seed))
    for worker in 1..4 { family.push(random.stream(seed, worker)) }
  }

  family
}

test "no generation uses a number that the caller's generators will give" (seed: u64) {
  rng = random.new(seed)
  var numbers = Set<u64>(), floats = Set<u64>()
  for member in family_of(rng) {
    var for_numbers = copy member, for_floats = copy member
    for _ in 0..50 {
      numbers.add(for_numbers.next())
      floats.add(for_floats.float().bits())
    }
  }

  var fit = Fit.new(priors, Options { size: each(1, 4), budget: 20 }, rng)
  while fit.propose() is some(proposal) {
    expect not numbers.has(proposal.seed) and not floats.has(proposal.values[0].bits())
    fit.report(proposal.id, F64(100 - proposal.id))
  }

  expect fit.generations.size >= 5
}
