// A parameter whose prior has equal ends is a constant, and should cost a fit nothing.

import random
import simfit { Fit, Generation, Options, Prior, Proposal, Sample, Scale }
import ./fitting { linear, linear_priors, noise_of, posterior }

fn constant(value: F64) -> Prior { linear(value, value, "constant") }

test "one unknown among 25 constants gets its whole interval" {
  var priors = List.filled(25, constant(1.0))
  priors.push(linear(-10.0, 10.0))
  options = Options { size: 200, budget: 100_000, target_tolerance: 0.001 }
  generation = posterior(priors, options, proposal => proposal.values[25].abs(), seed: 2)

  // The posterior is uniform from -0.001 to 0.001.
  x = generation.estimates(0.95)[25]
  expect x.low.is_near(-0.00095, 0.0001) and x.high.is_near(0.00095, 0.0001)
  expect generation.effective_size() > 190.0
}

fn three_unknowns_and_a_constant(size: Int) -> List<Generation> {
  priors = linear_priors(3, 0.0, 1.0) + [constant(2.0)]
  var fit = Fit.new(priors, Options { size, budget: 100_000, max_generations: 4 }, random.new(1))
  _ = fit.run(proposal => proposal.values[0])
  fit.generations
}

fn weights_of(generation: Generation) -> List<F64> {
  generation.samples.map(sample => sample.weight)
}

test "every generation is drawn from the priors, unless there are more samples than unknowns" {
  weights = three_unknowns_and_a_constant(size: 3).flat_map(weights_of)
  expect weights == List.filled(4 * 3, 1.0 / 3.0)

  last = weights_of(three_unknowns_and_a_constant(size: 4)[3])
  expect last.any(weight => weight != last[0])
}

type Few = Int where 0 <= it <= 3

// Returns all that a fit hands out and finds, apart from the values of its constants.
fn fit_unknowns(priors: [Prior], size: Int, seed: u64) -> (List<Proposal>, List<Generation>) {
  var fit = Fit.new(priors, Options { size, budget: 100 }, random.new(seed))
  var proposals = List<Proposal>()
  _ = fit.run(proposal => {
    values = of_unknowns(proposal.values, priors)
    proposals.push(Proposal { ..proposal, values })
    (values.sum() + noise_of(proposal)).abs()
  })

  generations = fit.generations.map(generation => Generation {
    ..generation,
    names: generation.names.filter(name => name != "constant"),
    samples: generation.samples.map(sample => {
      Sample { ..sample, values: of_unknowns(sample.values, priors) }
    }),
  })

  (proposals, generations)
}

fn of_unknowns(values: [F64], priors: [Prior]) -> List<F64> {
  var unknowns = List<F64>()
  for i, prior in priors {
    if prior.name != "constant" { unknowns.push(values[i]) }
  }

  unknowns
}

test "constants change nothing else about a fit, wherever they are" (
  unknowns: Few,
  more_constants: Few,
  seed: u64,
) {
  var rng = random.new(seed)
  size = 1 + rng.below(10)

  // There has to be a prior, even if nothing is unknown.
  plain = if unknowns == 0 {
    [constant(0.0)]
  } else {
    List.filled_by(unknowns, i => Prior { name: "x{i}", low: -1.0, high: 1.0 + F64(i) })
  }

  var padded = copy plain
  for _ in 0..=more_constants {
    scale: Scale = if rng.chance(0.5) { :log } else { :linear }
    padded.insert(rng.below(padded.size + 1), Prior { ..constant(1.0 + rng.float()), scale })
  }

  expect fit_unknowns(padded, size, seed) == fit_unknowns(plain, size, seed)
}
