// Helpers for whole fits. This isn't a .tests file, since the programs in slow/ use it too.

import math
import random
import simfit { Fit, Generation, Options, Outcome, Prior, Proposal, Sample }

pub fn linear(low: F64, high: F64, name: Str = "x") -> Prior { Prior { name, low, high } }

pub fn whole(low: F64, high: F64, name: Str = "n") -> Prior {
  Prior { name, low, high, scale: :whole }
}

// Returns this many linear priors with the same range, named x0, x1 and so on.
pub fn linear_priors(count: Size, low: F64, high: F64) -> List<Prior> {
  List.filled_by(count, i => linear(low, high, "x{i}"))
}

// Returns options whose budget is too large to matter.
pub fn aiming_at(target_tolerance: F64, size: Int = 1000) -> Options {
  Options { size, budget: 100_000_000, target_tolerance }
}

pub fn run_to_target(
  priors: [Prior],
  options: Options,
  distance: fn(Proposal) -> F64,
  seed: Int = 1,
) -> Outcome {
  var fit = Fit.new(priors, options, random.new(seed))
  outcome = fit.run(distance)
  if outcome.reason != :target_reached { panic("stopped early: {outcome.reason}") }
  outcome
}

// Returns the generation at the target.
pub fn posterior(
  priors: [Prior],
  options: Options,
  distance: fn(Proposal) -> F64,
  seed: Int = 1,
) -> Generation {
  last_generation(run_to_target(priors, options, distance, seed))
}

pub fn last_generation(outcome: Outcome) -> Generation {
  outcome.generation else panic("a generation should have finished")
}

// Returns the weight of the samples that are in one part of the posterior.
pub fn share_of(generation: Generation, is_in_part: fn(Sample) -> Bool) -> F64 {
  math.sum_of(generation.samples, sample => if is_in_part(sample) { sample.weight } else { 0.0 })
}

// Returns the simulation's own random number, from 0 to 1.
pub fn luck_of(proposal: Proposal) -> F64 {
  var noise = random.new(proposal.seed)
  noise.float()
}

// Returns the simulation's own standard normal number.
pub fn noise_of(proposal: Proposal) -> F64 {
  var noise = random.new(proposal.seed)
  noise.normal()
}

// Returns the largest magnitude.
pub fn largest(values: [F64]) -> F64 { values.map(value => value.abs()).max() else 0.0 }
