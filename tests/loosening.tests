// Letting a fit go further than its first limits allowed.

import random
import simfit { Fit, LoosenError, OptionError, Options, Outcome, Prior, Proposal }
import ./by_hand { answer, kept, next_proposal, start, usual }

test "a higher limit on generations starts a new one, without the proposals that were out" {
  var fit = start(Options { ..usual, max_generations: 1 })
  for _ in 0..3 { _ = next_proposal(edit fit) }
  fit.report(0, 4.0)
  fit.report(1, 2.0)
  expect fit.outcome()?.reason == :generation_limit

  fit.loosen(Options { ..fit.options, max_generations: 2 })
  expect fit.outcome() is none and fit.pending().is_empty()

  fit.report(2, 0.0)
  answer(edit fit, [2.0, 1.0])
  expect fit.outcome()?.reason == :generation_limit and kept(fit)[1] == (2.0, [3, 4])
}

test "a lower target leaves a fit stopped until its budget is raised too" {
  var fit = start(Options { ..usual, budget: 4, target_tolerance: 3.0 })
  answer(edit fit, [4.0, 2.0, 3.0, 2.5])
  generation = fit.generations[1]
  expect generation.tolerance == 3.0
  expect fit.outcome() == Outcome { reason: :target_reached, generation, proposals: 4 }

  fit.loosen(Options { ..fit.options, target_tolerance: 1.0 })
  expect fit.outcome() == Outcome { reason: :budget_exhausted, generation, proposals: 4 }

  fit.loosen(Options { ..fit.options, budget: 10 })
  answer(edit fit, [2.5, 1.0])
  expect kept(fit)[2] == (2.5, [4, 5]) and fit.outcome() is none
}

test "an unfinished generation keeps the tolerance that the old target gave it" {
  options = Options { ..usual, target_tolerance: 3.0 }
  var fit = start(options)
  answer(edit fit, [4.0, 2.0])
  expect fit.loosen(Options {
    ..options,
    budget: 20,
    target_tolerance: 4.0,
  }) fails LoosenError.target_tolerance

  expect fit.loosen(Options {
    ..options,
    target_tolerance: F64.nan(),
  }) fails OptionError.target_tolerance

  expect fit.loosen(Options { ..options, max_generations: 5 }) fails LoosenError.max_generations
  expect fit.options == options

  fit.loosen(Options { ..options, target_tolerance: 1.0 })
  answer(edit fit, [3.0, 2.5])
  expect kept(fit)[1] == (3.0, [2, 3]) and fit.outcome() is none
}

test "a generation that was given up on needs a lower acceptance rate, and not more budget" {
  var fit = start(Options { ..usual, min_acceptance_rate: 0.5 })
  answer(edit fit, [4.0, 2.0, 9.0, 9.0, 1.0, 9.0])
  outcome = Outcome { reason: :acceptance_too_low, generation: fit.generations[0], proposals: 6 }
  expect fit.outcome() == outcome

  fit.loosen(Options { ..fit.options, budget: 20 })
  expect fit.outcome() == outcome

  fit.loosen(Options { ..fit.options, min_acceptance_rate: 0.25 })
  answer(edit fit, [0.5])
  expect kept(fit)[1] == (2.0, [4, 6]) and fit.generations[1].proposals == 5
}

test "each tighter, changed or invalid option is refused by name" {
  options = Options { ..usual, max_generations: 3, min_acceptance_rate: 0.5 }
  var fit = start(options)
  expect fit.loosen(Options { ..options, budget: 9 }) fails LoosenError.budget
  expect fit.loosen(Options { ..options, max_generations: 2 }) fails LoosenError.max_generations
  expect fit.loosen(Options {
    ..options,
    min_acceptance_rate: 0.6,
  }) fails LoosenError.min_acceptance_rate

  for size in [1, 3, 11] {
    expect fit.loosen(Options { ..options, size }) fails LoosenError.size
  }

  for other in [0.25, 0.75, F64.nan()] {
    expect fit.loosen(Options { ..options, quantile: other }) fails LoosenError.quantile
    expect fit.loosen(Options {
      ..options,
      initial_tolerance: other,
    }) fails LoosenError.initial_tolerance
  }

  for bad in [-0.1, F64.nan()] {
    expect fit.loosen(Options {
      ..options,
      target_tolerance: bad,
    }) fails OptionError.target_tolerance

    expect fit.loosen(Options {
      ..options,
      min_acceptance_rate: bad,
    }) fails OptionError.min_acceptance_rate
  }

  expect fit.options == options
  expect fit.loosen(options) succeeds
}

expect "{LoosenError.budget}" == "budget can't be lowered once a fit has started"

fn noisy_distance(proposal: Proposal) -> F64 {
  var noise = random.new(proposal.seed)
  (proposal.values[0] - 0.3 + 0.05 * noise.normal()).abs()
}

test "loosening in stages ends as if the last limits had been there from the start" (seed: u64) {
  var rng = random.new(seed)
  priors = [Prior { name: "x", low: 0.0, high: 1.0 }]
  size = 1 + rng.below(6)
  var options = Options {
    size,
    budget: size,
    target_tolerance: 0.01,
    max_generations: 1,
    min_acceptance_rate: 1.0,
  }

  var staged = Fit.new(priors, options, random.new(seed))
  for _ in 0..12 {
    // This leaves some fits running, and others stopped.
    for _ in 0..rng.below(20) {
      proposal = staged.propose() else break
      staged.report(proposal.id, noisy_distance(proposal))
    }

    if rng.chance(0.5) { options.budget += rng.below(30) }
    if rng.chance(0.5) { options.min_acceptance_rate *= rng.float() }
    if options.max_generations is some(limit) {
      options.max_generations = if rng.chance(0.05) { none } else { limit + rng.below(2) }
    }

    staged.loosen(options)
    var finished = copy staged, direct = Fit.new(priors, options, random.new(seed))
    expect finished.run(noisy_distance) == direct.run(noisy_distance)
    expect finished.generations == direct.generations
  }
}
