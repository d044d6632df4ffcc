import ../tests/by_hand { answer, kept_ids, next_proposal, start, usual }
import ../tests/fitting { linear, whole }

const two_priors: List<Prior> = [
  Prior { name: "x", low: -1.0, high: 1.0 },
  Prior { name: "y", low: 0.1, high: 10.0, scale: :log },
]

test "bad priors and options are refused" {
  expect Fit.new([], Options { size: 1, budget: 1 }, random.new(1)) fails PriorError.no_priors
  expect start(Options { size: 0, budget: 1 }) fails OptionError.size
}

test "a bad prior is refused first, then too many whole numbers, and then a bad option" {
  options = Options { ..usual, size: 0 }
  (many, reversed) = (whole(0.0, 1e12, "a"), linear(2.0, 1.0, "b"))
  (a, b) = (linear(0.0, 1.0, "a"), linear(0.0, 1.0, "b"))
  expect start(options, [many, reversed]) fails PriorError(:reversed("b"))
  expect start(options, [many, b]) fails PriorError(:too_many_whole_numbers("a"))
  expect start(options, [a, b]) fails OptionError.size
}

test "the largest size and budget start a fit like any other" {
  most = Int.max_value()
  var fit = start(Options { size: most, budget: most, max_generations: most })
  answer(edit fit, [2.0, 1.0])
  expect fit.outcome() is none and next_proposal(edit fit).id == 2
}

test "the tolerance shrinks until a generation finishes at the target" {
  var fit = start(Options { size: 2, budget: each(8, 100), target_tolerance: 1.0 })
  answer(edit fit, [8.0, 4.0, 5.0, 4.0, 0.5, 1.5, 1.0])
  expect fit.outcome() is none

  answer(edit fit, [0.0])
  expect kept_ids(fit) == [[0, 1], [3, 4], [6, 7]]
  expect fit.generations.map(generation => generation.tolerance) == [F64.infinity(), 4.0, 1.0]
  expect fit.generations.map(generation => generation.proposals) == [2, 3, 3]
  expect fit.propose() is none
  expect fit.outcome()
    == Outcome { reason: :target_reached, generation: fit.generations[2], proposals: 8 }
}

test "an exhausted budget returns the last complete generation" {
  var fit = start(Options { size: 2, budget: 6 })
  answer(edit fit, [8.0, 4.0, 3.0, 2.0, 0.0, 9.0])
  expect fit.propose() is none and kept_ids(fit) == [[0, 1], [2, 3]]
  expect fit.outcome()
    == Outcome { reason: :budget_exhausted, generation: fit.generations[1], proposals: 6 }
}

test "there's no generation if the first never fills" {
  var fit = start(Options { size: 2, budget: 3, initial_tolerance: 1.0 })
  answer(edit fit, [1.0, 2.0, F64.infinity()])
  expect fit.outcome() == Outcome { reason: :budget_exhausted, generation: none, proposals: 3 }
}

test "the budget's last proposal can still finish a generation" {
  var fit = start(Options { size: 2, budget: 2 })
  answer(edit fit, [1.0])
  last = next_proposal(edit fit).id
  expect fit.propose() is none and fit.outcome() is none

  fit.report(last, 2.0)
  expect fit.outcome()
    == Outcome { reason: :budget_exhausted, generation: fit.generations[0], proposals: 2 }
}

test "it stops at the limit on generations" {
  var fit = start(Options { size: 1, budget: 100, max_generations: 2 })
  answer(edit fit, [3.0, 2.0])
  expect fit.propose() is none and fit.outcome()?.reason == :generation_limit
}

test "a generation may just meet the least acceptance rate, but not fall below it" {
  var fit = start(Options { size: 1, budget: 100, min_acceptance_rate: 0.25 })
  answer(edit fit, [3.0, 9.0, 9.0, 9.0, 2.0, 9.0, 9.0, 9.0, 9.0])
  expect fit.propose() is none and kept_ids(fit) == [[0], [4]]
  expect fit.outcome()?.reason == :acceptance_too_low
}

test "no budget is spent while a straggler holds up a generation that's sure to fill" {
  var fit = start(Options { size: 2, budget: 100 })
  straggler = next_proposal(edit fit).id
  answer(edit fit, [1.0, 2.0])
  expect fit.propose() is none and fit.outcome() is none
  expect fit.pending().map(proposal => proposal.id) == [straggler]

  fit.report(straggler, 7.0)
  expect kept_ids(fit) == [[0, 1]] and next_proposal(edit fit).id == 3
}

test "a report that comes after its generation has filled is dropped" {
  var fit = start(Options { size: 1, budget: 100, max_generations: each(1, 2) })
  (first, surplus) = (next_proposal(edit fit).id, next_proposal(edit fit).id)
  fit.report(first, 5.0)
  expect fit.pending().is_empty()

  fit.report(surplus, 0.0)
  expect kept_ids(fit) == [[first]]
}

test "a bad report is refused, and can be put right" {
  var fit = start(Options { size: 1, budget: 100 })
  id = next_proposal(edit fit).id
  expect fit.report(-1, 1.0) fails :unknown_proposal(-1)
  expect fit.report(1, 1.0) fails :unknown_proposal(1)
  expect fit.report(id, each(-1.0, F64.nan(), -F64.infinity())) fails :invalid_distance(0)

  fit.report(id, 1.0)
  expect fit.report(id, 0.0) fails :already_reported(0)
  expect fit.generations.map(generation => generation.samples[0].distance) == [1.0]
}

test "a report is refused for an unknown id first, then a bad distance, and then a repeat" {
  var fit = start(usual)
  expect next_proposal(edit fit).id == 0
  expect fit.report(5, F64.nan()) fails :unknown_proposal(5)
  expect fit.report(0, 1.0) succeeds
  expect fit.report(0, -1.0) fails :invalid_distance(0)
  expect fit.report(0, 1.0) fails :already_reported(0)
}

expect "{ReportError.unknown_proposal(5)}" == "proposal 5 was never handed out"
expect "{ReportError.already_reported(0)}" == "proposal 0 has already been reported"

expect "{ReportError.invalid_distance(0)}"
  == "the distance of proposal 0 must be at least 0, or infinity if its simulation failed"

test "no proposal repeats another's seed or values, even with another generator" {
  // With so few samples, every generation is drawn from the priors.
  options = Options { size: 2, budget: 50 }
  var seeds = Set<u64>(), values = Set<u64>()
  for first_seed in [u64(1), 2] {
    var fit = Fit.new(two_priors, options, random.new(first_seed))
    _ = fit.run(proposal => {
      seeds.add(proposal.seed)
      values.add(proposal.values[0].bits())
      F64(100 - proposal.id)
    })

    expect fit.generations.size == 25
  }

  expect seeds.size == 100 and values.size == 100
}

data Crashed {}

test "a run carries on from where its simulator failed" {
  options = Options { size: 5, budget: 60 }
  var steady = start(options, two_priors), interrupted = start(options, two_priors)
  expect interrupted.run(proposal => {
    if proposal.id == 17 { fail Crashed {} }
    proposal.values[1]
  }) fails Crashed {}

  expected = steady.run(proposal => proposal.values[1])
  expect interrupted.run(proposal => proposal.values[1]) == expected
}

test "a run refuses a bad distance, and carries on from that proposal" {
  options = Options { size: 5, budget: 60 }
  bad = each(-1.0, F64.nan())
  var steady = start(options, two_priors), interrupted = start(options, two_priors)
  expect interrupted.run(proposal => if proposal.id == 17 {
    bad
  } else {
    proposal.values[1]
  }) fails :invalid_distance(17)

  expected = steady.run(proposal => proposal.values[1])
  expect interrupted.run(proposal => proposal.values[1]) == expected
}

test "a run doesn't simulate pending proposals that turn out to be surplus" {
  var fit = start(Options { size: 2, budget: 7 }), simulated = List<Int>()
  for _ in 0..5 { _ = fit.propose() }
  _ = fit.run(proposal => {
    simulated.push(proposal.id)
    1.0
  })

  expect simulated == [0, 1, 5, 6]
}
