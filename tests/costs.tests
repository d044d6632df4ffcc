// Ordinary fits have to stay affordable. Each test gives the limit that NOTES.md sets, and then the
// exact count, which only a deliberate change to the search should alter.

import math
import random
import simfit { Fit, Options, Prior, Proposal }

fn proposals_to_reach(
  target_tolerance: F64,
  priors: [Prior],
  distance: fn(Proposal) -> F64,
) -> Int {
  options = Options { size: 1000, budget: 100_000_000, target_tolerance }
  var fit = Fit.new(priors, options, random.new(1))
  outcome = fit.run(distance)
  if outcome.reason != :target_reached { panic("stopped early: {outcome.reason}") }
  outcome.proposals
}

fn unit_priors(count: Size) -> List<Prior> {
  List.filled_by(count, i => Prior { name: "x{i}", low: 0.0, high: 1.0 })
}

test "one parameter with normal noise is affordable" {
  proposals = proposals_to_reach(0.1, [Prior { name: "x", low: -10.0, high: 10.0 }], proposal => {
    var noise = random.new(proposal.seed)
    (proposal.values[0] + noise.normal()).abs()
  })

  expect proposals <= 138_000
  expect proposals == 98_146
}

test "a straight ridge is affordable" {
  proposals = proposals_to_reach(0.0001, unit_priors(2), proposal => {
    (proposal.values[0] + proposal.values[1] - 1.0).abs()
  })

  expect proposals <= 66_000
  expect proposals == 38_599
}

test "eight parameters are affordable" {
  set_time_limit(120s)
  proposals = proposals_to_reach(0.05, unit_priors(8), proposal => {
    math.sum_of(proposal.values, value => (value - 0.4).powi(2)).sqrt()
  })

  expect proposals <= 1_070_000
  expect proposals == 202_408
}
