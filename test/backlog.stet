// Times README.md's loop for resuming, on a restored fit whose whole budget was out.

import random
import simfit { Fit, Options, Prior }

const backlog = 50_000
const time_allowed = 2s

fn all_pending() -> Fit {
  priors = [Prior { name: "x", low: 0.0, high: 1.0 }]
  var fit = Fit.new(priors, Options { size: 1000, budget: backlog }, random.new(1))
  while fit.propose() is not none {}
  Fit.restore(fit.save())
}

fn main() {
  var fit = all_pending(), reports = 0
  started = Clock.monotonic()
  while (fit.pending().first() else fit.propose()) is some(proposal) {
    fit.report(proposal.id, F64.infinity())
    reports += 1
    if Clock.monotonic() - started > time_allowed { panic("only {reports} were reported in time") }
  }

  if reports != backlog { panic("{reports} were reported") }
  if fit.outcome()?.reason != :budget_exhausted { panic("the budget should have run out") }
}
