// Times each way to work through a restored fit whose whole budget was out. A way that looked at
// every pending proposal for each report would take minutes.

import random
import simfit { Fit, Options, Prior, Proposal }

const backlog = 50_000
const time_allowed = 2s

const readme: [u8] = embed "../README.md"
const readme_loop = "while (fit.first_pending() else fit.propose()) is some(proposal) \{"

type Way = as_in_readme | by_run | newest_first

fn all_pending() -> Fit {
  priors = [Prior { name: "x", low: 0.0, high: 1.0 }]
  var fit = Fit.new(priors, Options { size: 1000, budget: backlog }, random.new(1))
  while fit.propose() is not none {}
  Fit.restore(fit.save())
}

fn Way.work_through(self, edit fit: Fit, distance_of: fn(Proposal) -> F64) {
  match self {
    :as_in_readme => while (fit.first_pending() else fit.propose()) is some(proposal) {
      fit.report(proposal.id, distance_of(proposal))
    }
    :by_run => _ = fit.run(distance_of)
    :newest_first => for proposal in fit.pending().reversed() {
      fit.report(proposal.id, distance_of(proposal))
    }
  }
}

// Every proposal is needed, since the close ones are too few or only just enough.
fn check(way: Way, has_close: Bool) {
  var fit = all_pending(), reports = 0
  started = Clock.monotonic()
  way.work_through(edit fit, proposal => {
    if Clock.monotonic() - started > time_allowed { panic("{way.name} is too slow") }
    reports += 1
    if has_close and proposal.id % 50 == 49 { 1.0 } else { F64.infinity() }
  })

  if Clock.monotonic() - started > time_allowed { panic("{way.name} is too slow") }
  if reports != backlog { panic("{way.name} reported {reports}") }
  if fit.generations.size != Int(has_close) { panic("{way.name} kept the wrong proposals") }
  if fit.outcome()?.reason != :budget_exhausted { panic("the budget should have run out") }
}

fn main() {
  if not readme.contains(readme_loop) { panic("README.md has another loop") }

  for way in Way.all {
    for has_close in [false, true] { check(way, has_close) }
  }
}
