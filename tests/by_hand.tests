// Helpers for tiny fits whose distances a test chooses by hand.

import random
import simfit { Fit, Options, Prior, Proposal }

pub const usual = Options { size: 2, budget: 10 }

pub fn start(options: Options) -> Fit {
  Fit.new([Prior { name: "x", low: 0.0, high: 1.0 }], options, random.new(1))
}

pub fn next_proposal(edit fit: Fit) -> Proposal {
  fit.propose() else panic("there should be a proposal")
}

// Takes a proposal for each distance, and reports it at once.
pub fn answer(edit fit: Fit, distances: [F64]) {
  for distance in distances { fit.report(next_proposal(edit fit).id, distance) }
}

pub fn restored(fit: Fit) -> Fit { Fit.restore(fit.save()) }

// Returns each generation's tolerance, and the ids of its samples.
pub fn kept(fit: Fit) -> List<(F64, List<Int>)> {
  fit.generations.map(done => (done.tolerance, done.samples.map(sample => sample.id)))
}
