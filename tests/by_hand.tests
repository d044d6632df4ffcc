// Helpers for tiny fits whose distances a test chooses by hand.

import random
import simfit { Fit, Options, Prior, Proposal }
import ../src/snapshot { Snapshot }

pub const usual = Options { size: 2, budget: 10 }
const one_prior: List<Prior> = [Prior { name: "x", low: 0.0, high: 1.0 }]

pub fn start(options: Options, priors: [Prior] = one_prior) -> Fit {
  Fit.new(priors, options, random.new(1))
}

// Starts a fit whose whole-number ranges may be too large for a new one, by restoring it as an
// earlier version would have saved it.
pub fn start_unlimited(priors: [Prior], options: Options, rng: random.Rng) -> Fit {
  stand_ins = priors.map(prior => if prior.scale == :whole {
    Prior { ..prior, scale: :linear }
  } else {
    prior
  })

  saved = Fit.new(stand_ins, options, rng).save()
  Fit.restore(Snapshot { ..Snapshot.decode(saved), priors }.encode())
}

pub fn next_proposal(edit fit: Fit) -> Proposal {
  fit.propose() else panic("there should be a proposal")
}

// Takes a proposal for each distance, and reports it at once.
pub fn answer(edit fit: Fit, distances: [F64]) {
  for distance in distances { fit.report(next_proposal(edit fit).id, distance) }
}

pub fn restored(fit: Fit) -> Fit { Fit.restore(fit.save()) }

// Returns each generation's tolerance, and the ids of its samples.
pub fn kept(fit: Fit) -> List<(F64, List<Int>)> {
  fit.generations.map(done => (done.tolerance, done.samples.map(sample => sample.id)))
}

pub fn kept_ids(fit: Fit) -> List<List<Int>> { kept(fit).map(((_, ids)) => ids) }
