// Finds which parameter values could have produced observed data, by approximate Bayesian
// computation: it keeps the simulations that come close, and tightens the tolerance over weighted
// generations.

pub module

import ./src/fit
import ./src/generation
import ./src/options
import ./src/priors
import ./src/round
import ./src/snapshot

// What a fit starts from.
pub type Prior = priors.Prior
pub type Scale = priors.Scale
pub type Options = options.Options

// Running it. Begin with `Fit.new` or `Fit.restore`, then call `run`, or `propose` and `report`.
pub type Fit = fit.Fit
pub type Proposal = round.Proposal

// What it finds.
pub type Outcome = fit.Outcome
pub type StopReason = options.StopReason
pub type Generation = generation.Generation
pub type Sample = generation.Sample
pub type Estimate = generation.Estimate
pub type Level = generation.Level

// What it refuses.
pub type PriorError = priors.PriorError
pub type OptionError = options.OptionError
pub type ReportError = fit.ReportError
pub type LoosenError = options.LoosenError
pub type RestoreError = snapshot.RestoreError
