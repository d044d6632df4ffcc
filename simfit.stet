// Finds which parameter values could have produced observed data, by approximate Bayesian
// computation: it keeps the simulations that come close, and tightens the tolerance over weighted
// generations.

pub module

import ./src/priors

pub type Prior = priors.Prior
pub type Scale = priors.Scale
pub type PriorError = priors.PriorError
