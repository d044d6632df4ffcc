// Where a generation's positions come from, and the weights that make up for it.

import random { Rng }
import ./kernel { Kernel, falloff }
import ./weights { index_at_share, log_of_sum, running_totals, shares_of_logs }

// The share of tries that come from the prior even when there are parents. Those are always inside
// the cube, so a draw takes at most 1,000 tries on average, even in so many dimensions that almost
// every step leaves it. They also put a bound on the weight of a position far from any parent.
const prior_share = 0.001

pub type Sampler { dimensions: Size, parents: Parents? }

// The previous generation's positions, and each one's chance of being perturbed.
type Parents { positions: List<List<F64>>, chances: List<F64>, totals: List<F64>, kernel: Kernel }

fn Parents.new(positions: [List<F64>], chances: [F64], kernel: Kernel) -> Parents {
  Parents { positions, chances, totals: running_totals(chances), kernel }
}

pub fn Sampler.of_prior(dimensions: Size) -> Sampler { Sampler { dimensions, parents: none } }

// Returns a sampler that perturbs these positions, whose weights add up to 1. If they don't give a
// kernel it draws from the prior, which takes more simulations to reach the same posterior.
pub fn Sampler.around(positions: [List<F64>], weights: [F64]) -> Sampler {
  require not positions.is_empty(), weights.size == positions.size

  dimensions = positions[0].size
  kernel = Kernel.of(positions, weights) else return Sampler.of_prior(dimensions)

  // If parents were picked by weight, a small mode would get few steps as well as having little to
  // land on, and would soon die out. So each weight is divided by how densely those steps would
  // cover its parent's place, which spreads the search evenly over all that still fits.
  log_crowding = Parents.new(positions, weights, kernel).log_densities(positions)
  chances = shares_of_logs(List.filled_by(weights.size, i => weights[i].ln() - log_crowding[i]))
  Sampler { dimensions, parents: Parents.new(positions, chances, kernel) }
}

// Returns the positions that it perturbs, or none if it draws from the prior.
pub fn Sampler.parent_positions(self) -> List<List<F64>>? { @parents?.positions }

// Returns a position in the unit cube.
pub fn Sampler.draw(self, edit rng: Rng) -> List<F64> {
  // Values are clamped to their priors, so a stray position would pile up at an end unnoticed.
  claim every coordinate in result { 0.0 <= coordinate <= 1.0 }

  if @parents is some(parents) {
    // Each try picks its parent again. Then leaving out what's beyond the cube scales every density
    // by the same amount, which `weigh` can ignore.
    while not rng.chance(prior_share) {
      parent = index_at_share(parents.totals, rng.float())
      if parents.kernel.perturb(parents.positions[parent], edit rng) is some(end) { return end }
    }
  }

  List.filled_by(@dimensions, _ => rng.float())
}

// Returns importance weights, which add up to 1, for positions that this sampler drew. Each is in
// proportion to the prior's density, which is 1, divided by the sampler's.
pub fn Sampler.weigh(self, positions: [List<F64>]) -> List<F64> {
  parents = @parents else return List.filled(positions.size, 1.0 / F64(positions.size))
  shares_of_logs(parents.log_densities(positions).map(log_density => -log_density))
}

// This visits every pair of a parent and a position, so it's where a large fit spends its time.
fn Parents.log_densities(self, positions: [List<F64>]) -> List<F64> {
  starts = @positions.map(position => @kernel.whiten(position))
  log_peak = (1.0 - prior_share).ln() + @kernel.log_peak()
  log_peaks = @chances.map(chance => chance.ln() + log_peak)

  // There's a term for each parent, and the last is the prior's.
  var terms = List.filled(starts.size + 1, prior_share.ln())
  positions.map(position => {
    end = @kernel.whiten(position)
    for i, start in starts { terms[i] = log_peaks[i] - falloff(start, end) }
    log_of_sum(terms)
  })
}
