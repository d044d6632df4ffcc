// Random steps from parents, which are the positions of the last generation's samples.

import random { Rng }
import ./kernel { Kernel, falloff }
import ./weights { index_at_share, log_of_sum, running_totals }

pub type Steps {
  pub readonly parents: List<List<F64>>,
  chances: List<F64>,  // Each parent's chance of being picked. These add up to 1.
  totals: List<F64>,   // The running totals of the chances.
  kernel: Kernel,
}

pub fn Steps.new(parents: [List<F64>], chances: [F64], kernel: Kernel) -> Steps {
  Steps { parents, chances, totals: running_totals(chances), kernel }
}

// Makes one try. Returns none if it ends outside the unit cube.
pub fn Steps.draw(self, edit rng: Rng) -> List<F64>? {
  parent = index_at_share(@totals, rng.float())
  @kernel.perturb(@parents[parent], edit rng)
}

// Returns the log of the density of all tries at each position, if steps are this share of them and
// the other tries have the log density that `log_of_others` gives. It visits every pair of a parent
// and a position, so it's where a large fit spends its time.
pub fn Steps.log_mixed_densities(
  self,
  positions: [List<F64>],
  share: F64,
  log_of_others: fn([F64]) -> F64,
) -> List<F64> {
  starts = @parents.map(parent => @kernel.whiten(parent))
  log_peak = share.ln() + @kernel.log_peak()
  log_peaks = @chances.map(chance => chance.ln() + log_peak)

  // There's a term for each parent, and the last is for the other tries.
  var terms = List.filled(starts.size + 1, 0.0)
  positions.map(position => {
    end = @kernel.whiten(position)
    for i, start in starts { terms[i] = log_peaks[i] - falloff(start, end) }
    terms[starts.size] = log_of_others(position)
    log_of_sum(terms)
  })
}
