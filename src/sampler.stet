// Where a generation's positions come from, and the weights that make up for it.

import random { Rng }
import ./cover { Cover }
import ./kernel { Kernel, falloff }
import ./weights { index_at_share, log_of_sum, running_totals, shares_of_logs }

// The share of tries that come from the prior even when there are parents. Those are always inside
// the cube, so a draw takes at most 1,000 tries on average, even in so many dimensions that almost
// every step leaves it. They also put a bound on the weight of a position far from any parent.
const prior_share = 0.001

// The cover gives about this many samples for each one that steps give. Steps crowd around the
// main mode, so if they gave many more, a broad part would be left with too few.
const covered_per_step = 4.0

// Steps never get more of the tries than this, since in many dimensions most of them are wasted.
const most_step_share = 0.5

pub type Sampler { dimensions: Size, parents: Parents? }

// The previous generation's positions, and each one's chance of being perturbed. Of the tries that
// aren't from the prior, `step_share` are such steps, and the rest are uniform over the cover.
type Parents {
  positions: List<List<F64>>,
  chances: List<F64>,
  totals: List<F64>,
  kernel: Kernel,
  cover: Cover? = none,
  step_share: F64 = 1.0,
}

fn Parents.new(positions: [List<F64>], chances: [F64], kernel: Kernel) -> Parents {
  Parents { positions, chances, totals: running_totals(chances), kernel }
}

pub fn Sampler.of_prior(dimensions: Size) -> Sampler { Sampler { dimensions, parents: none } }

// Returns a sampler that searches around these positions, whose weights add up to 1. If they don't
// give a kernel it draws from the prior, which takes more simulations to reach the same posterior.
// Only a generation that was saved by an earlier version goes without a cover.
pub fn Sampler.around(positions: [List<F64>], weights: [F64], has_cover: Bool = true) -> Sampler {
  require not positions.is_empty(), weights.size == positions.size

  dimensions = positions[0].size
  kernel = Kernel.of(positions, weights) else return Sampler.of_prior(dimensions)

  // If parents were picked by weight, a small mode would get few steps as well as having little to
  // land on. So each weight is divided by how densely those steps would cover its parent's place.
  // That gives the volume that the parent stands for.
  log_crowding = Parents.new(positions, weights, kernel).log_densities(positions)
  log_volumes = List.filled_by(weights.size, i => weights[i].ln() - log_crowding[i])
  var parents = Parents.new(positions, shares_of_logs(log_volumes), kernel)

  // Steps only reach what's near a parent, so they'd lose a part whose samples are far apart. The
  // cover gives every part samples in proportion to its weight. Tries that are spread over more
  // volume are kept less often, so the cover needs that many more of them.
  if has_cover {
    cover = Cover.around(positions)
    covered_tries = covered_per_step * (cover.log_volume - log_of_sum(log_volumes)).exp()
    parents.step_share = min(1.0 / (1.0 + covered_tries), most_step_share)
    parents.cover = cover
  }

  Sampler { dimensions, parents }
}

pub fn Sampler.has_cover(self) -> Bool { @parents is some(parents) and parents.cover is not none }

// Returns the positions that it perturbs, or none if it draws from the prior.
pub fn Sampler.parent_positions(self) -> List<List<F64>>? { @parents?.positions }

// Returns a position in the unit cube.
pub fn Sampler.draw(self, edit rng: Rng) -> List<F64> {
  // Values are clamped to their priors, so a stray position would pile up at an end unnoticed.
  claim every coordinate in result { 0.0 <= coordinate <= 1.0 }

  if @parents is some(parents) {
    // Each try makes all of its choices again. Then leaving out those that miss scales every
    // density by the same amount, which `weigh` can ignore.
    while not rng.chance(prior_share) {
      if parents.draw(edit rng) is some(position) { return position }
    }
  }

  List.filled_by(@dimensions, _ => rng.float())
}

// Returns importance weights, which add up to 1, for positions that this sampler drew. Each is in
// proportion to the prior's density, which is 1, divided by the sampler's.
pub fn Sampler.weigh(self, positions: [List<F64>]) -> List<F64> {
  parents = @parents else return List.filled(positions.size, 1.0 / F64(positions.size))
  shares_of_logs(parents.log_densities(positions).map(log_density => -log_density))
}

// Makes one try. Returns none if it misses the cube or the cover.
fn Parents.draw(self, edit rng: Rng) -> List<F64>? {
  if @cover is some(cover) and not rng.chance(@step_share) { return cover.draw(edit rng) }

  parent = index_at_share(@totals, rng.float())
  @kernel.perturb(@positions[parent], edit rng)
}

// This visits every pair of a parent and a position, so it's where a large fit spends its time.
fn Parents.log_densities(self, positions: [List<F64>]) -> List<F64> {
  starts = @positions.map(position => @kernel.whiten(position))
  log_peak = ((1.0 - prior_share) * @step_share).ln() + @kernel.log_peak()
  log_peaks = @chances.map(chance => chance.ln() + log_peak)

  // There's a term for each parent, and the last is for the tries that aren't steps.
  var terms = List.filled(starts.size + 1, 0.0)
  positions.map(position => {
    end = @kernel.whiten(position)
    for i, start in starts { terms[i] = log_peaks[i] - falloff(start, end) }
    terms[starts.size] = @log_even_density(position)
    log_of_sum(terms)
  })
}

// Returns the log of the density of the tries that come from the prior or the cover.
fn Parents.log_even_density(self, position: [F64]) -> F64 {
  cover = @cover else return prior_share.ln()
  cover_share = (1.0 - prior_share) * (1.0 - @step_share)
  log_of_sum([prior_share.ln(), cover_share.ln() + cover.log_density(position)])
}
