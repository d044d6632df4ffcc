// Where a generation's positions come from, and the weights that make up for it.

import random { Rng }
import ./cover { Cover }
import ./kernel { Kernel }
import ./steps { Steps }
import ./weights { log_of_sum, shares_of_logs }

// The share of tries that come from the prior even when there are parents. Those are always inside
// the cube, so a draw takes at most 1,000 tries on average, even in so many dimensions that almost
// every step leaves it. They also put a bound on the weight of a position far from any parent.
const prior_share = 0.001

// The cover gives about this many samples for each one that steps give. Steps crowd around the
// main mode, so if they gave many more, a broad part would be left with too few.
const covered_per_step = 4.0

// Steps never get more of the tries than this, since in many dimensions most of them are wasted.
const most_step_share = 0.5

pub type Sampler { dimensions: Size, search: Search? }  // With no search, it draws from the prior.

// How the tries that aren't from the prior are made.
type Search =
  | usual(CoverAndSteps)
  | steps_only(Steps)  // This is only kept to finish a generation that an earlier version saved.

// `step_share` of the search's tries are steps, and the rest are uniform over the cover.
type CoverAndSteps { cover: Cover, steps: Steps, step_share: F64 }

pub fn Sampler.of_prior(dimensions: Size) -> Sampler { Sampler { dimensions, search: none } }

// Returns a sampler that searches around these parents, whose weights add up to 1. If they don't
// give a kernel it draws from the prior, which takes more simulations to reach the same posterior.
pub fn Sampler.around(parents: [List<F64>], weights: [F64]) -> Sampler {
  require not parents.is_empty(), weights.size == parents.size

  dimensions = parents[0].size
  (steps, log_volume) = steps_from(parents, weights) else return Sampler.of_prior(dimensions)

  // Steps only reach what's near a parent, so they'd lose a part whose samples are far apart. The
  // cover gives every part samples in proportion to its weight. Tries that are spread over more
  // volume are kept less often, so the cover needs that many more of them.
  cover = Cover.around(parents)
  covered_tries = covered_per_step * (cover.log_volume - log_volume).exp()
  step_share = min(1.0 / (1.0 + covered_tries), most_step_share)
  Sampler { dimensions, search: :usual(CoverAndSteps { cover, steps, step_share }) }
}

// Returns the sampler that versions without a cover made from these parents.
pub fn Sampler.of_old_save(parents: [List<F64>], weights: [F64]) -> Sampler {
  require not parents.is_empty(), weights.size == parents.size

  dimensions = parents[0].size
  (steps, _) = steps_from(parents, weights) else return Sampler.of_prior(dimensions)
  Sampler { dimensions, search: :steps_only(steps) }
}

// Returns the steps from these parents, and the log of the volume that they all stand for.
fn steps_from(parents: [List<F64>], weights: [F64]) -> (Steps, F64)? {
  kernel = try Kernel.of(parents, weights)

  // If parents were picked by weight, a small mode would get few steps as well as having little to
  // land on. So each weight is divided by how densely those steps would cover its parent's place.
  // That gives the volume that the parent stands for.
  by_weight = Steps.new(parents, weights, kernel)
  log_crowding = log_densities_without_cover(by_weight, parents)
  log_volumes = List.filled_by(weights.size, i => weights[i].ln() - log_crowding[i])
  (Steps.new(parents, shares_of_logs(log_volumes), kernel), log_of_sum(log_volumes))
}

pub fn Sampler.has_cover(self) -> Bool { @search is some(:usual(_)) }

// Returns the positions that it searches around, or none if it draws from the prior.
pub fn Sampler.parents(self) -> List<List<F64>>? {
  match try @search {
    :usual(search) => search.steps.parents
    :steps_only(steps) => steps.parents
  }
}

// Returns a position in the unit cube.
pub fn Sampler.draw(self, edit rng: Rng) -> List<F64> {
  // Values are clamped to their priors, so a stray position would pile up at an end unnoticed.
  claim every coordinate in result { 0.0 <= coordinate <= 1.0 }

  if @search is some(search) {
    // Each try makes all of its choices again. Then leaving out those that miss scales every
    // density by the same amount, which `weigh` can ignore.
    while not rng.chance(prior_share) {
      if search.draw(edit rng) is some(position) { return position }
    }
  }

  List.filled_by(@dimensions, _ => rng.float())
}

// Returns importance weights, which add up to 1, for positions that this sampler drew. Each is in
// proportion to the prior's density, which is 1, divided by the sampler's.
pub fn Sampler.weigh(self, positions: [List<F64>]) -> List<F64> {
  search = @search else return List.filled(positions.size, 1.0 / F64(positions.size))
  shares_of_logs(search.log_densities(positions).map(log_density => -log_density))
}

// Makes one try. Returns none if it misses the cube or the cover.
fn Search.draw(self, edit rng: Rng) -> List<F64>? {
  match self {
    :usual(CoverAndSteps { cover, steps, step_share }) => if rng.chance(step_share) {
      steps.draw(edit rng)
    } else {
      cover.draw(edit rng)
    }
    :steps_only(steps) => steps.draw(edit rng)
  }
}

// Returns the log of the density of tries at each position, counting those from the prior too.
fn Search.log_densities(self, positions: [List<F64>]) -> List<F64> {
  match self {
    :usual(search) => search.log_densities(positions)
    :steps_only(steps) => log_densities_without_cover(steps, positions)
  }
}

fn CoverAndSteps.log_densities(self, positions: [List<F64>]) -> List<F64> {
  searched = 1.0 - prior_share
  log_cover_share = (searched * (1.0 - @step_share)).ln()
  @steps.log_mixed_densities(positions, searched * @step_share, position => {
    log_of_sum([prior_share.ln(), log_cover_share + @cover.log_density(position)])
  })
}

fn log_densities_without_cover(steps: Steps, positions: [List<F64>]) -> List<F64> {
  steps.log_mixed_densities(positions, 1.0 - prior_share, _ => prior_share.ln())
}
