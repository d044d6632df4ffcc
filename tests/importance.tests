// The weights that a user gets, against their formula and against their purpose.

import math { pi, tau }
import random
import simfit { Fit, Options, Prior, Sample }
import ./fitting { linear, share_of }

const priors: List<Prior> = [
  Prior { name: "x", low: -2.0, high: 6.0 },
  Prior { name: "y", low: 0.1, high: 10.0, scale: :log },
]

type Point = [F64; 2]

fn point_by(coordinate: fn(Int) -> F64) -> Point { [coordinate(0), coordinate(1)] }

// Returns the share of each prior's probability that's below the sample.
fn shares_of(sample: Sample) -> Point {
  [(sample.values[0] + 2.0) / 8.0, (sample.values[1].log10() + 1.0) / 2.0]
}

// The weighted mean and covariance of some points.
data Spread { mean: Point, xx: F64, xy: F64, yy: F64 }

fn Spread.of(points: [Point], weights: [F64]) -> Spread {
  mean = point_by(i => mean_of(points, weights, at => at[i]))
  Spread {
    mean,
    xx: mean_of(points, weights, at => (at[0] - mean[0]).powi(2)),
    xy: mean_of(points, weights, at => (at[0] - mean[0]) * (at[1] - mean[1])),
    yy: mean_of(points, weights, at => (at[1] - mean[1]).powi(2)),
  }
}

fn mean_of(points: [Point], weights: [F64], measure: fn(Point) -> F64) -> F64 {
  math.sum_of_pairs(points, weights, (at, weight) => weight * measure(at)) / math.sum(weights)
}

fn Spread.determinant(self) -> F64 { @xx * @yy - @xy * @xy }

// Returns the square of how many standard deviations apart two points are.
fn Spread.gap(self, start: Point, end: Point) -> F64 {
  (x, y) = (end[0] - start[0], end[1] - start[1])
  (@yy * x * x - 2.0 * @xy * x * y + @xx * y * y) / @determinant()
}

// A step is normal, with twice the parents' covariance, from a parent that's chosen by its chance.
fn step_density(parents: [Point], spread: Spread, chances: [F64], end: Point) -> F64 {
  mean_of(parents, chances, start => (-spread.gap(start, end) / 4.0).exp())
    / (2.0 * tau * spread.determinant().sqrt())
}

// The cover is where a box and an ellipse overlap. The ellipse reaches a gap of `reach`.
data Cover { lows: Point, highs: Point, spread: Spread, reach: F64 }

fn Cover.of(parents: [Point]) -> Cover {
  var weights = List.filled(parents.size, 1.0 / F64(parents.size))
  for _ in 0..2 {
    before = Spread.of(parents, weights)
    for i, at in parents { weights[i] *= (1.0 + before.gap(before.mean, at)) / 3.0 }
  }

  // Each parent is measured against the others. The ellipse goes a fifth further than the farthest.
  var reach = 0.0
  for i, at in parents {
    var others = copy weights
    others[i] = 0.0
    rest = Spread.of(parents, others)
    reach = max(reach, 1.44 * (rest.gap(rest.mean, at) + weights[i]) / (1.0 - weights[i]))
  }

  // The box is three times as wide as the parents.
  sides = [0, 1].map(i => parents.map(at => at[i]).sorted())
  last = parents.size - 1
  Cover {
    lows: point_by(i => max(0.0, 2.0 * sides[i][0] - sides[i][last])),
    highs: point_by(i => min(1.0, 2.0 * sides[i][last] - sides[i][0])),
    spread: Spread.of(parents, weights),
    reach,
  }
}

fn Cover.has(self, at: Point) -> Bool {
  @spread.gap(@spread.mean, at) <= @reach and [0, 1].all(i => @lows[i] <= at[i] <= @highs[i])
}

// Tries are spread over the smaller of the two shapes.
fn Cover.area(self) -> F64 {
  box = (@highs[0] - @lows[0]) * (@highs[1] - @lows[1])
  min(box, pi * @reach * @spread.determinant().sqrt())
}

// Returns the density of the search at each sample. One try in a thousand is from the priors, and
// the rest are steps, or uniform over the cover.
fn search_densities(before: [Sample], samples: [Sample]) -> List<F64> {
  parents = before.map(shares_of)
  weights = before.map(parent => parent.weight)
  spread = Spread.of(parents, weights)
  cover = Cover.of(parents)

  // A parent's chance is in proportion to its weight, divided by the density that steps by weight
  // would have there.
  chances = List.filled_by(parents.size, i => {
    weights[i] / (0.001 + 0.999 * step_density(parents, spread, weights, parents[i]))
  })

  // Steps give a fifth of the samples, but get no more than half of the tries.
  step_share = min(0.5, math.sum(chances) / (math.sum(chances) + 4.0 * cover.area()))
  samples.map(shares_of).map(end => {
    covered = if cover.has(end) { 1.0 / cover.area() } else { 0.0 }
    stepped = step_density(parents, spread, chances, end)
    0.001 + 0.999 * (step_share * stepped + (1.0 - step_share) * covered)
  })
}

test "each sample is weighed at its own values, against the generation before it" (seed: u64) {
  var fit =
    Fit.new(priors, Options { size: 12, budget: 100_000, max_generations: 4 }, random.new(seed))
  _ = fit.run(proposal => (proposal.values[0] - proposal.values[1]).abs())
  expect fit.generations.size == 4
  expect fit.generations[0].samples.all(sample => sample.weight == 1.0 / 12.0)

  for number in 1..4 {
    parents = fit.generations[number - 1].samples
    samples = fit.generations[number].samples
    ratios = search_densities(parents, samples).map(density => 1.0 / density)
    for i, sample in samples {
      expect sample.weight.is_near(ratios[i] / math.sum(ratios), 1e-6)
    }
  }
}

test "the weights make up for a search that seldom reaches part of the posterior" {
  set_time_limit(120s)
  options = Options { size: 10_000, budget: 1_000_000, max_generations: 2 }
  var fit = Fit.new([linear(0.0, 1.0)], options, random.new(1))

  // The second generation fits over twice the width of the first, which its search is built around.
  while fit.propose() is some(proposal) {
    (reach, distance) = if fit.generations.is_empty() { (0.1, 1.0) } else { (0.2, 0.0) }
    is_close = (proposal.values[0] - 0.5).abs() <= reach
    fit.report(proposal.id, if is_close { distance } else { F64.infinity() })
  }

  // The posterior is uniform from 0.3 to 0.7, so a quarter of it is in the outskirts.
  generation = fit.generations[1]
  expect generation.samples.count(is_in_outskirts) < 400
  expect share_of(generation, is_in_outskirts).is_near(0.25, 0.06)
}

fn is_in_outskirts(sample: Sample) -> Bool { (sample.values[0] - 0.5).abs() > 0.15 }

// The search is nearly even here, so equal weights would pass this too.
test "data that says nothing gives back the priors, right up to their ends" {
  options = Options { size: 200, budget: 100_000, max_generations: 3 }
  var samples = List<Sample>(), seeds = random.new(1)
  for _ in 0..50 {
    var fit = Fit.new(priors, options, random.new(seeds.next()))
    _ = fit.run(proposal => F64(proposal.seed))
    samples.extend(fit.generations[2].samples)
  }

  // The outer tenths hold 0.2 of each prior, but only 0.16 of the steps that stay in range, which
  // are a fifth of the samples. Each margin is about three standard errors.
  for i in 0..2 {
    outer = samples.filter(sample => (shares_of(sample)[i] - 0.5).abs() > 0.4)
    expect (F64(outer.size) / F64(samples.size)).is_near(0.192, 0.012)
    expect (math.sum_of(outer, sample => sample.weight) / 50.0).is_near(0.2, 0.014)
  }
}
