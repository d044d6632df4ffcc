// Posteriors with a part that's worth about 20 samples, which the search mustn't lose. The first
// two are smaller than the fits in slow/many_seeds.stet, but have as many samples at stake.

import random
import simfit { Proposal }
import ./fitting { aiming_at, largest, linear_priors, luck_of, posterior, share_of, whole }

// Each margin below is about three standard errors.

test "a broad part around a narrow mode keeps its share, and widens the intervals" {
  priors = linear_priors(3, -1.0, 1.0)
  generation = posterior(
    priors,
    aiming_at(0.12, size: 250),
    seed: each(1, 2),
    distance: proposal => {
      min(largest(proposal.values), (10.0 * luck_of(proposal)).cbrt())
    },
  )

  expect share_of(generation, sample => largest(sample.values) > 0.12).is_near(0.091, 0.06)
  expect generation.estimates(0.95).all(estimate => estimate.high - estimate.low > 0.24)
}

test "a model that only fits by luck isn't ruled out" {
  priors = [whole(0.0, 1.0)] + linear_priors(2, -1.0, 1.0)
  generation = posterior(
    priors,
    aiming_at(0.08, size: 450),
    seed: each(1, 2),
    distance: proposal => {
      if proposal.values[0] == 0.0 {
        largest(proposal.values[1..])
      } else {
        (20.0 * luck_of(proposal)).sqrt()
      }
    },
  )

  expect share_of(generation, sample => sample.values[0] == 1.0).is_near(0.048, 0.033)
}

test "a distant whole number with 2% of the weight keeps it" {
  priors = [whole(1.0, 100.0)]
  generation = posterior(priors, aiming_at(1.0), seed: 9, distance: proposal => {
    n = proposal.values[0]
    if n == 90.0 { 49.0 * luck_of(proposal) } else { (n - 20.0).abs() + luck_of(proposal) }
  })

  expect share_of(generation, sample => sample.values[0] == 90.0).is_near(0.02, 0.014)
}

// A region that fits the data. It narrows toward its center along `axes` as the tolerance falls,
// and stays broad along the others. With no axes, any values can fit by luck.
data Region { center: List<F64>, axes: List<Int>, is_slanted: Bool }

fn Region.random(dimensions: Size, axis_count: Size, edit rng: random.Rng) -> Region {
  Region {
    center: List.filled_by(dimensions, _ => 0.25 + 0.5 * rng.float()),
    axes: rng.sample(List.filled_by(dimensions, i => i), axis_count),
    is_slanted: rng.chance(0.5),
  }
}

// Under priors from 0 to 1, this is uniform from 0 to 1, whatever the region's shape.
fn Region.distance(self, proposal: Proposal) -> F64 {
  if @axes.is_empty() { return luck_of(proposal) }

  offsets = List.filled_by(@center.size, i => proposal.values[i] - @center[i])
  widths = @axes.map(i => {
    offset = offsets[i] + if @is_slanted and i > 0 { offsets[i - 1] } else { 0.0 }
    2.0 * (offset - offset.round())  // The range wraps around, so no region is cut off.
  })

  largest(widths).pow(F64(widths.size))
}

test "a part worth 20 samples at every tolerance keeps its share, whatever its shape" {
  set_time_limit(120s)
  dimensions = each(1..=4)
  part_axes = each(0..=dimensions)
  seed = 100 * each(1, 2) + 10 * dimensions + part_axes
  var rng = random.new(seed), in_part = Set<Int>()
  main = Region.random(dimensions, 1 + rng.below(dimensions), edit rng)
  part = Region.random(dimensions, part_axes, edit rng)

  priors = linear_priors(dimensions, 0.0, 1.0)
  generation = posterior(priors, aiming_at(0.005, size: 200), seed: seed, distance: proposal => {
    // The part is a ninth as likely as the main region, so it has a tenth of the weight.
    part_distance = 9.0 * part.distance(proposal)
    if part_distance <= 0.005 { in_part.add(proposal.id) }
    min(main.distance(proposal), part_distance)
  })

  expect share_of(generation, sample => in_part.has(sample.id)).is_near(0.1, 0.07)
}
