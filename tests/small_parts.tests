// Posteriors with a small or a broad part, which the search mustn't lose. Each margin is three or
// four standard errors.

import random
import simfit { Options, Proposal }
import ./fitting { aiming_at, largest, linear, linear_priors, luck_of, posterior, share_of, whole }
import ./part_models { PartModel }

// The next two fits are smaller than those in slow/many_seeds.stet, but still have about 20 samples
// at stake.

test "a broad part around a narrow mode keeps its share, and widens the intervals" {
  model = PartModel.broad_part
  generation = model.fit(aiming_at(0.12, size: 250), seed: each(1, 2))
  expect model.share_in(generation).is_near(model.share, 0.06)
  expect generation.estimates(0.95).all(estimate => estimate.high - estimate.low > 0.24)
}

test "a model that only fits by luck isn't ruled out" {
  model = PartModel.lucky_model
  generation = model.fit(aiming_at(0.08, size: 450), seed: each(1, 2))
  expect model.share_in(generation).is_near(model.share, 0.033)
}

test "a distant whole number with 2% of the weight keeps it" {
  model = PartModel.distant_number
  generation = model.fit(aiming_at(1.0), seed: 9)
  expect model.share_in(generation).is_near(model.share, 0.014)
}

test "two separate modes get weight in proportion to their widths" {
  options = Options { size: 4000, budget: 1_000_000, target_tolerance: 0.1 }
  generation = posterior([linear(-3.0, 3.0)], options, proposal => {
    min((proposal.values[0] + 2.0).abs(), 9.0 * (proposal.values[0] - 2.0).abs())
  })

  // A tenth of the weight belongs at 2, and the rest at -2. So does a tenth of the samples.
  expect generation.estimates()[0].mean.is_near(-1.6, 0.07)
  expect 335 < generation.samples.count(sample => sample.values[0] > 0.0) < 465
}

test "a mode with a twentieth of the weight isn't lost" {
  options = Options { size: 500, budget: 1_000_000, target_tolerance: 0.1 }
  generation = posterior([linear(-10.0, 10.0)], options, proposal => {
    min((proposal.values[0] + 5.0).abs(), 19.0 * (proposal.values[0] - 5.0).abs())
  })

  // A 97% interval can only leave out 1.5% at the top, so it has to reach the mode at 5.
  estimate = generation.estimates(0.97)[0]
  expect estimate.low.is_near(-5.1, 0.01) and estimate.high.is_near(5.0, 0.006)
}

test "every region that fits the data gets its share of the weight" {
  var rng = random.new(each(0..12))

  // One region is large and the others are small. They lie in any order, 3 or more apart.
  var shares = List.filled_by(1 + rng.below(2), _ => 0.05 + 0.03 * rng.float())
  shares.push(1.0 - shares.sum())
  centers = rng.sample([-8.0, -4.0, 0.0, 4.0, 8.0], shares.size).map(at => at + rng.float())

  // The data says nothing about any parameter but the first.
  priors = linear_priors(1 + rng.below(3), -10.0, 10.0)
  options = Options { size: 500, budget: 1_000_000, target_tolerance: 0.1 }
  generation = posterior(priors, options, proposal => {
    var least = F64.infinity()
    for i, share in shares {
      least = min(least, (proposal.values[0] - centers[i]).abs() / share)
    }

    least
  })

  // The margin is four standard errors of the effective size that the user is told.
  for i, share in shares {
    inside = share_of(generation, sample => (sample.values[0] - centers[i]).abs() < 1.0)
    margin = 4.0 * (share * (1.0 - share) / generation.effective_size()).sqrt()
    expect inside.is_near(share, margin)
  }
}

test "a part that begins too rare is kept by starting at the target, as README.md advises" {
  options = Options { size: 500, budget: 10_000_000, initial_tolerance: 0.1, target_tolerance: 0.1 }
  generation = posterior([whole(1.0, 1000.0)], options, proposal => {
    n = proposal.values[0]
    if n == 900.0 { 0.0 } else { (n - 200.0).abs() + luck_of(proposal) }
  })

  expect generation.first_id == 0  // It's the only one.
  expect share_of(generation, sample => sample.values[0] == 900.0).is_near(0.909, 0.05)
}

// A region that fits the data. It narrows toward its center along `axes` as the tolerance falls,
// and stays broad along the others. With no axes, any values can fit by luck.
data Region { center: List<F64>, axes: List<Int>, is_slanted: Bool }

fn Region.random(dimensions: Size, axis_count: Size, edit rng: random.Rng) -> Region {
  Region {
    center: List.filled_by(dimensions, _ => 0.25 + 0.5 * rng.float()),
    axes: rng.sample(List.filled_by(dimensions, i => i), axis_count),
    is_slanted: rng.chance(0.5),
  }
}

// Under priors from 0 to 1, this is uniform from 0 to 1, whatever the region's shape.
fn Region.distance(self, proposal: Proposal) -> F64 {
  if @axes.is_empty() { return luck_of(proposal) }

  offsets = List.filled_by(@center.size, i => proposal.values[i] - @center[i])
  widths = @axes.map(i => {
    offset = offsets[i] + if @is_slanted and i > 0 { offsets[i - 1] } else { 0.0 }
    2.0 * (offset - offset.round())  // The range wraps around, so no region is cut off.
  })

  largest(widths).pow(F64(widths.size))
}

test "a part worth 20 samples at every tolerance keeps its share, whatever its shape" {
  set_time_limit(120s)
  dimensions = each(1..=4)
  part_axes = each(0..=dimensions)
  seed = 100 * each(1, 2) + 10 * dimensions + part_axes
  var rng = random.new(seed), in_part = Set<Int>()
  main = Region.random(dimensions, 1 + rng.below(dimensions), edit rng)
  part = Region.random(dimensions, part_axes, edit rng)

  priors = linear_priors(dimensions, 0.0, 1.0)
  generation = posterior(priors, aiming_at(0.005, size: 200), seed: seed, distance: proposal => {
    // The part is a ninth as likely as the main region, so it has a tenth of the weight.
    part_distance = 9.0 * part.distance(proposal)
    if part_distance <= 0.005 { in_part.add(proposal.id) }
    min(main.distance(proposal), part_distance)
  })

  expect share_of(generation, sample => in_part.has(sample.id)).is_near(0.1, 0.07)
}
