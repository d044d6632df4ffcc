// Fits with a parameter that's a whole number.

import random
import simfit { Fit, Generation, Options, Prior, PriorError, Proposal }
import ./by_hand { start_unlimited }
import ./fitting { aiming_at, last_generation, linear, posterior, share_of, whole }

const large = Options { size: 4_000, budget: 100_000 }

fn share_at(generation: Generation, value: Int) -> F64 {
  share_of(generation, sample => sample.values[0] == F64(value))
}

test "the ends of a range are as likely as the numbers between them" {
  var fit = Fit.new([whole(1.0, 4.0)], Options { ..large, max_generations: 1 }, random.new(1))
  generation = last_generation(fit.run(_ => 1.0))
  for value in 1..=4 { expect share_at(generation, value).is_near(0.25, 0.03) }
  expect generation.samples.all(sample => [1.0, 2.0, 3.0, 4.0].has(sample.values[0]))

  estimate = generation.estimates(0.95)[0]
  expect (estimate.low, estimate.high) == (1.0, 4.0)
}

test "data that says nothing leaves whole numbers equally likely, on both sides of 0" {
  set_time_limit(120s)
  var fit = Fit.new([whole(-2.0, 2.0)], Options { ..large, max_generations: 4 }, random.new(1))
  var noise = random.new(2)
  outcome = fit.run(_ => noise.float())
  expect outcome.reason == :generation_limit

  generation = last_generation(outcome)
  for value in -2..=2 { expect share_at(generation, value).is_near(0.2, 0.03) }
}

test "3 heads give the posterior of how many coins were tossed" {
  set_time_limit(120s)
  generation = posterior([whole(3.0, 8.0)], large, proposal => {
    coins = proposal.values[0].to_int() else panic("it's from 3 to 8")
    var noise = random.new(proposal.seed), heads = 0
    for _ in 0..coins { heads += Int(noise.chance(0.5)) }
    F64((heads - 3).abs())
  })

  expect generation.tolerance == 0.0
  for i, share in [0.084, 0.168, 0.209, 0.209, 0.183, 0.147] {
    expect share_at(generation, 3 + i).is_near(share, 0.03)
  }

  estimate = generation.estimates(0.95)[0]
  expect (estimate.low, estimate.median, estimate.high) == (3.0, 6.0, 8.0)
  expect estimate.mean.is_near(5.68, 0.15)
}

fn start_mixed(n: Prior, budget: Int = 100_000) -> Fit {
  options = Options { size: 200, budget, target_tolerance: 0.01 }
  Fit.new([n, linear(0.0, 1.0)], options, random.new(1))
}

fn mixed_distance(proposal: Proposal) -> F64 {
  (proposal.values[0] - 37.0).abs() + (proposal.values[1] - 0.3).abs()
}

test "the search goes on for a linear parameter after a whole number has settled" {
  var fit = start_mixed(whole(1.0, 1_000.0))
  outcome = fit.run(mixed_distance)
  expect outcome.reason == :target_reached
  expect last_generation(outcome).samples.all(sample => sample.values[0] == 37.0)
}

test "a fixed whole number gives the same generations as any other constant" {
  var fit = start_mixed(each(whole(37.0, 37.0), whole(36.5, 37.5)))
  var constant = start_mixed(linear(37.0, 37.0, "n"))
  expect fit.run(mixed_distance) == constant.run(mixed_distance)
  expect fit.generations == constant.generations
}

test "a range that's reversed or isn't finite is refused by name" {
  expect Fit.new([whole(5.0, 2.0)], large, random.new(1)) fails PriorError(:reversed("n"))
  expect Fit.new([whole(0.0, F64.infinity())], large, random.new(1)) fails PriorError(
    :not_finite("n")
  )
}

test "a fit with a whole number ends the same if it's saved, restored and given more budget" {
  var short = start_mixed(whole(1.0, 1_000.0), budget: 1_000)
  expect short.run(mixed_distance).reason == :budget_exhausted

  var fit = Fit.restore(short.save()), direct = start_mixed(whole(1.0, 1_000.0))
  fit.loosen(Options { ..fit.options, budget: 100_000 })
  expect fit.run(mixed_distance) == direct.run(mixed_distance)
  expect fit.generations == direct.generations
}

// Returns a number of either sign. Most are small, and some are too large to have a fraction.
fn random_end(edit rng: random.Rng) -> F64 {
  exponent = if rng.chance(0.1) {
    1024
  } else {
    rng.below(if rng.chance(0.7) { 4 } else { 64 })
  }

  end = (2.0 * rng.float() - 1.0).ldexp(exponent)
  if rng.chance(0.5) { end.round() } else { end }
}

test "values are whole and in range, for any range and in any place among other scales" (
  seed: u64,
) {
  var rng = random.new(seed)
  (a, b) = (random_end(edit rng), random_end(edit rng))
  n = whole(min(a, b), max(a, b) + 1.0)
  var priors: List<Prior> = [
    n,
    linear(0.1, 0.9),
    Prior { name: "rate", low: 0.1, high: 0.9, scale: :log },
  ]

  rng.shuffle(edit priors)
  var fit = start_unlimited(priors, Options { size: 1 + rng.below(20), budget: 150 }, rng)
  var given = List<List<F64>>()
  _ = fit.run(proposal => {
    given.push(proposal.values)
    F64(proposal.seed)
  })

  for generation in fit.generations {
    given.append(generation.samples.map(sample => sample.values))
  }

  for values in given {
    for i, prior in priors {
      expect prior.low <= values[i] <= prior.high
      expect (values[i] == values[i].trunc()) == (prior == n)
    }
  }
}

test "a range whose numbers can't be equally likely is refused by name" {
  many = each(whole(1.0, 6e15), whole(0.0, 1e12), whole(-F64.max_value(), F64.max_value()))
  expect Fit.new([many], large, random.new(1)) fails PriorError(:too_many_whole_numbers("n"))

  edge = 2.0.powi(53)
  far = each(whole(edge, edge + 8.0), whole(-edge - 2.0, -edge))
  expect Fit.new([far], large, random.new(1)) fails PriorError(:whole_numbers_too_large("n"))
}

expect "{PriorError.too_many_whole_numbers("n")}"
  == "the range of n must hold at most 10^12 whole numbers"

expect "{PriorError.whole_numbers_too_large("n")}"
  == "the range of n must be within ±2^53, since it holds several whole numbers"

test "the largest ranges, a lone huge number and fractional ends are accepted" {
  prior = each(
    whole(1.0, 1e12),
    whole(2.0.powi(53) - 8.0, 2.0.powi(53)),
    whole(-0.5, 1e12 - 0.5),
    whole(1e20, 1e20),
    whole(0.5, 3.5),
    linear(1.0, 6e15),
  )

  expect Fit.new([prior], large, random.new(1)) succeeds
}

test "the top two of 10^12 numbers are equally likely" {
  set_time_limit(120s)
  generation = posterior([whole(1.0, 1e12)], aiming_at(1.0), proposal => 1e12 - proposal.values[0])

  // The margin is three standard errors.
  for value in [999_999_999_999, 1_000_000_000_000] {
    expect share_at(generation, value).is_near(0.5, 0.05)
  }
}
