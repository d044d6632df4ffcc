// Fits posteriors that have a broad or a small part, each for many seeds, and checks how often the
// part is lost and what share it gets.

import math
import simfit { Generation, Prior }
import ../tests/fitting { aiming_at, largest, linear_priors, luck_of, posterior, share_of, whole }

// Returns the last generation for each seed from 1 up.
fn posteriors(
  priors: [Prior],
  target_tolerance: F64,
  seeds: Size,
  distance: fn([F64], F64) -> F64,
) -> List<Generation> {
  List.filled_by(seeds, i => {
    posterior(priors, aiming_at(target_tolerance), seed: i + 1, distance: proposal => {
      distance(proposal.values, luck_of(proposal))
    })
  })
}

data Expected { share: F64, margin: F64, most_lost: Int }

fn check(part: Str, generations: [Generation], expected: Expected, is_in_part: fn([F64]) -> Bool) {
  shares = generations.map(generation => share_of(generation, sample => is_in_part(sample.values)))
  lost = shares.count(share => share == 0.0)
  mean = math.sum(shares) / F64(shares.size)
  Console.print("{part}: lost for {lost} of {shares.size} seeds, mean share {mean.to_fixed(4)}")
  if lost > expected.most_lost { panic("it's lost too often") }
  if not mean.is_near(expected.share, expected.margin) { panic("that's the wrong share") }
}

fn main() {
  broad = posteriors(linear_priors(3, -1.0, 1.0), 0.05, 20, (values, luck) => {
    min(largest(values), (10.0 * luck).cbrt())
  })

  check("a broad part", broad, Expected { share: 0.091, margin: 0.02, most_lost: 1 }, values => {
    largest(values) > 0.05
  })

  intervals = broad.map(generation => generation.estimates(0.95)[0])
  if intervals.count(x => x.low <= -0.1 and x.high >= 0.1) < 17 {
    panic("too many intervals are narrow")
  }

  priors = [whole(0.0, 1.0)] + linear_priors(2, -1.0, 1.0)
  models = posteriors(priors, 0.03, 20, (values, luck) => {
    if values[0] == 0.0 { largest(values[1..]) } else { (20.0 * luck).sqrt() }
  })

  check("a model", models, Expected { share: 0.048, margin: 0.015, most_lost: 2 }, values => {
    values[0] == 1.0
  })

  modes = posteriors([whole(1.0, 100.0)], 1.0, 200, (values, luck) => {
    if values[0] == 90.0 { 49.0 * luck } else { (values[0] - 20.0).abs() + luck }
  })

  check("a small mode", modes, Expected { share: 0.02, margin: 0.003, most_lost: 5 }, values => {
    values[0] == 90.0
  })

  tops = posteriors([whole(1.0, 1e12)], 1.0, 10, (values, _) => 1e12 - values[0])
  for top in [1e12 - 1.0, 1e12] {
    check("{top}", tops, Expected { share: 0.5, margin: 0.03, most_lost: 0 }, values => {
      values[0] == top
    })
  }
}
