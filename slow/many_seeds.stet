// Fits posteriors that have a broad or a small part, each for many seeds, and checks how often the
// part is lost and what share it gets.

import math
import simfit { Generation }
import ../tests/fitting { aiming_at, posterior, share_of, whole }
import ../tests/part_models { PartModel }

data Expected { share: F64, margin: F64, most_lost: Int }

// Each share is the weight that the part had for one seed.
fn check(part: Str, shares: [F64], expected: Expected) {
  lost = shares.count(share => share == 0.0)
  mean = math.sum(shares) / F64(shares.size)
  Console.print("{part}: lost for {lost} of {shares.size} seeds, mean share {mean.to_fixed(4)}")
  if lost > expected.most_lost { panic("it's lost too often") }
  if not mean.is_near(expected.share, expected.margin) { panic("that's the wrong share") }
}

// Returns the last generation for each seed from 1 up.
fn check_model(
  model: PartModel,
  target: F64,
  seeds: Size,
  margin: F64,
  most_lost: Int,
) -> List<Generation> {
  generations = List.filled_by(seeds, i => model.fit(aiming_at(target), seed: i + 1))
  shares = generations.map(generation => model.share_in(generation))
  check(model.name, shares, Expected { share: model.share, margin, most_lost })
  generations
}

fn main() {
  broad = check_model(:broad_part, target: 0.05, seeds: 20, margin: 0.02, most_lost: 1)
  intervals = broad.map(generation => generation.estimates(0.95)[0])
  if intervals.count(x => x.low <= -0.1 and x.high >= 0.1) < 17 {
    panic("too many intervals are narrow")
  }

  _ = check_model(:lucky_model, target: 0.03, seeds: 20, margin: 0.015, most_lost: 2)
  _ = check_model(:distant_number, target: 1.0, seeds: 200, margin: 0.003, most_lost: 5)

  tops = List.filled_by(10, i => {
    posterior([whole(1.0, 1e12)], aiming_at(1.0), proposal => 1e12 - proposal.values[0], i + 1)
  })

  for top in [1e12 - 1.0, 1e12] {
    shares = tops.map(generation => share_of(generation, sample => sample.values[0] == top))
    check("{top}", shares, Expected { share: 0.5, margin: 0.03, most_lost: 0 })
  }
}
