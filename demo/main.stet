// Fits an epidemic model to the influenza outbreak at an English boarding school in 1978. The model
// is easy to simulate, but the probability of its daily counts has no simple formula.

import math
import random
import simfit { Fit, Options, Prior }

const pupils = 763

// How many pupils were in bed on each day.
const observed: List<Int> = [3, 8, 26, 76, 225, 298, 258, 233, 189, 128, 68, 29, 14, 4]

// Plays out one infection or recovery at a time, and returns how many pupils are ill on each day.
fn simulate_outbreak(contacts_per_day: F64, days_ill: F64, seed: u64) -> List<Int> {
  var rng = random.new(seed), counts = List<Int>()
  var susceptible = pupils - 1, ill = 1, now = 0.0
  while ill > 0 and counts.size < observed.size {
    infection_rate = contacts_per_day * F64(ill * susceptible) / F64(pupils)
    event_rate = infection_rate + F64(ill) / days_ill
    now -= (1.0 - rng.float()).ln() / event_rate
    while counts.size < observed.size and F64(counts.size + 1) <= now { counts.push(ill) }

    if rng.chance(infection_rate / event_rate) {
      susceptible -= 1
      ill += 1
    } else {
      ill -= 1
    }
  }

  counts.grow_to(observed.size, 0)
  counts
}

// Returns the root mean square error, in pupils.
fn distance_from_observed(counts: [Int]) -> F64 {
  squares = math.sum_of_pairs(counts, observed, (count, real) => F64(count - real).powi(2))
  (squares / F64(observed.size)).sqrt()
}

fn main() -> u8 {
  priors = [
    Prior { name: "contacts per day", low: 0.2, high: 20.0, scale: :log },
    Prior { name: "days ill", low: 0.5, high: 10.0 },
  ]

  options = Options { size: 300, budget: 50_000, target_tolerance: 30.0 }
  var fit = Fit.new(priors, options, random.new(1978))
  outcome = fit.run(proposal => {
    distance_from_observed(simulate_outbreak(proposal.values[0], proposal.values[1], proposal.seed))
  })

  for generation in fit.generations {
    kept = "kept {generation.samples.size} of {generation.proposals}"
    Console.print("tolerance {generation.tolerance.to_fixed(1).pad_start(8)}: {kept}")
  }

  Console.print("Stopped after {outcome.proposals} simulations, because {outcome.reason}.")
  last = outcome.generation else return 1
  for estimate in last.estimates(0.95) {
    interval = "{estimate.low.to_fixed(2)} to {estimate.high.to_fixed(2)}"
    Console.print("{estimate.name}: {estimate.median.to_fixed(2)} (95% interval {interval})")
  }

  0
}
