// Where a fit's proposals come from. It's renewed for each round.

import random { Rng }
import ./sampler { Sampler }

const salt: u64 = 0x7369_6d66_6974  // This spells "simfit". Any arbitrary number would do.

// Each round has its own generator, seeded from `seeds`. So the surplus proposals of one round,
// whose number depends on timing, don't change the proposals of the next.
pub data Proposer { sampler: Sampler, rng: Rng, seeds: Rng }

// Returns the proposer for a round that's beginning.
pub fn Proposer.new(take sampler: Sampler, take seeds: Rng) -> Proposer {
  // The caller of `Fit.new` may still have a copy of `seeds`, and seed their simulator from it.
  // Without the salt, its noise would be the numbers that made the proposals.
  rng = random.new(seeds.next() ^ salt)
  Proposer { sampler, rng, seeds }
}
