// Models whose posterior has a small or a broad part, which a search could lose.
// tests/small_parts.tests fits them for a seed or two, and slow/many_seeds.stet for many.

import simfit { Generation, Options, Prior, Proposal }
import ./fitting { largest, linear_priors, luck_of, posterior, share_of, whole }

// `share` is the weight that the part should have at the tests' targets.
pub table PartModel | share: F64 {
  broad_part        | 0.091  // There's a narrow mode at 0, but any values can fit by luck.
  lucky_model       | 0.048  // The first parameter chooses a model, and model 1 only fits by luck.
  distant_number    | 0.02   // 20 always fits, and 90 does once in 49 tries.
}

fn PartModel.priors(self) -> List<Prior> {
  match self {
    :broad_part => linear_priors(3, -1.0, 1.0)
    :lucky_model => [whole(0.0, 1.0)] + linear_priors(2, -1.0, 1.0)
    :distant_number => [whole(1.0, 100.0)]
  }
}

fn PartModel.distance(self, proposal: Proposal) -> F64 {
  (values, luck) = (proposal.values, luck_of(proposal))
  match self {
    :broad_part => min(largest(values), (10.0 * luck).cbrt())
    :lucky_model => if values[0] == 0.0 { largest(values[1..]) } else { (20.0 * luck).sqrt() }
    :distant_number => if values[0] == 90.0 { 49.0 * luck } else { (values[0] - 20.0).abs() + luck }
  }
}

pub fn PartModel.fit(self, options: Options, seed: Int) -> Generation {
  posterior(@priors(), options, proposal => @distance(proposal), seed)
}

// Returns the weight that the part has in this generation.
pub fn PartModel.share_in(self, generation: Generation) -> F64 {
  share_of(generation, sample => match self {
    :broad_part => largest(sample.values) > generation.tolerance
    :lucky_model => sample.values[0] == 1.0
    :distant_number => sample.values[0] == 90.0
  })
}
