// A finished generation's weighted samples, and what they say about each parameter.

import math
import ./weights { index_at_share, running_totals, shares_of }

// A proposal that was kept. Its values are in the same order as the priors.
pub data Sample { id: Int, values: List<F64>, distance: F64, weight: F64 }

// Its methods go by the ratios of the weights, so they also work on a selection of its samples.
pub data Generation {
  names: List<Text>,  // The parameters' names.
  tolerance: F64,
  samples: List<Sample>,  // These are in proposal order, and their weights add up to 1.
  first_id: Int,  // The id of its first proposal.
  proposals: Int,  // How many proposals it took, up to and including the last one that was kept.
}

// A parameter's weighted mean and median, and a credible interval from `low` to `high`.
pub data Estimate { name: Text, mean: F64, median: F64, low: F64, high: F64 }

// The share of the weight that an interval has to cover, such as 0.95.
pub type Level = F64 where 0.0 <= it <= 1.0

// Returns an estimate for each parameter. Each interval's ends are sampled values, and it leaves
// out at most half of `1 - level` of the weight on each side.
pub fn Generation.estimates(self, level: Level = 0.95) -> List<Estimate> {
  require not @samples.is_empty()

  List.filled_by(@names.size, parameter => @estimate(parameter, level))
}

// Returns how many equally weighted samples would be as informative as these. If it's small, a few
// samples carry most of the weight, and the estimates are unreliable.
pub fn Generation.effective_size(self) -> F64 {
  if @samples.is_empty() { return 0.0 }
  shares = shares_of(@weights())
  1.0 / math.dot(shares, shares)
}

pub fn Generation.acceptance_rate(self) -> F64 { F64(@samples.size) / F64(@proposals) }

internal fn Generation.weights(self) -> List<F64> { @samples.map(sample => sample.weight) }

// Returns the id after that of its last sample.
internal fn Generation.end(self) -> Int { @first_id + @proposals }

// Whether the samples are the generation's first close proposals, given the reported distances.
// Every proposal up to the last sample has been reported, and none that was close was passed over.
internal spec fn Generation.is_in_proposal_order(self, distances: SpecMap<Int, F64>) -> Bool {
  end = @first_id + @proposals
  (every sample in @samples {
    @first_id <= sample.id < end and identical(distances.get(sample.id), some(sample.distance))
  })
    and (every i in 1..@samples.size { @samples[i - 1].id < @samples[i].id })
    and every id in @first_id..end {
      distances.get(id) is some(distance)
        and (not (distance.is_finite() and distance <= @tolerance)
          or any sample in @samples { sample.id == id })
    }
}

fn Generation.estimate(self, parameter: Int, level: Level) -> Estimate {
  var pairs = @samples.map(sample => (sample.values[parameter], sample.weight))
  pairs.sort_by(((value, _)) => value)
  values = pairs.map(((value, _)) => value)
  shares = shares_of(pairs.map(((_, weight)) => weight))
  totals = running_totals(shares)
  tail = (1.0 - level) / 2.0

  Estimate {
    name: @names[parameter],
    // The shares add up to 1 only to within rounding, which mustn't put the mean out of range.
    mean: math.dot(values, shares).clamp(values[0], values[values.size - 1]),
    median: values[index_at_share(totals, 0.5)],
    low: values[index_at_share(totals, tail)],
    high: values[index_at_share(totals, 1.0 - tail)],
  }
}
