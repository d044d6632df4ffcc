// Arithmetic on lists of weights.

import math

// Returns the weights, scaled to add up to 1.
pub fn shares_of(weights: [F64]) -> List<F64> {
  total = math.sum(weights)
  weights.map(weight => weight / total)
}

// Returns the same, given the logs of the weights.
pub fn shares_of_logs(logs: [F64]) -> List<F64> {
  log_total = log_of_sum(logs)
  logs.map(log => (log - log_total).exp())
}

pub fn running_totals(weights: [F64]) -> List<F64> {
  var totals = List<F64>(), total = 0.0
  for weight in weights {
    total += weight
    totals.push(total)
  }

  totals
}

// Returns the first index at which the running totals reach this share of the whole.
pub fn index_at_share(totals: [F64], share: F64) -> Int {
  require not totals.is_empty(), share <= 1.0

  wanted = share * totals[totals.size - 1]
  totals.partition_point(total => total < wanted)
}

// Returns the log of a sum, given the logs of its terms, which may be too large or small for an
// F64.
pub fn log_of_sum(logs: [F64]) -> F64 {
  largest = logs.max() else return -F64.infinity()
  largest + math.sum_of(logs, log => (log - largest).exp()).ln()
}
