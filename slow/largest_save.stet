// Times saving and restoring with 2,000 samples a generation and a million proposals.

import ../test/large_save { Load }

fn main() {
  Load { size: 2_000, budget: 1_000_000, time_allowed: 5s }.check_each_shape()
}
