// Each pair is a value of x and its weight. The parameter y is always -x.
fn generation_of(pairs: [(F64, F64)]) -> Generation {
  samples = pairs.map(((x, weight)) => Sample { id: 0, values: [x, -x], distance: 0.0, weight })
  Generation { names: ["x", "y"], tolerance: 1.0, samples, first_id: 0, proposals: 16 }
}

test "estimates follow the weights, and not the number of samples" {
  generation = generation_of([(8.0, 0.625), (1.0, 0.0625), (16.0, 0.0625), (2.0, 0.25)])
  expect generation.estimates(0.75) == [
    Estimate { name: "x", mean: 6.5625, median: 8.0, low: 2.0, high: 8.0 },
    Estimate { name: "y", mean: -6.5625, median: -8.0, low: -8.0, high: -2.0 },
  ]

  whole = generation.estimates(1.0)[0]
  expect (whole.low, whole.high) == (1.0, 16.0)
}

test "an interval covers 95% by default" {
  estimate = generation_of(List.filled_by(101, i => (F64(i), 1.0 / 101.0))).estimates()[0]
  expect (estimate.low, estimate.median, estimate.high) == (2.0, 50.0, 98.0)
}

test "samples that all agree give exactly their value" {
  size = each(1, 3, 7, 10)
  estimate = generation_of(List.filled(size, (0.1, 1.0 / F64(size)))).estimates()[0]
  expect estimate == Estimate { name: "x", mean: 0.1, median: 0.1, low: 0.1, high: 0.1 }
}

test "an interval cuts off as much of each tail as its level allows, and no more" (
  first: (i8, u8),
  rest: List<(i8, u8)>,
  level_in_255ths: u8,
) {
  counted = (rest + [first]).map(((x, count)) => (F64(x), F64(count) + 1.0))
  total = math.sum_of(counted, ((_, count)) => count)
  pairs = counted.map(((x, count)) => (x, count / total))
  level = F64(level_in_255ths) / 255.0
  tail = (1.0 - level) / 2.0
  estimate = generation_of(pairs).estimates(level)[0]

  expect weight_where(pairs, x => x < estimate.low) <= tail + 1e-12
  expect weight_where(pairs, x => x <= estimate.low) >= tail - 1e-12
  expect weight_where(pairs, x => x > estimate.high) <= tail + 1e-12
  expect weight_where(pairs, x => x >= estimate.high) >= tail - 1e-12
}

fn weight_where(pairs: [(F64, F64)], counts: fn(F64) -> Bool) -> F64 {
  math.sum_of(pairs, ((x, weight)) => if counts(x) { weight } else { 0.0 })
}

test "uneven weights lower the effective size" {
  even = generation_of(List.filled(4, (1.0, 0.25)))
  expect even.effective_size() == 4.0 and even.acceptance_rate() == 0.25
  expect generation_of([(1.0, 0.75), (2.0, 0.25)]).effective_size() == 1.6
  expect generation_of([]).effective_size() == 0.0
}

test "one mode's samples can be summarized by themselves" {
  both = generation_of([(-5.0, 0.75), (4.0, 0.125), (6.0, 0.125)])
  right = Generation { ..both, samples: both.samples.filter(sample => sample.values[0] > 0.0) }
  expect right.estimates()[0].mean == 5.0
  expect right.effective_size() == 2.0
}

test "a summary depends only on the ratios of the weights" (first: (i8, u8), rest: List<(i8, u8)>) {
  pairs = (rest + [first]).map(((x, count)) => (F64(x), F64(count) + 1.0))

  // Multiplying by a power of 2 is exact. The last two would overflow or vanish if squared.
  factor = 2.0.powi(each(-1, 3, -900, 900))
  plain = generation_of(pairs)
  scaled = generation_of(pairs.map(((x, weight)) => (x, weight * factor)))
  expect scaled.estimates() == plain.estimates()
  expect scaled.effective_size() == plain.effective_size()
  expect 1.0 <= plain.effective_size() <= F64(pairs.size) + 1e-9
}
