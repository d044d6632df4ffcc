const usual = Options { size: 4, budget: 100 }

test "the next tolerance is a quantile of the distances, but never below the target" {
  distances = [4.0, 1.0, 3.0, 2.0]
  expect next_tolerance(usual, F64.infinity(), distances) == 2.0
  expect next_tolerance(Options { ..usual, quantile: 0.01 }, 5.0, distances) == 1.0
  expect next_tolerance(Options { ..usual, quantile: 1.0 }, 5.0, distances) == 4.0
  expect next_tolerance(Options { ..usual, target_tolerance: 2.5 }, 5.0, distances) == 2.5
}

test "tied distances don't stall the tolerance" {
  expect next_tolerance(usual, 3.0, [3.0, 3.0, 1.0, 0.0, 3.0]) == 1.0
  expect next_tolerance(usual, 3.0, [3.0, 3.0, 3.0]) == 2.9999999999999996
}

test "each option is refused outside its range" {
  expect find_invalid(Options { ..usual, size: 0 }) == :size
  expect find_invalid(Options { ..usual, budget: 3 }) == :budget
  expect find_invalid(Options { ..usual, max_generations: 0 }) == :max_generations
  for bad in [-0.1, F64.nan()] {
    expect find_invalid(Options { ..usual, target_tolerance: bad }) == :target_tolerance
    expect find_invalid(Options { ..usual, initial_tolerance: bad }) == :initial_tolerance
  }

  for bad in [0.0, 1.1, F64.nan()] {
    expect find_invalid(Options { ..usual, quantile: bad }) == :quantile
  }

  for bad in [-0.1, 1.1, F64.nan()] {
    expect find_invalid(Options { ..usual, min_acceptance_rate: bad }) == :min_acceptance_rate
  }
}

expect find_invalid(Options { size: 1, budget: 1, max_generations: 1 }) is none
expect "{OptionError.size}" == "size must be at least 1"
