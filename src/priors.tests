import random
import ./fit { Fit }
import ./options { Options }
import ../tests/fitting { linear, whole }

fn log(low: F64, high: F64) -> Prior { Prior { name: "x", low, high, scale: :log } }

test "a position is spread evenly over a linear range, and by ratios over a log range" {
  values = values_at([linear(-2.0, 6.0), log(0.01, 100.0)], [0.25, 0.75])
  expect values[0] == 0.0
  expect values[1].is_near(10.0, 1e-12)
}

test "a fixed parameter takes no coordinate" {
  priors = [linear(3.0, 3.0), linear(0.0, 8.0), log(5.0, 5.0), linear(0.0, 4.0)]
  expect values_at(priors, [0.25, 0.75]) == [3.0, 2.0, 5.0, 3.0]
}

test "the widest range doesn't overflow" {
  widest = linear(-F64.max_value(), F64.max_value())
  expect widest.value_at(0.5) == 0.0
  expect (widest.value_at(0.75) / F64.max_value()).is_near(0.5, 1e-15)
}

test "rounding never carries a value out of its range" {
  prior = each(linear(0.1, 0.1), log(0.1, 0.1), log(3.0, 10.0), log(5e-324, F64.max_value()))
  expect prior.low <= prior.value_at(each(0.0, 0.3, 1.0 - F64.epsilon(), 1.0)) <= prior.high
}

test "a range that nothing can be drawn from is refused" {
  expect check_for_any_fit([]) fails :no_priors
  expect check_for_any_fit([linear(0.0, F64.infinity())]) fails :not_finite("x")
  expect check_for_any_fit([linear(F64.nan(), 1.0)]) fails :not_finite("x")
  expect check_for_any_fit([linear(0.0, 1.0), linear(2.0, 1.0)]) fails :reversed("x")
  expect check_for_any_fit([log(0.0, 1.0)]) fails :not_positive("x")
}

test "each whole number has an equal stretch of positions, however far it is from 0" {
  first = each(1.0, 0.0, -2.0, -40.0, 1e15, 2.0.powi(53) - 7.0, -(2.0.powi(53)))
  count = each(2..=8)
  prior = whole(first, first + F64(count - 1))
  for i in 0..100 * count {
    expect prior.value_at((F64(i) + 0.5) / F64(100 * count)) == first + F64(i / 100)
  }

  expect prior.value_at(0.0) == prior.low and prior.value_at(1.0) == prior.high
}

test "fractional ends stand for the whole numbers between them" {
  share = F64(each(0..=20)) / 20.0
  expect whole(0.2, 3.9).value_at(share) == whole(1.0, 3.0).value_at(share)
  expect whole(-3.9, -0.2).value_at(share) == whole(-3.0, -1.0).value_at(share)
}

test "a range with one whole number fixes its parameter" {
  values = values_at([whole(37.0, 37.0), whole(1.5, 2.5), whole(-0.5, 0.5)], [])
  expect "{values}" == "[37, 2, 0]"
  expect values[2].bits() == 0  // It isn't -0.
}

test "the widest range of whole numbers, which only an old save can have, doesn't overflow" {
  widest = whole(-F64.max_value(), F64.max_value())
  expect widest.value_at(0.0) == widest.low and widest.value_at(1.0) == widest.high
  expect (widest.value_at(0.75) / F64.max_value()).is_near(0.5, 1e-15)
}

test "a range with no whole number is refused" {
  (low, high) = each((1.2, 1.8), (2.5, 2.5), (-0.9, -0.1), (5e-324, 5e-324))
  expect check_for_any_fit([whole(low, high)]) fails :no_whole_number("n")
}

expect "{PriorError.no_whole_number("n")}" == "the range of n must include a whole number"

// A draw from the prior is one of this many evenly spaced positions.
const positions = 1 << 53

// Returns how many of those positions give a value whose offset from the low end is below this.
fn Prior.positions_below(self, offset: Int) -> Int {
  var low = 0, high = positions
  while low < high {
    middle = (low + high) / 2
    if @value_at(F64(middle) / F64(positions)) - @low < F64(offset) {
      low = middle + 1
    } else {
      high = middle
    }
  }

  low
}

test "in any range that a new fit accepts, each whole number is as likely as the rest" (seed: u64) {
  var rng = random.new(seed)
  for _ in 0..20 {
    low = (2.0 * rng.float() - 1.0).ldexp(rng.below(57)).round()
    prior = whole(low, low + rng.float().ldexp(rng.below(57)).round())
    _ = Fit.new([prior], Options { size: 1, budget: 1 }, rng) catch _ { continue }

    count = (prior.high - prior.low).to_int() else panic("it's below 2^57")
    offset = rng.below(count + 1)
    own = prior.positions_below(offset + 1) - prior.positions_below(offset)
    expect (F64(own) * F64(count + 1) / F64(positions)).is_near(1.0, 0.001)
  }
}
