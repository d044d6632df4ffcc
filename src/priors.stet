// What the user believes about each parameter before seeing the data.
//
// The search doesn't work on parameter values, but on positions in the unit cube, where every prior
// is uniform. So it needn't know about units or scales, and no range is wide enough to overflow it.
// A fixed parameter has no coordinate there, since each dimension makes the search harder.
//
// Each value of a whole-number parameter has an equal stretch of its coordinate. Positions are
// never rounded to match, so the weights stay right, and samples that share a value still have a
// spread.

// There are about 10^16 positions on an axis, so each of this many whole numbers gets thousands.
const most_whole_numbers = 1e12

// Beyond 2^53, some whole numbers aren't floats.
const largest_exact = 9_007_199_254_740_992.0

// On a linear scale, 1 to 2 is as likely as 10 to 11. On a log scale, it's as likely as 10 to 20.
// The whole scale has only the whole numbers in the range, which are all equally likely.
pub type Scale = linear | log | whole

// A parameter's range, which includes both ends.
pub data Prior { name: Text, low: F64, high: F64, scale: Scale = :linear }

// Each case but the first holds the name of the parameter.
pub type PriorError =
  | no_priors
  | not_finite(Text)
  | reversed(Text)
  | not_positive(Text)
  | no_whole_number(Text)
  | too_many_whole_numbers(Text)
  | whole_numbers_too_large(Text)

PriorError is Shown {
  fn text(self) -> Text {
    match self {
      :no_priors => "there must be at least one prior"
      :not_finite(name) => "the range of {name} must have finite ends"
      :reversed(name) => "the range of {name} has its low end above its high end"
      :not_positive(name) => "the range of {name} must be above 0, since it's on a log scale"
      :no_whole_number(name) => "the range of {name} must include a whole number"
      :too_many_whole_numbers(name) => "the range of {name} must hold at most 10^12 whole numbers"
      :whole_numbers_too_large(name) =>
        "the range of {name} must be within ±2^53, since it holds several whole numbers"
    }
  }
}

pub spec fn are_valid(priors: [Prior]) -> Bool {
  priors.size > 0 and every prior in priors { prior.is_valid() }
}

spec fn Prior.is_valid(self) -> Bool {
  @low.is_finite() and @high.is_finite() and @low <= @high and match @scale {
    :linear => true
    :log => @low > 0.0
    :whole => @low.ceil() <= @high.floor()
  }
}

// Whether floats are fine enough to make the numbers in each whole range equally likely. Only a new
// fit needs this, since one that an earlier version saved has to carry on.
pub spec fn are_resolved(priors: [Prior]) -> Bool {
  every prior in priors {
    (first, last) = (prior.low.ceil(), prior.high.floor())
    prior.scale != :whole
      or first == last
      or (last - first < 1e12
        and -9_007_199_254_740_992.0 <= first
        and last <= 9_007_199_254_740_992.0)
  }
}

// Whether the parameter can have this value.
spec fn Prior.has(self, value: F64) -> Bool {
  @low <= value <= @high and (@scale != :whole or value.floor() == value)
}

// Whether there's one value for each prior, and it's one that the prior has.
pub spec fn are_within(values: [F64], priors: [Prior]) -> Bool {
  values.size == priors.size and every i, prior in priors { prior.has(values[i]) }
}

pub fn allows(priors: [Prior], values: [F64]) -> Bool {
  claim result == are_within(values, priors)

  values.size == priors.size and every i, prior in priors {
    prior.low <= values[i] <= prior.high
      and (prior.scale != :whole or values[i].floor() == values[i])
  }
}

// Refuses priors that no fit could draw from, whether it's new or restored.
pub fn check_for_any_fit(priors: [Prior]) fails PriorError {
  claim succeeds == are_valid(priors)

  if priors.is_empty() { fail :no_priors }
  for prior in priors {
    if not (prior.low.is_finite() and prior.high.is_finite()) { fail :not_finite(prior.name) }
    if prior.low > prior.high { fail :reversed(prior.name) }
    if prior.scale == :log and prior.low <= 0.0 { fail :not_positive(prior.name) }
    if prior.least() > prior.greatest() { fail :no_whole_number(prior.name) }
  }
}

// Also refuses a range whose whole numbers can't be equally likely. Restoring mustn't call this,
// since earlier versions accepted such ranges, and their saves have to carry on.
pub fn check_for_new_fit(priors: [Prior]) fails PriorError {
  claim succeeds == (are_valid(priors) and are_resolved(priors))

  check_for_any_fit(priors)
  for prior in priors {
    if prior.scale != :whole or prior.is_fixed() { continue }

    (first, last) = (prior.least(), prior.greatest())
    if not (last - first < most_whole_numbers) { fail :too_many_whole_numbers(prior.name) }
    if first < -largest_exact or last > largest_exact { fail :whole_numbers_too_large(prior.name) }
  }
}

// Returns how many coordinates a position has.
pub fn dimensions_of(priors: [Prior]) -> Size { priors.count(prior => not prior.is_fixed()) }

fn Prior.is_fixed(self) -> Bool { @least() == @greatest() }

// Returns the least value that the parameter can have.
fn Prior.least(self) -> F64 {
  claim if @is_valid() { @has(result) and result <= @greatest() }

  proof rounding_inward(@low, @high)
  if @scale != :whole { return @low }
  if @low.ceil() == 0.0 { 0.0 } else { @low.ceil() }  // The ceiling of -0.5 is -0.
}

fn Prior.greatest(self) -> F64 {
  claim if @is_valid() { @has(result) }

  proof rounding_inward(@low, @high)
  if @scale == :whole { @high.floor() } else { @high }
}

// Rounding a range's ends inward makes them whole, and doesn't widen it.
proof fn rounding_inward(low: F64, high: F64) {
  claim if low.is_finite() { low <= low.ceil() and low.ceil().floor() == low.ceil() }
  claim if high.is_finite() {
    high.floor() <= high and high.floor().floor() == high.floor()
  }
}

// Returns the parameter values at a position in the unit cube.
pub fn values_at(priors: [Prior], position: [F64]) -> List<F64> {
  require position.size == dimensions_of(priors)

  claim if are_valid(priors) { are_within(result, priors) }

  var values = List<F64>(), axis = 0
  for prior in priors {
    if prior.is_fixed() {
      values.push(prior.least())
    } else {
      values.push(prior.value_at(position[axis]))
      axis += 1
    }
  }

  values
}

// Returns the value that has this share of the prior's probability below it.
fn Prior.value_at(self, share: F64) -> F64 {
  claim if @is_valid() { @has(result) }

  value = match @scale {
    :linear => interpolate(@low, @high, share)
    :log => interpolate(@low.ln(), @high.ln(), share).exp()
    :whole => whole_number_at(@least(), @greatest(), share)
  }

  if value.is_nan() { panic("a point between two finite numbers is a number") }

  // Rounding can carry a value just past an end, as exp(ln(x)) needn't be x. And a share of exactly
  // 1 is where the next whole number's stretch would begin.
  value.clamp(@least(), @greatest())
}

fn whole_number_at(first: F64, last: F64, share: F64) -> F64 {
  claim result.is_nan() or result.floor() == result

  count = last - first + 1.0
  value = if count.is_finite() {
    // Far from 0, the sum would round some fractions up to the next number, so they're dropped
    // first.
    first + (share * count).floor()
  } else {
    // Only an old save has a range so wide that its count overflows, since a new fit refuses it.
    interpolate(first, last, share)
  }

  value.floor()
}

// This avoids `high - low`, which can overflow.
fn interpolate(low: F64, high: F64, share: F64) -> F64 { low * (1.0 - share) + high * share }
