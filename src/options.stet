// What the user asks of a fit, and the tolerances and reasons to stop that follow from it.

import ./generation { Generation }

pub data Options {
  size: Int,    // How many samples each generation has.
  budget: Int,  // The most proposals that will be handed out, over all generations.

  // The fit stops after a generation whose tolerance is this or less.
  target_tolerance: F64 = 0.0,

  // The first generation's tolerance. By default it keeps every simulation that doesn't fail.
  initial_tolerance: F64 = F64.infinity(),

  // Each later tolerance is this quantile of the previous generation's distances.
  quantile: F64 = 0.5,

  max_generations: Int? = none,

  // The fit gives up on a generation that can't fill while keeping this share of its proposals.
  min_acceptance_rate: F64 = 0.0,
}

// If several reasons apply at once, the first of them is given.
pub table StopReason | description: Str {
  target_reached     | "the target tolerance was reached"
  generation_limit   | "the limit on generations was reached"
  budget_exhausted   | "the budget ran out"
  acceptance_too_low | "too few proposals were close enough"
}

StopReason is Shown {
  fn text(self) -> Text { @description }
}

pub table OptionError | requirement: Str {
  size                | "at least 1"
  budget              | "at least size, or no generation could finish"
  target_tolerance    | "at least 0"
  initial_tolerance   | "at least 0"
  quantile            | "above 0 and at most 1"
  max_generations     | "at least 1"
  min_acceptance_rate | "from 0 to 1"
}

OptionError is Shown {
  fn text(self) -> Text { "{@name} must be {@requirement}" }
}

// An option that was asked to change in a way that a fit's past might not agree with.
pub table LoosenError | forbidden: Str {
  size                | "changed"
  budget              | "lowered"
  target_tolerance    | "raised"
  initial_tolerance   | "changed"
  quantile            | "changed"
  max_generations     | "added or lowered"
  min_acceptance_rate | "raised"
}

LoosenError is Shown {
  fn text(self) -> Text { "{@name} can't be {@forbidden} once a fit has started" }
}

internal spec fn Options.are_valid(self) -> Bool {
  1 <= @size <= @budget
    and @target_tolerance >= 0.0
    and @initial_tolerance >= 0.0
    and 0.0 < @quantile <= 1.0
    and (if @max_generations is some(limit) { limit >= 1 } else { true })
    and 0.0 <= @min_acceptance_rate <= 1.0
}

// Returns the first option that's out of range. A NaN is outside every range.
pub fn find_invalid(options: Options) -> OptionError? {
  claim (result is none) == options.are_valid()

  if options.size < 1 { return :size }
  if options.budget < options.size { return :budget }
  if not (options.target_tolerance >= 0.0) { return :target_tolerance }
  if not (options.initial_tolerance >= 0.0) { return :initial_tolerance }
  if not (0.0 < options.quantile <= 1.0) { return :quantile }
  if options.max_generations is some(limit) and limit < 1 { return :max_generations }
  if not (0.0 <= options.min_acceptance_rate <= 1.0) { return :min_acceptance_rate }
  none
}

// Whether each limit is as loose as it was, or looser, and the other options are the same.
internal spec fn Options.are_as_loose_as(self, before: Options) -> Bool {
  @size == before.size
    and @initial_tolerance == before.initial_tolerance
    and @quantile == before.quantile
    and @budget >= before.budget
    and @target_tolerance <= before.target_tolerance
    and @min_acceptance_rate <= before.min_acceptance_rate
    and match @max_generations {
      some(limit) => before.max_generations is some(old_limit) and limit >= old_limit
      none => true
    }
}

// Returns the first option that's tighter than it was, or that has changed and isn't a limit.
pub fn find_forbidden_change(before: Options, after: Options) -> LoosenError? {
  claim if before.are_valid() and after.are_valid() {
    (result is none) == after.are_as_loose_as(before)
  }

  if after.size != before.size { return :size }
  if after.budget < before.budget { return :budget }
  if after.target_tolerance > before.target_tolerance { return :target_tolerance }
  if after.initial_tolerance != before.initial_tolerance { return :initial_tolerance }
  if after.quantile != before.quantile { return :quantile }
  if after.max_generations is some(limit) {
    old_limit = before.max_generations else return :max_generations
    if limit < old_limit { return :max_generations }
  }

  if after.min_acceptance_rate > before.min_acceptance_rate { return :min_acceptance_rate }
  none
}

// Returns the reason that the last of these generations should have no successor, if there is one.
pub fn goal_reached(options: Options, generations: [Generation]) -> StopReason? {
  last = try generations.last()
  if last.tolerance <= options.target_tolerance { return :target_reached }
  if options.max_generations == generations.size { :generation_limit } else { none }
}

// Returns the tolerance that follows a generation with this tolerance and these distances.
pub fn next_tolerance(options: Options, tolerance: F64, distances: [F64]) -> F64 {
  require 0.0 <= options.target_tolerance < tolerance

  claim options.target_tolerance <= result < tolerance

  // When distances tie, as counts do, the quantile can be the tolerance itself, and the fit would
  // repeat this generation until the budget ran out. So it takes the next distance down, or if
  // there isn't one, asks for any improvement at all.
  cut = quantile_of(distances, options.quantile)
  lower = distances.filter(distance => distance <= cut and distance < tolerance).max()
  max(lower else tolerance.nextafter(0.0), options.target_tolerance)
}

// This ignores the samples' weights, since its job is to set how many proposals get through.
fn quantile_of(distances: [F64], share: F64) -> F64 {
  rank = (share * F64(distances.size)).ceil().to_int(1, distances.size)
    else panic("the share is above 0 and at most 1")

  distances.sorted()[rank - 1]
}
