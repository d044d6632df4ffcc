// A fit against a plain model of README.md and NOTES.md, after every call that a user could make.
// The model keeps no counters or queues. It works each answer out again from a log of the calls.

import random
import simfit { Fit, Generation, Options, Prior, Proposal, ReportError, StopReason }
import ./draws { one_of }

// A generation without its weights, which the model doesn't predict.
data Kept { tolerance: F64, first_id: Int, proposals: Int, samples: List<(Int, List<F64>, F64)> }

fn without_weights(generation: Generation) -> Kept {
  Kept {
    tolerance: generation.tolerance,
    first_id: generation.first_id,
    proposals: generation.proposals,
    samples: generation.samples.map(sample => (sample.id, sample.values, sample.distance)),
  }
}

type Model {
  options: Options,
  floor: F64,  // What the target was when the generation that's filling began.
  handed_out: List<Proposal> = [],
  distances: Map<Int, F64> = Map(),
  generations: List<Kept> = [],
  first_id: Int = 0,  // The first proposal since the last generation finished.
}

fn Model.tolerance(self) -> F64 {
  last = @generations.last() else return @options.initial_tolerance
  sorted = last.samples.map(((_, _, distance)) => distance).sorted()
  var next = last.tolerance.nextafter(0.0)
  for rank, distance in sorted {
    if F64(rank) < @options.quantile * F64(sorted.size) and distance < last.tolerance {
      next = distance
    }
  }

  max(next, @floor)
}

fn Model.close_ids(self) -> List<Int> {
  limit = min(@tolerance(), F64.max_value())
  @distances.keys().filter(id => id >= @first_id and @distances[id] <= limit).sorted()
}

fn Model.goal(self) -> StopReason? {
  if (try @generations.last()).tolerance <= @options.target_tolerance { return :target_reached }
  if @generations.size >= (try @options.max_generations) { :generation_limit } else { none }
}

fn Model.limit(self) -> StopReason? {
  if @handed_out.size == @options.budget { return :budget_exhausted }
  needed = @options.min_acceptance_rate * F64(@handed_out[@first_id..].size + 1)
  if F64(@options.size) < needed { :acceptance_too_low } else { none }
}

fn Model.can_propose(self) -> Bool {
  @goal() is none and @limit() is none and @close_ids().size < @options.size
}

fn Model.pending(self) -> List<Proposal> {
  @handed_out[@first_id..].filter(proposal => @goal() is none and not @distances.has(proposal.id))
}

fn Model.reason(self) -> StopReason? {
  if @pending().is_empty() { @goal() else @limit() } else { none }
}

fn Model.refusal(self, id: Int, distance: F64) -> ReportError? {
  if @handed_out.get(id) is none { return :unknown_proposal(id) }
  if distance.is_nan() or distance < 0.0 { return :invalid_distance(id) }
  if @distances.has(id) { :already_reported(id) } else { none }
}

fn Model.report(edit self, reported: Int, distance: F64) {
  @distances[reported] = distance
  if @goal() is not none { return }

  close = @close_ids()
  last = close.get(@options.size - 1) else return
  if @pending().any(proposal => proposal.id < last) { return }

  samples = close[..@options.size].map(id => (id, @handed_out[id].values, @distances[id]))
  proposals = last + 1 - @first_id
  @generations.push(Kept { tolerance: @tolerance(), first_id: @first_id, proposals, samples })
  @first_id = @handed_out.size
  @floor = @options.target_tolerance
}

// Returns false if the limits are refused.
fn Model.loosen(edit self, options: Options) -> Bool {
  no_limit = Int.max_value()
  is_allowed = options.budget >= @options.budget
    and 0.0 <= options.target_tolerance <= @options.target_tolerance
    and (options.max_generations else no_limit) >= (@options.max_generations else no_limit)
    and 0.0 <= options.min_acceptance_rate <= @options.min_acceptance_rate

  if not is_allowed { return false }
  if @goal() is not none { @floor = options.target_tolerance }
  @options = options
  true
}

// Small numbers, so that distances tie with tolerances, and several reasons to stop coincide.
fn random_options(edit rng: random.Rng) -> Options {
  size = 1 + rng.below(4)
  Options {
    size,
    budget: size + rng.below(30),
    target_tolerance: one_of([0.0, 0.0, 0.0, 1.0, 2.5, F64.infinity()], edit rng),
    initial_tolerance: one_of([F64.infinity(), F64.infinity(), 4.0, 2.0, 0.0], edit rng),
    quantile: one_of([5e-324, 0.5, 0.75, 1.0], edit rng),
    max_generations: if rng.chance(0.3) { 1 + rng.below(3) } else { none },
    min_acceptance_rate: one_of([0.0, 0.0, 0.25, 0.5, 1.0], edit rng),
  }
}

// Changes some of the limits, for better or worse.
fn random_limits(options: Options, edit rng: random.Rng) -> Options {
  var next = options
  if rng.chance(0.4) { next.budget += rng.below(8) - 1 }
  if rng.chance(0.4) {
    next.target_tolerance = one_of([0.0, 1.0, 2.5, -1.0, F64.nan()], edit rng)
  }

  if rng.chance(0.4) {
    next.max_generations = if rng.chance(0.7) { rng.below(5) } else { none }
  }

  if rng.chance(0.4) {
    next.min_acceptance_rate = one_of([0.0, 0.25, 0.5, -1.0], edit rng)
  }

  next
}

fn random_distance(edit rng: random.Rng) -> F64 {
  if rng.chance(0.8) { return F64(rng.below(5)) }
  one_of([F64.infinity(), F64.max_value(), 5e-324, -0.0, -1.0, F64.nan()], edit rng)
}

test "a fit agrees with the model after any proposals and reports, good or bad" (seed: u64) {
  var rng = random.new(seed)
  for _ in 0..10 {
    options = random_options(edit rng)
    var fit = Fit.new([Prior { name: "x", low: 0.0, high: 1.0 }], options, random.new(seed))
    var model = Model { options, floor: options.target_tolerance }
    loosening_chance = one_of([0.0, 0.1], edit rng)
    for _ in 0..100 {
      if rng.chance(loosening_chance) {
        limits = random_limits(model.options, edit rng)
        expect try_loosen(edit fit, limits) == model.loosen(limits)
        expect fit.options == model.options
      } else if rng.chance(0.45) {
        proposed = fit.propose()
        expect (proposed is not none) == model.can_propose()
        if proposed is some(proposal) {
          expect proposal.id == model.handed_out.size
          model.handed_out.push(proposal)
        }
      } else {
        out = model.handed_out.filter(proposal => not model.distances.has(proposal.id))
        any_id = rng.below(model.handed_out.size + 2) - 1
        id = if rng.chance(0.9) { rng.choice(out)?.id else any_id } else { any_id }
        distance = random_distance(edit rng)
        if model.refusal(id, distance) is some(refusal) {
          expect refusal_of(edit fit, id, distance) == refusal
        } else {
          fit.report(id, distance)
          model.report(id, distance)
        }
      }

      expect fit.pending() == model.pending()
      expect fit.first_pending() == model.pending().first()
      expect fit.generations.map(without_weights) == model.generations
      expect fit.outcome()?.reason == model.reason()
      if fit.outcome() is some(outcome) {
        expect outcome.generation == fit.generations.last()
        expect outcome.proposals == model.handed_out.size
      }
    }
  }
}

fn refusal_of(edit fit: Fit, id: Int, distance: F64) -> ReportError? {
  fit.report(id, distance) catch refusal { return refusal }
  none
}

fn try_loosen(edit fit: Fit, options: Options) -> Bool {
  fit.loosen(options) catch _ { return false }
  true
}
