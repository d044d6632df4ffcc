// Fits that several workers share, checked against a log of what those workers saw.

import math
import random
import simfit { Fit, Generation, Options, Prior, Proposal }

const priors: List<Prior> = [
  Prior { name: "x", low: -4.0, high: 4.0 },
  Prior { name: "y", low: 0.5, high: 2.0, scale: :log },
]

type Few = Int where 1 <= it <= 8
type Model = smooth | tied | flaky | flat

fn Model.distance(self, proposal: Proposal) -> F64 {
  var noise = random.new(proposal.seed)
  error = (proposal.values[0] + proposal.values[1] * noise.normal()).abs()
  match self {
    :smooth => error
    :tied => error.floor()
    :flaky => if noise.chance(0.3) { F64.infinity() } else { error }
    :flat => 1.0
  }
}

// Keeps the workers busy, and has them finish in a random order. Returns every proposal.
fn run_pool(edit fit: Fit, model: Model, workers: Int, timing_seed: u64) -> List<Proposal> {
  var log = List<Proposal>(), busy = List<Proposal>(), timing = random.new(timing_seed)
  loop {
    while busy.size < workers and fit.propose() is some(proposal) {
      log.push(proposal)
      busy.push(proposal)
    }

    if busy.is_empty() { return log }
    done = busy.swap_remove(timing.below(busy.size))
    fit.report(done.id, model.distance(done))
  }
}

test "the rules hold however the workers' reports interleave" (
  model: Model,
  size: Few,
  spare_budget: u8,
  workers: Few,
  seed: u64,
) {
  budget = size + Int(spare_budget)
  var fit = Fit.new(priors, Options { size, budget }, random.new(seed))
  log = run_pool(edit fit, model, workers, seed)

  outcome = fit.outcome() else panic("the fit is waiting, though no worker is busy")
  expect outcome.proposals == log.size and log.size <= budget
  expect outcome.generation == fit.generations.last()
  if outcome.generation?.tolerance == 0.0 {
    expect outcome.reason == :target_reached
  } else {
    expect outcome.reason == :budget_exhausted and log.size == budget
  }

  for number, generation in fit.generations {
    expect number == 0 or generation.tolerance < fit.generations[number - 1].tolerance
    expect generation.samples.size == size
    expect math.sum_of(generation.samples, sample => sample.weight).is_near(1.0, 1e-12)

    end = generation.samples[size - 1].id + 1
    close = log[end - generation.proposals..end].filter(proposal => {
      model.distance(proposal) <= min(generation.tolerance, F64.max_value())
    })

    expect generation.samples.map(sample => (sample.id, sample.values, sample.distance))
      == close.map(proposal => (proposal.id, proposal.values, model.distance(proposal)))
  }

  expect log.all(proposal => -4.0 <= proposal.values[0] <= 4.0 and 0.5 <= proposal.values[1] <= 2.0)
}

test "many workers get exactly the samples that one does" (
  model: Model,
  size: Few,
  workers: Few,
  seed: u64,
) {
  options = Options { size, budget: 100_000, max_generations: 4, min_acceptance_rate: 0.05 }
  var alone = Fit.new(priors, options, random.new(seed))
  var pooled = Fit.new(priors, options, random.new(seed))
  expected = alone.run(proposal => model.distance(proposal))
  _ = run_pool(edit pooled, model, workers, seed)

  expect pooled.outcome()?.reason == expected.reason
  expect pooled.generations.map(without_ids) == alone.generations.map(without_ids)
}

// Relies on `pending` as README.md advises. It cancels the simulations that aren't listed, which
// are then never reported, and runs a listed one again if its worker was lost.
fn run_unreliable_pool(edit fit: Fit, model: Model, workers: Int, timing_seed: u64) {
  var busy = List<Proposal>(), timing = random.new(timing_seed)
  while fit.outcome() is none {
    pending = fit.pending()
    busy.retain(proposal => pending.has(proposal))
    for proposal in pending { busy.push_unique(proposal) }
    while busy.size < workers and fit.propose() is some(proposal) { busy.push(proposal) }
    if busy.is_empty() {
      panic("the fit is waiting for a proposal that it doesn't list")
    }

    done = busy.swap_remove(timing.below(busy.size))
    is_lost = timing.chance(0.3)
    if not is_lost { fit.report(done.id, model.distance(done)) }
  }
}

test "lost workers and canceled simulations neither stall a fit nor change its samples" (
  model: Model,
  size: Few,
  workers: Few,
  seed: u64,
) {
  options = Options { size, budget: 100_000, max_generations: 4, min_acceptance_rate: 0.05 }
  var alone = Fit.new(priors, options, random.new(seed))
  var pooled = Fit.new(priors, options, random.new(seed))
  expected = alone.run(proposal => model.distance(proposal))
  run_unreliable_pool(edit pooled, model, workers, seed)

  expect pooled.outcome()?.reason == expected.reason and pooled.pending().is_empty()
  expect pooled.generations.map(without_ids) == alone.generations.map(without_ids)
}

test "a short budget gives the first generations that a long one does" (
  model: Model,
  size: Few,
  spare_budget: u8,
  workers: Few,
  seed: u64,
) {
  budget = size + Int(spare_budget)
  var long = Fit.new(priors, Options { size, budget: budget + 50 }, random.new(seed))
  var short = Fit.new(priors, Options { size, budget }, random.new(seed))
  _ = long.run(proposal => model.distance(proposal))
  run_unreliable_pool(edit short, model, workers, seed)

  finished = short.generations.size
  expect short.generations.map(without_ids) == long.generations[..finished].map(without_ids)
  expect short.outcome()?.generation == short.generations.last()

  // One worker has no surplus proposals, so it finishes every generation that the budget covers.
  if workers == 1 {
    expect finished == long.generations.count(done => done.first_id + done.proposals <= budget)
  }
}

// Surplus proposals use up ids, so those do depend on the workers.
fn without_ids(generation: Generation) -> Generation {
  var stripped = Generation { ..generation, first_id: 0 }
  for edit sample in stripped.samples { sample.id = 0 }
  stripped
}
