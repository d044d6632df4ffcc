// Saving a fit and restoring it.

import crc
import random
import simfit { Fit, Options, Outcome, Prior, Proposal, RestoreError }
import ../src/snapshot { Snapshot }
import ./by_hand { answer, kept, next_proposal, restored, start, usual }
import ./draws { one_of }

test "a restored fit uses the simulations that were sunk in its unfinished generation" {
  var original = start(Options { ..usual, budget: 5 })
  answer(edit original, [4.0, 2.0, 3.0, 1.0, 5.0])
  expect original.outcome()?.reason == :budget_exhausted and original.generations.size == 1

  var fit = restored(original)
  fit.loosen(Options { ..fit.options, budget: 6 })
  expect fit.outcome() is none

  answer(edit fit, [2.0])
  expect kept(fit)[1] == (2.0, [3, 5]) and fit.generations[1].proposals == 4
  expect fit.outcome()
    == Outcome { reason: :budget_exhausted, generation: fit.generations[1], proposals: 6 }
}

// Proposals 0 and 1 are out, and 2 and 3 are close.
fn held_up_fit() -> Fit {
  var fit = start(usual)
  for _ in 0..4 { _ = next_proposal(edit fit) }
  for id in [2, 3] { fit.report(id, 1.0) }
  fit
}

test "a restored fit waits for the proposals that were out" {
  var original = held_up_fit()
  var fit = restored(original)
  expect fit.pending().map(proposal => proposal.id) == [0, 1]
  expect fit.pending() == original.pending()
  expect fit.propose() is none
  expect fit.report(2, 1.0) fails :already_reported(2)

  for (id, distance) in [(1, F64.infinity()), (0, 7.0)] {
    fit.report(id, distance)
    original.report(id, distance)
  }

  expect kept(fit) == [(F64.infinity(), [0, 2])]
  next = next_proposal(edit fit)
  expect next.id == 4 and next == next_proposal(edit original)
}

test "bytes that are cut short, damaged or added to are refused" {
  saved = held_up_fit().save()
  expect Fit.restore(saved) succeeds

  for at in 0..saved.size {
    refusal: RestoreError = if at < "simfit\n".size { :not_a_fit } else { :damaged }
    expect refusal_of(saved[..at]) == refusal
    for bit in 0..8 {
      var flipped = copy saved
      flipped[at] ^= u8(1 << bit)
      expect refusal_of(flipped) == refusal
    }
  }

  for extra in 0..256 { expect refusal_of(saved + [u8(extra)]) == :damaged }
}

fn refusal_of(saved: [u8]) -> RestoreError? {
  _ = Fit.restore(saved) catch refusal { return refusal }
  none
}

expect Fit.restore("name,low,high") fails :not_a_fit
expect "{RestoreError.not_a_fit}" == "these bytes aren't a saved fit"

const some_priors: List<Prior> = [
  Prior { name: "x", low: 0.0, high: 1.0 },
  Prior { name: "λ", low: 0.1, high: 10.0, scale: :log },
  Prior { name: "", low: 0.0, high: -0.0 },
  Prior { name: "wide", low: -F64.max_value(), high: F64.max_value() },
  Prior { name: "narrow", low: -5e-324, high: 5e-324 },
  Prior { name: "count", low: -1.5, high: 3.0, scale: :whole },
]

// Makes one random call, which may be refused. Returns its answer and all that a user can then see.
fn take_step(edit fit: Fit, seed: u64) -> Text {
  var rng = random.new(seed)
  response = make_call(edit fit, edit rng) catch refusal { "{refusal}" }
  "{response} {(fit.priors, fit.options, fit.proposals, fit.pending(), fit.generations, fit.outcome())}"
}

fn make_call(edit fit: Fit, edit rng: random.Rng) -> Text {
  if rng.chance(0.45) { return "{[fit.propose()]}" }

  if rng.chance(0.1) {
    fit.loosen(Options {
      ..fit.options,
      budget: fit.options.budget + rng.below(10) - 1,
      target_tolerance: fit.options.target_tolerance * rng.float(),
      max_generations: fit.options.max_generations.map(limit => limit + rng.below(2)),
      min_acceptance_rate: fit.options.min_acceptance_rate * rng.float(),
    })

    return "loosened"
  }

  any_id = rng.below(fit.proposals + 2) - 1
  id = if rng.chance(0.8) { rng.choice(fit.pending())?.id else any_id } else { any_id }
  odd = one_of([F64.infinity(), F64.max_value(), 1.0, -0.0, F64.nan()], edit rng)
  fit.report(id, if rng.chance(0.1) { odd } else { rng.float() / F64(1 + id * id) })
  "reported"
}

test "restoring a fit before every call changes nothing that it does" (seed: u64) {
  var rng = random.new(seed)
  priors = List.filled_by(1 + rng.below(3), _ => one_of(some_priors, edit rng))
  size = 1 + rng.below(4)
  options = Options {
    size,
    budget: size + rng.below(30),
    target_tolerance: one_of([0.0, -0.0, 0.01, 0.5], edit rng),
    initial_tolerance: one_of([F64.infinity(), 0.2], edit rng),
    quantile: one_of([0.5, 1.0], edit rng),
    max_generations: if rng.chance(0.5) { 1 + rng.below(2) } else { none },
    min_acceptance_rate: one_of([0.0, 0.5], edit rng),
  }

  var original = Fit.new(priors, options, rng), fit = Fit.new(priors, options, rng)
  for _ in 0..60 {
    fit = restored(fit)
    step = rng.next()
    expect take_step(edit fit, step) == take_step(edit original, step)
    expect fit.save() == original.save()  // Unlike text, this tells 0 from -0.
  }
}

fn coin_distance(proposal: Proposal) -> F64 {
  var noise = random.new(proposal.seed), heads = 0
  for _ in 0..100 { heads += Int(noise.chance(proposal.values[0])) }
  F64((heads - 62).abs())
}

test "README.md's coin gives the same generations on a budget that's added 5,000 at a time" {
  set_time_limit(120s)
  priors = [Prior { name: "bias", low: 0.0, high: 1.0 }]
  var fit = Fit.new(priors, Options { size: 1000, budget: 5_000 }, random.new(1)), simulations = 0
  loop {
    outcome = fit.run(proposal => {
      simulations += 1
      coin_distance(proposal)
    })

    if outcome.reason != :budget_exhausted { break }
    fit = restored(fit)
    fit.loosen(Options { ..fit.options, budget: fit.options.budget + 5_000 })
  }

  expect fit.outcome()?.reason == :target_reached and simulations == 76_460

  var direct = Fit.new(priors, Options { size: 1000, budget: 200_000 }, random.new(1))
  expect fit.outcome() == direct.run(coin_distance)
  expect fit.generations == direct.generations

  // A seed gives the same samples in every build, until the search itself is changed.
  expect crc.crc32(0, "{fit.generations}") == 960_579_157
}

// Users keep their saves, so don't make this file again when the format changes.
const first_format: [u8] = embed "first_format.fit"

test "a fit that was saved in the first format carries on" {
  var fit = Fit.restore(first_format)
  expect fit.options == usual and fit.pending().map(proposal => proposal.id) == [3]

  fit.report(3, 9.0)
  expect kept(fit) == [(F64.infinity(), [0, 1]), (2.0, [2, 4])]
}

// This was saved, and run to its end, when the only scales were linear and log. It has both.
const two_scales: [u8] = embed "two_scales.fit"

test "a fit that was saved before there were whole numbers ends its generation as it would have" {
  var fit = Fit.restore(two_scales)
  expect fit.priors.map(prior => prior.scale) == [:linear, :linear, :log]

  _ = fit.run(proposal => (proposal.values[0] - proposal.values[2]).abs())
  expect fit.generations.size == 5 and crc.crc32(0, "{fit.generations[..2]}") == 377_531_914
}

// This was saved partway through its third generation, and run to its end, when the search only
// took steps from parents, and a whole-number range could be of any size.
const third_generation: [u8] = embed "third_generation.fit"

fn ridge_distance(proposal: Proposal) -> F64 {
  (proposal.values[0] / 6e15 - proposal.values[1]).abs()
}

test "a generation that an earlier version began ends as it would have, and the fit goes on" {
  var fit = Fit.restore(third_generation)
  if each(false, true) { fit = restored(fit) }
  expect fit.priors[0] == Prior { name: "n", low: 1.0, high: 6e15, scale: :whole }
  expect fit.generations.size == 2 and crc.crc32(0, "{fit.generations}") == 137_541_922
  expect fit.pending().size == 3 and crc.crc32(0, "{fit.pending()}") == 3_795_767_180

  expect fit.run(ridge_distance).proposals == 139
  expect fit.generations.size == 3 and crc.crc32(0, "{fit.generations}") == 630_834_669

  fit = restored(fit)
  fit.loosen(Options { ..fit.options, max_generations: 6 })
  expect fit.run(ridge_distance).reason == :generation_limit
  expect crc.crc32(0, "{fit.generations[..3]}") == 630_834_669
}

test "a save from before the cover gets one for the generations that begin later" {
  var fit = Fit.restore(third_generation)
  fit.loosen(Options { ..fit.options, max_generations: each(3, 4) })  // With 3, it stops between.
  while fit.generations.size < 3 {
    expect not Snapshot.decode(fit.save()).has_cover
    proposal = (fit.first_pending() else fit.propose()) else panic("it has budget left")
    fit.report(proposal.id, 0.0)
  }

  fit.loosen(Options { ..fit.options, max_generations: 4 })
  expect Snapshot.decode(fit.save()).has_cover
}

// These were saved partway through their third generation, and run to their end. Each has a size of
// 50, parameters from 0 to 1, and a limit of six generations.
const ridge: [u8] = embed "ridge.fit"
const unconstrained: [u8] = embed "unconstrained.fit"

test "a save that searches its ellipsoid goes on exactly as it did" {
  var fit = Fit.restore(ridge)
  expect fit.generations.size == 2 and fit.pending().size == 3 and fit.save() == ridge

  expect fit.run(proposal => (proposal.values[0] + proposal.values[1] - 1.0).abs()).proposals == 771
  expect fit.generations.size == 6 and crc.crc32(0, "{fit.generations}") == 346_081_465
}

test "a save that searches its box goes on exactly as it did" {
  var fit = Fit.restore(unconstrained)
  expect fit.generations.size == 2 and fit.pending().size == 3 and fit.save() == unconstrained

  expect fit.run(proposal => (proposal.values[0] - 0.3).abs()).proposals == 1_199
  expect fit.generations.size == 6 and crc.crc32(0, "{fit.generations}") == 2_127_312_181
}
