// Bytes that have a good checksum, but weren't saved by a fit.

import ./fit { Fit }

const two_priors: List<Prior> = [
  Prior { name: "x", low: -1.0, high: 1.0 },
  Prior { name: "fixed", low: 2.0, high: 2.0 },
]

// Its generations are 0, 2 and 4, 6. Proposals 3 and 7 are surplus, and still out.
fn two_generations(max_generations: Int?) -> Fit {
  var fit = Fit.new(two_priors, Options { size: 2, budget: 30, max_generations }, random.new(1))
  for distances in [[8.0, F64.infinity(), 9.0], [4.0, 9.0, 5.0]] {
    for _ in 0..4 { _ = fit.propose() }
    for i, distance in distances { fit.report(fit.proposals - 4 + i, distance) }
  }

  fit
}

fn stopped() -> Snapshot { Snapshot.decode(two_generations(2).save()) }

// Its round has rejected 8 and kept 9, and 11 is waiting for 10.
fn filling() -> Snapshot {
  var fit = two_generations(none)
  for _ in 0..4 { _ = fit.propose() }
  for (id, distance) in [(8, 9.0), (9, 1.0), (11, 9.0)] { fit.report(id, distance) }
  Snapshot.decode(fit.save())
}

type SetupForgery =
  | endless_prior
  | invalid_quantile
  | overspent_budget
  | generation_limit_ignored
  | target_ignored
  | other_initial_tolerance
  | other_size
  | miscounted_proposals

test "bad priors, options and counts are refused" {
  var forged = filling()
  match each(SetupForgery.all) {
    :endless_prior => forged.priors[0].high = F64.infinity()
    :invalid_quantile => forged.options.quantile = F64.nan()
    :overspent_budget => forged.options.budget = 11
    :generation_limit_ignored => forged.options.max_generations = each(1, 2)
    :target_ignored => forged.options.target_tolerance = each(5.0, 8.0, 9.0)
    :other_initial_tolerance => forged.options.initial_tolerance = 100.0
    :other_size => forged.options.size = each(1, 3)
    :miscounted_proposals => {
      forged.options.budget = Int.max_value()
      forged.proposals = each(Int.min_value(), 11, 13, Int.max_value())
    }
  }

  expect Fit.restore(forged.encode()) fails :invalid
}

type GenerationForgery =
  | extra_name
  | bad_tolerance
  | wrong_first_id
  | miscounted_proposals
  | missing_sample
  | misplaced_sample
  | value_out_of_range
  | bad_distance
  | bad_weight

test "a generation that breaks a rule is refused" {
  var forged = filling()
  edit generation = forged.generations[1]
  match each(GenerationForgery.all) {
    :extra_name => generation.names.push("extra")
    :bad_tolerance => generation.tolerance = each(4.5, F64.infinity(), F64.nan())
    :wrong_first_id =>
      (generation.first_id, generation.proposals) = each((2, 5), (5, 2), (Int.min_value(), 3))
    :miscounted_proposals => generation.proposals = each(2, 4, Int.max_value())
    :missing_sample => _ = generation.samples.pop()
    :misplaced_sample => generation.samples[0].id = each(3, 6)
    :value_out_of_range => generation.samples[0].values[0] = each(1.5, F64.nan())
    :bad_distance => generation.samples[0].distance = each(-1.0, 8.5, F64.nan())
    :bad_weight => generation.samples[0].weight = each(-1.0, 2.0, F64.nan())
  }

  expect Fit.restore(forged.encode()) fails :invalid
}

type RoundForgery =
  | bad_tolerance
  | wrong_first_id
  | wrong_next_to_judge
  | trial_kept_twice
  | changed_distance
  | value_out_of_range
  | extra_coordinate
  | early_trial_under_another_id

test "a round that breaks a rule is refused" {
  var forged = if each(true, false) { filling() } else { stopped() }
  edit round = forged.round
  match each(RoundForgery.all) {
    :bad_tolerance => round.tolerance = each(9.0, F64.nan())
    :wrong_first_id => round.first_id = each(6, 10)
    :wrong_next_to_judge => round.next_to_judge = each(6, 9, 11)
    :trial_kept_twice => round.kept.push(round.kept[0])
    :changed_distance => round.kept[0].distance = 4.5
    :value_out_of_range => round.kept[0].values[1] = 0.0
    :extra_coordinate => round.kept[0].position.push(0.5)
    :early_trial_under_another_id => round.early[11] = round.kept[0]
  }

  expect Fit.restore(forged.encode()) fails :invalid
}

type RunningForgery =
  | reported_or_never_made
  | value_out_of_range
  | bad_position
  | missing_though_pending

test "a proposal can't be running if it was reported or never made, nor missing if it's pending" {
  var forged = filling()
  var draw = copy forged.running[10]
  match each(RunningForgery.all) {
    :reported_or_never_made => draw.proposal.id = each(-1, 0, 1, 2, 4, 5, 6, 8, 9, 11, 12)
    :value_out_of_range => draw.proposal.values[0] = 1.5
    :bad_position => draw.position[0] = F64.nan()
    :missing_though_pending => {
      _ = forged.running.swap_remove(10)
      draw.proposal.id = 3
    }
  }

  forged.running[draw.proposal.id] = draw
  expect Fit.restore(forged.encode()) fails :invalid
}

type Place = in_a_sample | in_a_kept_trial | in_an_early_trial | in_a_running_proposal

test "a whole-number parameter can't hold a fraction, wherever it's stored" {
  var forged = filling()
  forged.priors[1] = Prior { name: "fixed", low: 1.5, high: 2.5, scale: :whole }
  expect Fit.restore(forged.encode()) succeeds

  match each(Place.all) {
    :in_a_sample => forged.generations[0].samples[0].values[1] = 2.25
    :in_a_kept_trial => forged.round.kept[0].values[1] = 2.25
    :in_an_early_trial => forged.round.early[11].values[1] = 2.25
    :in_a_running_proposal => forged.running[10].proposal.values[1] = 2.25
  }

  expect Fit.restore(forged.encode()) fails :invalid
}

test "parents that can't be perturbed are refused" {
  lists: List<List<List<F64>>> = [[], [[0.5]], [[0.5], []], [[0.5], [2.0]]]
  for parents in lists {
    expect Fit.restore(Snapshot { ..filling(), parents }.encode()) fails :invalid
  }
}

test "parents with no spread and weights of 0 still give a fit that runs" {
  var forged = Snapshot { ..filling(), parents: [[1.0], [each(0.0, 1.0)]] }
  for i, edit sample in forged.generations[1].samples { sample.weight = F64(i) }

  var fit = Fit.restore(forged.encode())
  _ = fit.run(proposal => 1.0 / F64(proposal.id))
  expect fit.generations.size > 3
  expect Fit.restore(fit.save()) succeeds
}

// This generator would only ever give zeros.
expect Rng.from_stand_in((0, 0, 0, 0)) is none

test "forged bytes are refused, or give a fit that runs to an outcome" (seed: u64) {
  var rng = random.new(seed)
  for snapshot in [filling(), stopped()] {
    saved = snapshot.encode()
    for _ in 0..50 {
      var forged = copy saved[..saved.size - checksum_size]
      for _ in 0..=rng.below(3) {
        at = rng.below(forged.size)
        forged[at] ^= u8(if rng.chance(0.7) { 1 << rng.below(8) } else { rng.below(256) })
      }

      forged.put_le64(crc.crc64(0, forged))
      var fit = Fit.restore(forged) catch _ { continue }
      fit.loosen(Options { ..fit.options, max_generations: none })
      outcome = fit.run(proposal => proposal.values[0].abs().floor())
      expect outcome.proposals <= fit.options.budget
      for generation in fit.generations {
        expect generation.estimates().all(estimate => estimate.mean.is_finite())
      }
    }
  }
}
