// A fit's claims speak of every proposal and report that there has been, but it only stores those
// that still matter. This shows that any sound snapshot has a history that explains it, in which
// each forgotten proposal was a simulation that failed. None of this runs.

part of snapshot

// Returns the values and the distance of a reported proposal, if those are still stored.
spec fn Snapshot.report_of(self, id: Int) -> (List<F64>, F64)? {
  if id >= @round.first_id {
    trial = try (@round.early.get(id) else @round.kept.first_where(kept => kept.id == id))
    return (trial.values, trial.distance)
  }

  at = try @generations.find_where(done => spans(done, id))
  sample = try @generations[at].samples.first_where(kept => kept.id == id)
  (sample.values, sample.distance)
}

spec fn spans(generation: Generation, id: Int) -> Bool {
  generation.first_id <= id < generation.first_id + generation.proposals
}

spec fn Snapshot.distance_of(self, id: Int) -> F64? {
  if @running.has(id) { return none }
  if @report_of(id) is some((_, distance)) { distance } else { F64.infinity() }
}

// No claim reads the seed of a proposal that has been reported, so any will do.
spec fn Snapshot.proposal_of(self, id: Int) -> Proposal? {
  if not (0 <= id < @proposals) { return none }
  if @running.get(id) is some(draw) { return draw.proposal }
  (values, _) = try @report_of(id)
  Proposal { id, values, seed: 0 }
}

// Returns the reports of the proposals whose ids are below `end`.
pub spec fn Snapshot.distances_before(self, end: Int) -> SpecMap<Int, F64> {
  require end <= @proposals

  claim every id: Int {
    identical(result.get(id), if 0 <= id < end { @distance_of(id) } else { none })
  }

  if end <= 0 { return SpecMap<Int, F64>() }
  earlier = @distances_before(end - 1)
  if @distance_of(end - 1) is some(distance) {
    earlier.with_entry(end - 1, distance)
  } else {
    earlier
  }
}

pub spec fn Snapshot.proposals_before(self, end: Int) -> SpecMap<Int, Proposal> {
  require end <= @proposals

  claim every id: Int {
    identical(result.get(id), if 0 <= id < end { @proposal_of(id) } else { none })
  }

  if end <= 0 { return SpecMap<Int, Proposal>() }
  earlier = @proposals_before(end - 1)
  if @proposal_of(end - 1) is some(proposal) {
    earlier.with_entry(end - 1, proposal)
  } else {
    earlier
  }
}

pub proof fn history_explains_round(state: Snapshot) {
  require state.is_round_sound(), state.is_running_sound()

  spec round = state.round
  spec handed_out = state.proposals_before(state.proposals)
  claim round.follows_from(state.distances_before(state.proposals), state.options.size)
  claim every trial in round.kept { were_proposed(handed_out, trial.id, trial.values) }
  claim every _, trial in round.early { were_proposed(handed_out, trial.id, trial.values) }

  trials_are_found(state)
  close_reports_are_stored(state, state.proposals)
  prove if round.kept.size < state.options.size {
    every id in round.next_to_judge..state.proposals {
      state.running.has(id) or (id > round.next_to_judge and round.early.has(id))
    }
  }
}

proof fn trials_are_found(state: Snapshot) {
  require state.is_round_sound()

  claim state.round.kept.all_distinct(trial => trial.id)
  claim state.round.early.values().all_distinct(trial => trial.id)
  claim every trial in state.round.kept {
    identical(state.report_of(trial.id), some((trial.values, trial.distance)))
  }

  claim every id, trial in state.round.early {
    identical(state.report_of(id), some((trial.values, trial.distance)))
  }
}

// The close reports since the round began are just the close trials that it stores.
proof fn close_reports_are_stored(state: Snapshot, end: Int) {
  require end <= state.proposals, state.is_round_sound(), state.is_running_sound()

  spec round = state.round
  claim close_reports(state.distances_before(end), round.first_id, round.tolerance)
    == close_before(round.kept, end, round.tolerance)
      + close_before(round.early.values(), end, round.tolerance)

  if end > 0 {
    close_reports_are_stored(state, end - 1)
    trials_are_found(state)
    close_report_is_stored(state, end - 1)
    one_more_id(round.kept, end - 1, round.tolerance)
    one_more_id(round.early.values(), end - 1, round.tolerance)  // Both counts grow alike.
  }
}

proof fn close_report_is_stored(state: Snapshot, id: Int) {
  require 0 <= id < state.proposals, state.is_round_sound(), state.is_running_sound()

  spec round = state.round
  spec is_kept = has_close(round.kept, id, round.tolerance)
  spec is_early = has_close(round.early.values(), id, round.tolerance)
  claim close_reports(state.distances_before(id + 1), round.first_id, round.tolerance)
    == close_reports(state.distances_before(id), round.first_id, round.tolerance)
      + Int(is_kept)
      + Int(is_early)

  trials_are_found(state)
  spec counts = id >= round.first_id
    and state.distance_of(id) is some(distance)
    and is_close(distance, round.tolerance)
  prove not (is_kept and is_early)
  prove if is_early { counts }
  prove counts == (is_kept or is_early)  // A forgotten proposal failed, so it's never close.

  spec before = state.distances_before(id)
  if state.distance_of(id) is some(reported) { one_more_report(before, id, reported, round) }
}

proof fn one_more_report(distances: SpecMap<Int, F64>, id: Int, distance: F64, round: SavedRound) {
  require 0 <= id <= Int.max_value(), not distances.has(id)

  claim close_reports(distances.with_entry(id, distance), round.first_id, round.tolerance)
    == close_reports(distances, round.first_id, round.tolerance)
      + Int(id >= round.first_id and is_close(distance, round.tolerance))
}

spec fn has_close(trials: [Trial], id: Int, tolerance: F64) -> Bool {
  trials.any(trial => trial.id == id and is_close(trial.distance, tolerance))
}

spec fn close_before(trials: [Trial], end: Int, tolerance: F64) -> Int {
  trials.count(trial => trial.id < end and is_close(trial.distance, tolerance))
}

proof fn one_more_id(trials: [Trial], id: Int, tolerance: F64) {
  require trials.all_distinct(trial => trial.id)

  claim close_before(trials, id + 1, tolerance)
    == close_before(trials, id, tolerance) + Int(has_close(trials, id, tolerance))

  if not trials.is_empty() { one_more_id(trials[..trials.size - 1], id, tolerance) }
}

pub proof fn history_explains_generations(state: Snapshot) {
  require state.is_sound()

  claim every at in 0..state.generations.size { state.explains(state.generations[at]) } by {
    history_explains_generation(state, at)
  }
}

spec fn Snapshot.explains(self, generation: Generation) -> Bool {
  generation.is_in_proposal_order(@distances_before(@proposals))
    and every sample in generation.samples {
      were_proposed(@proposals_before(@proposals), sample.id, sample.values)
    }
}

proof fn history_explains_generation(state: Snapshot, at: Int) {
  require state.is_sound(), 0 <= at < state.generations.size

  spec generation = state.generations[at]
  claim state.explains(generation)

  samples_are_found(state, at)
  prove state.is_sound_generation(generation)
}

// A generation's ids belong to nothing else, so looking one up finds its own sample or none.
proof fn samples_are_found(state: Snapshot, at: Int) {
  require state.is_sound(), 0 <= at < state.generations.size

  spec generation = state.generations[at]
  claim every id, _ in state.running { not spans(generation, id) }
  claim every sample in generation.samples {
    identical(state.report_of(sample.id), some((sample.values, sample.distance)))
  }

  claim every id: Int {
    if spans(generation, id) and state.report_of(id) is not none {
      any sample in generation.samples { sample.id == id }
    }
  }

  spec all = state.generations
  prove every done in all {
    0 <= done.first_id < done.first_id + done.proposals <= state.proposals
  }

  prove every j in 0..all.size {
    every i in 0..j { all[i].first_id + all[i].proposals <= all[j].first_id }
  }

  prove state.is_sound_generation(generation)
  prove generation.samples.all_distinct(sample => sample.id)
  prove every id: Int {
    if spans(generation, id) { all.find_where(done => spans(done, id)) == at }
  }

  if state.is_round_full() and at == all.size - 1 {
    trials_are_found(state)
    full_round_is_last_generation(state)
  } else {
    prove generation.first_id + generation.proposals <= state.round.first_id
  }
}

proof fn full_round_is_last_generation(state: Snapshot) {
  require state.is_sound(), state.is_round_full()

  claim state.generations.last() is some(last)
    and last.samples.size == state.round.kept.size
    and every i, sample in last.samples {
      trial = state.round.kept[i]
      identical(
        (sample.id, sample.values, sample.distance),
        (trial.id, trial.values, trial.distance),
      )
    }
}
