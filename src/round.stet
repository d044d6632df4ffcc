// A generation that's still filling. Distances arrive in any order, but they're judged in proposal
// order, or else parameter values that are quick to simulate would take more than their share.

import ./priors { Prior, are_within }

// Parameter values for the user to simulate.
pub data Proposal {
  id: Int,            // Proposals are numbered from 0, in the order that they're handed out.
  values: List<F64>,  // These are in the same order as the priors.
  seed: u64,          // A simulator that takes its noise from this makes the whole fit repeatable.
}

// A proposal, with the position in the unit cube that its values came from.
pub data Draw { proposal: Proposal, position: List<F64> }

// A draw that has been simulated.
pub data Trial { id: Int, values: List<F64>, position: List<F64>, distance: F64 }

// What a round needs in order to carry on after it's restored. The fields are those of a Round.
pub data SavedRound {
  tolerance: F64,
  first_id: Int,
  next_to_judge: Int,
  kept: List<Trial>,
  early: Map<Int, Trial>,
}

pub type Round {
  pub readonly size: Int,
  pub readonly tolerance: F64,
  pub readonly first_id: Int,
  pub readonly next_to_judge: Int,
  pub readonly kept: List<Trial> = [],
  early: Map<Int, Trial> = Map(),  // Trials that are waiting for an earlier one, by id.
  close_count: Int = 0,            // This counts early trials as well as kept ones.

  // Every distance that has been reported, in this round or an earlier one, by id.
  pub readonly distances: ProofOnly<SpecMap<Int, F64>> = proof_only(SpecMap<Int, F64>()),
}
  claim @kept.size <= @size
  claim every trial in @kept { trial.distance <= @tolerance and trial.distance.is_finite() }

  // The kept trials are the close ones among those judged, in order, and none has been skipped.
  claim @first_id <= @next_to_judge
  claim every trial in @kept {
    @first_id <= trial.id < @next_to_judge
      and identical(@distances.get(trial.id), some(trial.distance))
  }
  claim every i in 1..@kept.size { @kept[i - 1].id < @kept[i].id }
  claim every id in @first_id..@next_to_judge {
    @distances.get(id) is some(distance)
      and (not is_close(distance, @tolerance) or any trial in @kept { trial.id == id })
  }
  claim every id, trial in @early {
    trial.id == id and identical(@distances.get(id), some(trial.distance))
  }

  // Until the round is full, a report only goes unjudged if an earlier one hasn't come yet.
  claim if @kept.size < @size {
    every id, _ in @distances {
      id < @next_to_judge or (id > @next_to_judge and @early.has(id))
    }
  }

  // The count agrees with the trials, and with what was reported.
  claim every id, _ in @early { id >= @next_to_judge }
  claim @close_count
    == @kept.size + @early.values().count(trial => is_close(trial.distance, @tolerance))
  claim if @kept.size < @size {
    @close_count == close_reports(@distances, @first_id, @tolerance)
  }

// Returns how many proposals, from `first_id` on, have been reported within this tolerance.
pub spec fn close_reports(distances: SpecMap<Int, F64>, first_id: Int, tolerance: F64) -> Int {
  distances.entry_list().count(report => {
    report.key >= first_id and report.value.is_finite() and report.value <= tolerance
  })
}

pub fn Round.new(size: Int, tolerance: F64, first_id: Int) -> Round {
  require size >= 1

  Round { size, tolerance, first_id, next_to_judge: first_id }
}

// Returns the empty round that follows this one.
pub fn Round.next(self, tolerance: F64, first_id: Int) -> Round {
  proved require every id, _ in @distances { id < first_id }

  Round { ..Round.new(@size, tolerance, first_id), distances: @distances }
}

pub fn Round.save(self) -> SavedRound {
  SavedRound {
    tolerance: @tolerance,
    first_id: @first_id,
    next_to_judge: @next_to_judge,
    kept: @kept,
    early: @early,
  }
}

// Whether these reports would have brought a round of this size to this state.
pub spec fn SavedRound.follows_from(self, distances: SpecMap<Int, F64>, size: Int) -> Bool {
  @kept.size <= size
    and @first_id <= @next_to_judge
    and (every i in 1..@kept.size { @kept[i - 1].id < @kept[i].id })
    and (every trial in @kept {
      @first_id <= trial.id < @next_to_judge
        and is_close(trial.distance, @tolerance)
        and identical(distances.get(trial.id), some(trial.distance))
    })
    and (every id in @first_id..@next_to_judge {
      distances.get(id) is some(distance)
        and (not is_close(distance, @tolerance) or any trial in @kept { trial.id == id })
    })
    and (every id, trial in @early {
      trial.id == id and id >= @next_to_judge and identical(distances.get(id), some(trial.distance))
    })
    and if @kept.size == size {
      true
    } else {
      close_reports(distances, @first_id, @tolerance)
          == @kept.size + @early.values().count(trial => is_close(trial.distance, @tolerance))
        and every id, _ in distances {
          id < @next_to_judge or (id > @next_to_judge and @early.has(id))
        }
    }
}

pub fn Round.restore(
  size: Int,
  take saved: SavedRound,
  distances: ProofOnly<SpecMap<Int, F64>>,
) -> Round {
  proved require saved.follows_from(distances, size)

  SavedRound { tolerance, first_id, next_to_judge, kept, early } = take saved
  close_count = kept.size + early.values().count(trial => is_close(trial.distance, tolerance))
  Round { size, tolerance, first_id, next_to_judge, kept, early, close_count, distances }
}

pub fn Round.is_full(self) -> Bool { @kept.size == @size }

pub fn Round.positions(self) -> List<List<F64>> { @kept.map(trial => trial.position) }

// Whether a report of this unreported proposal could still change the round.
pub fn Round.has_use_for(self, id: Int) -> Bool { id >= @first_id and not @is_full() }

// Whether the round is sure to fill from the proposals that are already out.
pub fn Round.has_enough(self) -> Bool { @close_count >= @size }

// Takes a trial, and judges all those whose turn has come. A surplus trial is dropped.
pub fn Round.record(edit self, take trial: Trial) {
  proved require not @distances.has(trial.id)

  is_surplus = not @has_use_for(trial.id)
  @distances = proof_only(@distances.with_entry(trial.id, trial.distance))
  if is_surplus { return }

  if is_close(trial.distance, @tolerance) { @close_count += 1 }
  @early[trial.id] = trial

  while @kept.size < @size {
    decreases @early.size

    next = @early.swap_remove(@next_to_judge) else break
    @next_to_judge += 1
    if is_close(next.distance, @tolerance) { @kept.push(next) }
  }
}

// Whether every trial that's kept, or may yet be, has values within these priors.
pub spec fn Round.is_within(self, priors: [Prior]) -> Bool {
  (every trial in @kept { are_within(trial.values, priors) })
    and every _, trial in @early { are_within(trial.values, priors) }
}

// Whether every trial that's kept, or may yet be, has the values of its own proposal.
pub spec fn Round.comes_from(self, handed_out: SpecMap<Int, Proposal>) -> Bool {
  (every trial in @kept { were_proposed(handed_out, trial.id, trial.values) })
    and every _, trial in @early { were_proposed(handed_out, trial.id, trial.values) }
}

pub spec fn were_proposed(handed_out: SpecMap<Int, Proposal>, id: Int, values: [F64]) -> Bool {
  handed_out.get(id) is some(proposal) and identical(proposal.values, values)
}

// An infinite distance marks a simulation that failed, so even an infinite tolerance rejects it.
pub fn is_close(distance: F64, tolerance: F64) -> Bool {
  distance.is_finite() and distance <= tolerance
}
