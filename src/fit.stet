// The state of a fit: it hands out proposals, takes their distances, and decides when to stop.

import random { Rng }
import ./generation { Generation, Sample }
import ./options {
  LoosenError, OptionError, Options, StopReason, find_forbidden_change, find_invalid, goal_reached,
  next_tolerance,
}
import ./priors {
  Prior, PriorError, are_resolved, are_valid, are_within, check_for_new_fit, dimensions_of,
  values_at,
}
import ./proposer { Proposer }
import ./round { Draw, Proposal, Round, Trial, close_reports, were_proposed }
import ./sampler { Sampler }
import ./snapshot { RestoreError, Snapshot, history_explains_generations, history_explains_round }

pub data Outcome {
  reason: StopReason,
  generation: Generation?,  // The last complete generation, or none if the first never filled.
  proposals: Int,           // How much of the budget was spent.
}

// Each case holds the id that was reported.
pub type ReportError = unknown_proposal(Int) | already_reported(Int) | invalid_distance(Int)

ReportError is Shown {
  fn text(self) -> Text {
    match self {
      :unknown_proposal(id) => "proposal {id} was never handed out"
      :already_reported(id) => "proposal {id} has already been reported"
      :invalid_distance(id) =>
        "the distance of proposal {id} must be at least 0, or infinity if its simulation failed"
    }
  }
}

pub type Fit {
  pub readonly priors: List<Prior>,
  pub readonly options: Options,
  pub readonly generations: List<Generation> = [],  // The finished generations, oldest first.
  pub readonly proposals: Int = 0,  // How many have been handed out, which is also the next id.
  running: Map<Int, Draw> = Map(),  // The draws that haven't been reported, by id.
  round: Round,
  proposer: Proposer,

  // Every proposal that has been handed out, by id.
  handed_out: ProofOnly<SpecMap<Int, Proposal>> = proof_only(SpecMap<Int, Proposal>()),
}
  // The budget is never overspent.
  claim 0 <= @proposals <= @options.budget

  // Each generation has the requested size, and is within the priors and its own tolerance.
  claim every generation in @generations {
    generation.samples.size == @options.size and every sample in generation.samples {
      are_within(sample.values, @priors)
        and sample.distance <= generation.tolerance
        and sample.distance.is_finite()
    }
  }

  // The tolerance starts where the user asked, and always falls, but never past the target.
  claim if @generations.first() is some(first) { first.tolerance == @options.initial_tolerance }
  claim every i in 1..@generations.size {
    @options.target_tolerance <= @generations[i].tolerance < @generations[i - 1].tolerance
  }

  // The limit on generations is never passed.
  claim if @options.max_generations is some(limit) { @generations.size <= limit }

  // A fast simulation gains no advantage.
  claim every generation in @generations { generation.is_in_proposal_order(@round.distances) }

  // A sample has the values of the proposal that was handed out with its id.
  claim every generation in @generations {
    every sample in generation.samples { were_proposed(@handed_out, sample.id, sample.values) }
  }

  // Neither a proposal nor a distance is ever lost or replaced.
  claim every id in 0..@proposals { @running.has(id) or @round.distances.has(id) }
  claim every id, _ in @handed_out { id < @proposals }
  claim every id, _ in @round.distances { id < @proposals and not @running.has(id) }

  // The round that's filling will keep those rules too.
  claim are_valid(@priors) and @round.size == @options.size and @round.is_within(@priors)
  claim every _, draw in @running { are_within(draw.proposal.values, @priors) }
  claim @round.comes_from(@handed_out)
  claim every id, draw in @running {
    draw.proposal.id == id and identical(@handed_out.get(id), some(draw.proposal))
  }
  claim 0 <= @round.first_id and @round.next_to_judge <= @proposals
  claim @round.tolerance >= 0.0
  claim @options.are_valid()
  claim match @generations.last() {
    none => @round.tolerance == @options.initial_tolerance
    some(last) if @round.is_full() => @round.tolerance == last.tolerance
    some(last) => @options.target_tolerance <= @round.tolerance < last.tolerance
  }

  // A round that fills becomes a generation at once, and is only left in place if it was the last.
  claim @round.is_full() == has_met_goal(@generations, @options)

spec fn has_met_goal(generations: [Generation], options: Options) -> Bool {
  has_reached_target(generations, options)
    or (options.max_generations is some(limit) and generations.size >= limit)
}

spec fn has_reached_target(generations: [Generation], options: Options) -> Bool {
  generations.last() is some(last) and last.tolerance <= options.target_tolerance
}

// Whether this is a proposal of the generation that's filling, and hasn't been reported.
spec fn Fit.is_waiting_for(self, id: Int) -> Bool {
  not has_met_goal(@generations, @options)
    and @round.first_id <= id < @proposals
    and not @round.distances.has(id)
}

spec fn Fit.is_waiting(self) -> Bool {
  any id in 0..@proposals { @is_waiting_for(id) }
}

// Whether the fit wants another generation, and has too few close reports to fill it.
spec fn Fit.is_short_of_samples(self) -> Bool {
  not has_met_goal(@generations, @options)
    and close_reports(@round.distances, @round.first_id, @round.tolerance) < @options.size
}

// Whether the generation that's filling would keep too small a share if it took another proposal.
spec fn Fit.is_rate_too_low(self) -> Bool {
  @proposals < @options.budget
    and F64(@options.size) / F64(@proposals - @round.first_id + 1) < @options.min_acceptance_rate
}

spec fn Fit.has_stopped(self) -> Bool {
  has_met_goal(@generations, @options)
    or (not @is_waiting() and (@proposals == @options.budget or @is_rate_too_low()))
}

// Whether an outcome holds the last generation, and gives the first reason that's true.
spec fn Fit.has_ended_with(self, outcome: Outcome) -> Bool {
  has_given_up = @is_short_of_samples() and not @is_waiting()
  identical(outcome.generation, @generations.last())
    and outcome.proposals == @proposals
    and match outcome.reason {
      :target_reached => has_reached_target(@generations, @options)
      :generation_limit => @options.max_generations == @generations.size
        and not has_reached_target(@generations, @options)
      :budget_exhausted => has_given_up and @proposals == @options.budget
      :acceptance_too_low => has_given_up and @is_rate_too_low()
    }
}

// Starts a fit. All of its random numbers come from `rng`. If you go on using that, the fit gets a
// copy, so a second fit from the same generator would repeat this one.
pub fn Fit.new(priors: [Prior], options: Options, take rng: Rng) -> Fit
    fails PriorError | OptionError {
  claim never panics
  claim succeeds == (are_valid(priors) and are_resolved(priors) and options.are_valid())
  claim if succeeds {
    identical(result.priors, priors) and identical(result.options, options)
  }

  claim if succeeds {
    result.proposals == 0 and result.round.first_id == 0 and result.generations.is_empty()
  }

  check_for_new_fit(priors)
  if find_invalid(options) is some(problem) { fail problem }

  Fit {
    priors,
    options,
    round: Round.new(options.size, options.initial_tolerance, first_id: 0),
    proposer: Proposer.new(Sampler.of_prior(dimensions_of(priors)), seeds: rng),
  }
}

// Hands out the next proposal. Each one is charged to the budget, so ask only when you're ready to
// simulate it. Returns none if the fit has stopped, or needs reports before it can go on.
pub fn Fit.propose(edit self) -> Proposal? {
  claim if result is some(proposal) {
    are_within(proposal.values, @priors) and proposal.id == old @proposals
  }

  claim if result is some(proposal) { @running.has(proposal.id) and @is_waiting_for(proposal.id) }
  claim (result is not none)
    == old (@is_short_of_samples() and @proposals < @options.budget and not @is_rate_too_low())

  // A fit never stalls, and one that has stopped spends nothing more.
  claim if result is none { @has_stopped() or @is_waiting() }
  claim if (old self).has_stopped() { identical(self, old self) }

  claim @proposals == old @proposals + Int(result is not none)
  claim identical(@handed_out, match result {
    some(proposal) => (old @handed_out).with_entry(proposal.id, proposal)
    none => old @handed_out
  })

  claim identical(self, Fit {
    ..old self,
    proposals: @proposals,
    running: @running,
    proposer: Proposer { ..old @proposer, rng: @proposer.rng },
    handed_out: @handed_out,
  })

  proof waits_for_first_unjudged(self)
  if @round.has_enough() or @limit_reached() is not none { return none }

  position = @proposer.sampler.draw(edit @proposer.rng)
  seed = @proposer.rng.next()
  proposal = Proposal { id: @proposals, values: values_at(@priors, position), seed }
  @running[proposal.id] = Draw { proposal, position }
  @handed_out = proof_only(@handed_out.with_entry(proposal.id, proposal))
  @proposals += 1
  proposal
}

// Takes a proposal's distance from the real data, which is infinity if its simulation failed.
// Reports may come in any order, and one whose generation has already filled is dropped.
pub fn Fit.report(edit self, id: Int, distance: F64) fails ReportError {
  claim succeeds == (0 <= id < @proposals and (old @running).has(id) and distance >= 0.0)
  claim if fails { identical(self, old self) }
  claim identical((@priors, @options, @proposals), old (@priors, @options, @proposals))
  claim identical(@handed_out, old @handed_out)
  claim every other: Int {
    other == id or @running.has(other) == (old @running).has(other)
  }

  claim if succeeds {
    identical(@round.distances, (old @round.distances).with_entry(id, distance))
  }

  // A generation's proposals begin with the first one after the previous generation filled.
  claim if @generations.size == old @generations.size {
    @round.first_id == old @round.first_id
  } else {
    @generations.last()?.first_id == old @round.first_id
      and (@round.is_full() or @round.first_id == @proposals)
  }

  // A proposal that isn't pending can be canceled: its report changes no generation, and it never
  // becomes pending again.
  claim (old self).is_waiting_for(id) or identical(@generations, old @generations)
  claim every other in 0..@proposals {
    if @is_waiting_for(other) { (old self).is_waiting_for(other) }
  }

  // A late report doesn't change the outcome.
  claim if (old self).has_stopped() { identical(@outcome(), (old self).outcome()) }

  // A finished generation is never changed or lost.
  claim identical(@generations.first_items(old @generations.size), old @generations)

  if not (0 <= id < @proposals) { fail :unknown_proposal(id) }
  if not (distance >= 0.0) { fail :invalid_distance(id) }

  was_at_goal = @is_at_goal()
  draw = @running.swap_remove(id) else fail :already_reported(id)
  @round.record(Trial { id, values: draw.proposal.values, position: draw.position, distance })
  if was_at_goal or not @round.is_full() { return }

  // The round has just filled, so it becomes a generation.
  weights = @proposer.sampler.weigh(@round.positions())
  @generations.push(generation_of(@round, @priors, weights))
  begin_round_if_due(edit @round, edit @proposer, @options, @generations, first_id: @proposals)
}

// Returns the proposals whose reports may still matter, oldest first. If a worker is lost, this is
// what has to be run again. Any other simulation that's still running can be canceled.
pub fn Fit.pending(self) -> List<Proposal> {
  claim every id in 0..@proposals {
    if @is_waiting_for(id) {
      any proposal in result { proposal.id == id }
    }
  }

  claim every proposal in result {
    @is_waiting_for(proposal.id) and identical(@handed_out.get(proposal.id), some(proposal))
  }

  claim every i in 1..result.size { result[i - 1].id < result[i].id }

  waiting = @running.filter_map((id, draw) => if @round.has_use_for(id) {
    some(draw.proposal)
  } else {
    none
  })

  // No id is listed twice, so sorting puts them in strict order.
  prove waiting.all_distinct(proposal => proposal.id)
  waiting.sorted_by(proposal => proposal.id)
}

// Returns the first of `pending()`, in a time that doesn't grow with how many there are.
pub fn Fit.first_pending(self) -> Proposal? {
  claim (result is not none) == @is_waiting()
  claim if result is some(proposal) {
    @is_waiting_for(proposal.id)
      and identical(@handed_out.get(proposal.id), some(proposal))
      and every id in 0..proposal.id { not @is_waiting_for(id) }
  }

  if @is_at_goal() { return none }
  @running.get(@round.next_to_judge)?.proposal
}

// Returns the result once the fit has stopped, and none until then.
pub fn Fit.outcome(self) -> Outcome? {
  claim (result is not none) == @has_stopped()
  claim if result is some(outcome) { @has_ended_with(outcome) }

  proof waits_for_first_unjudged(self)
  reason = try @stop_reason()
  Outcome { reason, generation: @generations.last(), proposals: @proposals }
}

// Simulates one proposal at a time until the fit stops, starting with any that are pending. So if
// `distance_of` fails, nothing is lost, and calling this again carries on from that proposal.
pub fn Fit.run<E>(edit self, distance_of: fn(Proposal) -> F64 fails E) -> Outcome
    fails E | ReportError {
  claim if succeeds {
    @has_ended_with(result) and identical(@outcome(), some(result))
  }

  claim identical((@priors, @options), old (@priors, @options))
  claim identical(@generations.first_items(old @generations.size), old @generations)

  // It only fails if the simulator does, or gives something that isn't a distance.
  claim if fails {
    measure failed _ or (last measure returned measured and not (measured >= 0.0))
  } except [distance_of]

  // Each distance is reported for the proposal that it was measured from.
  claim before Fit.report(fit, id, distance) {
    last measure(proposal, _) returned measured
      and identical(fit.handed_out.get(id), some(proposal))
      and identical(measured, distance)
  } except [distance_of]

  // Every simulation has been charged to the budget.
  claim measure.calls.size
    <= (old self).pending().size + old (@options.budget - @proposals) except [distance_of]

  pending = @pending()
  for done, proposal in pending {
    invariant measure.calls.size <= done and @proposals == old @proposals

    // The rest of the list is still out as it was, and is all that the fit can be waiting for.
    invariant identical(@handed_out, old @handed_out)
    invariant every i in done..pending.size { @running.has(pending[i].id) }
    invariant every id in 0..@proposals {
      if @is_waiting_for(id) {
        any i in done..pending.size { pending[i].id == id }
      }
    }

    if @round.has_use_for(proposal.id) { @report(proposal.id, measure(proposal, distance_of)) }
  }

  while @propose() is some(proposal) {
    invariant measure.calls.size <= pending.size + @proposals - old @proposals
    invariant not @is_waiting()  // Each proposal is reported before the next is taken.

    @report(proposal.id, measure(proposal, distance_of))
  }

  // So the panic below can't happen.
  prove @has_stopped()
  @outcome() else panic("a fit with nothing to propose or to wait for has stopped")
}

// Lets a fit go further, as in `fit.loosen(Options { ..fit.options, budget: 9_000 })`. It can raise
// the budget, lower the target, raise or remove the limit on generations, and lower the least
// acceptance rate. The budget and the limit on generations count from the fit's start.
pub fn Fit.loosen(edit self, options: Options) fails LoosenError | OptionError {
  claim succeeds == (options.are_valid() and options.are_as_loose_as(old @options))
  claim if succeeds { identical(@options, options) } else { identical(self, old self) }

  // No generation, proposal or report is lost, and no proposal becomes pending again.
  claim identical(
    (@priors, @generations, @proposals, @running),
    old (@priors, @generations, @proposals, @running),
  )
  claim identical(@handed_out, old @handed_out)
    and identical(@round.distances, old @round.distances)
  claim every id in 0..@proposals { @is_waiting_for(id) == (old self).is_waiting_for(id) }

  // A new generation only begins if the fit had met its goal, and now hasn't. Otherwise nothing but
  // the options changes, so an unfinished generation carries on.
  claim if has_met_goal(@generations, old @options) and not has_met_goal(@generations, @options) {
    @round.first_id == @proposals
  } else {
    identical(self, Fit { ..old self, options: @options })
  }

  if find_forbidden_change(@options, options) is some(problem) { fail problem }
  if find_invalid(options) is some(problem) { fail problem }

  @options = options
  begin_round_if_due(edit @round, edit @proposer, @options, @generations, first_id: @proposals)
}

// Returns the fit as bytes for `Fit.restore`. It can be saved at any moment.
pub fn Fit.save(self) -> List<u8> {
  Snapshot {
    priors: @priors,
    options: @options,
    generations: @generations,
    proposals: @proposals,
    running: @running,
    round: @round.save(),
    parents: if @is_at_goal() { none } else { @proposer.sampler.parents() },
    rng: @proposer.rng,
    seeds: @proposer.seeds,
    has_cover: not @is_at_goal() and @proposer.sampler.has_cover(),
  }.encode()
}

// Returns the fit that was saved as these bytes, which goes on exactly as the original would have.
// It knows nothing of what happened after the save, including what was spent.
pub fn Fit.restore(saved: [u8]) -> Fit fails RestoreError {
  state = Snapshot.decode(saved)
  spec distances = state.distances_before(state.proposals)
  spec handed_out = state.proposals_before(state.proposals)
  proof history_explains_round(state)
  proof history_explains_generations(state)

  Fit {
    proposer: Proposer { sampler: state.sampler(), rng: state.rng, seeds: state.seeds },
    priors: state.priors,
    options: state.options,
    generations: state.generations,
    proposals: state.proposals,
    running: state.running,
    round: Round.restore(state.options.size, state.round, proof_only(distances)),
    handed_out: proof_only(handed_out),
  }
}

// Begins the next round if this one has become the last generation, and the goal hasn't been met.
// It takes a fit's fields and not the fit, whose claims don't hold until it's done.
fn begin_round_if_due(
  edit round: Round,
  edit proposer: Proposer,
  options: Options,
  generations: [Generation],
  first_id: Int,
) {
  proved require every id, _ in round.distances { id < first_id }

  if not round.is_full() or goal_reached(options, generations) is not none { return }

  weights = generations[generations.size - 1].weights()
  tolerance = next_tolerance(options, round.tolerance, round.kept.map(trial => trial.distance))
  proposer = Proposer.new(Sampler.around(round.positions(), weights), proposer.seeds)
  round = round.next(tolerance, first_id)
}

// This gives the user's function a name that claims can refer to.
fn measure<E>(proposal: Proposal, distance_of: fn(Proposal) -> F64 fails E) -> F64 fails E {
  distance_of(proposal)
}

// Whether the fit has reached its target or its limit on generations. One that has only run out of
// budget, or given up on a generation, has stopped short of its goal.
fn Fit.is_at_goal(self) -> Bool { goal_reached(@options, @generations) is not none }

fn Fit.stop_reason(self) -> StopReason? {
  if goal_reached(@options, @generations) is some(goal) { return goal }

  // Reports that are still to come might fill the round.
  if @round.next_to_judge < @proposals { return none }
  @limit_reached()
}

// Returns the limit that forbids another proposal, if there is one.
fn Fit.limit_reached(self) -> StopReason? {
  if @proposals >= @options.budget { return :budget_exhausted }
  rate_with_one_more = F64(@options.size) / F64(@proposals - @round.first_id + 1)
  if rate_with_one_more < @options.min_acceptance_rate { :acceptance_too_low } else { none }
}

fn generation_of(round: Round, priors: [Prior], weights: [F64]) -> Generation {
  claim result.is_in_proposal_order(round.distances)
  claim result.samples.size == round.kept.size and every i, sample in result.samples {
    trial = round.kept[i]
    identical((sample.id, sample.values, sample.distance), (trial.id, trial.values, trial.distance))
  }

  Generation {
    names: priors.map(prior => prior.name),
    tolerance: round.tolerance,
    samples: List.filled_by(round.kept.size, i => {
      trial = round.kept[i]
      Sample { id: trial.id, values: trial.values, distance: trial.distance, weight: weights[i] }
    }),
    first_id: round.first_id,
    proposals: round.next_to_judge - round.first_id,
  }
}

// If a fit is waiting for anything, it's waiting for the first proposal that it hasn't judged.
// Otherwise all of its close reports have been kept, and they weren't enough.
proof fn waits_for_first_unjudged(fit: Fit) {
  spec next = fit.round.next_to_judge

  claim if not fit.round.is_full() {
    if next < fit.proposals {
      fit.is_waiting_for(next) and fit.is_waiting()
    } else {
      not fit.is_waiting() and fit.is_short_of_samples()
    }
  }
}
