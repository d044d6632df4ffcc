// A fit as it's saved. Its bytes are a signature, a Snapshot in Stet's binary format, and a
// checksum of both.

part history

import bytes { Bytes }
import crc
import math
import random { Rng }
import ./generation { Generation, Sample }
import ./options { Options, find_invalid, goal_reached }
import ./priors { Prior, allows, check_for_any_fit, dimensions_of }
import ./round { Draw, Proposal, SavedRound, Trial, close_reports, is_close, were_proposed }
import ./sampler { Sampler }

const signature = "simfit\n"
const checksum_size = 8

// How far from 1 a generation's weights may add up to. Real ones are within about 1e-12.
const weight_rounding = 1e-6

pub table RestoreError | description: Str {
  not_a_fit            | "these bytes aren't a saved fit"
  damaged              | "this saved fit has been cut short, damaged or added to"
  invalid              | "this isn't a fit that this version of simfit could have saved"
}

RestoreError is Shown {
  fn text(self) -> Text { @description }
}

// The fields are those of a Fit and its Proposer, whose sampler is worked out again from `parents`.
pub data Snapshot {
  priors: List<Prior>,
  options: Options,
  generations: List<Generation>,
  proposals: Int,
  running: Map<Int, Draw>,
  round: SavedRound,
  parents: List<List<F64>>?,  // The last generation's positions, if the search is around them.
  rng: Rng,
  seeds: Rng,

  // Whether the search around `parents` is the usual one. Saves from before there was a cover lack
  // this field, so its default is for them.
  has_cover: Bool = false,
}

Snapshot is Bytes { is_saved = true }

pub fn Snapshot.encode(self) -> List<u8> {
  var saved = copy signature.bytes
  bytes.encode_to(self, edit saved)
  saved.put_le64(crc.crc64(0, saved))
  saved
}

pub fn Snapshot.decode(saved: [u8]) -> Snapshot fails RestoreError {
  claim never panics
  claim if succeeds { result.is_sound() }

  if not saved.starts_with(signature) { fail :not_a_fit }

  end = saved.size - checksum_size
  body = saved.slice(signature.size, end) else fail :damaged
  if saved.le64(end) != crc.crc64(0, saved[..end]) { fail :damaged }

  snapshot = bytes.try_decode<Snapshot>(body) else fail :invalid
  if not snapshot.is_sound() { fail :invalid }
  snapshot
}

pub fn Snapshot.sampler(self) -> Sampler {
  parents = @parents else return Sampler.of_prior(dimensions_of(@priors))
  weights = @generations[@generations.size - 1].weights()
  if @has_cover { Sampler.around(parents, weights) } else { Sampler.of_old_save(parents, weights) }
}

// Anyone can make a checksum, so this checks all that a fit promises or relies on.
fn Snapshot.is_sound(self) -> Bool {
  check_for_any_fit(@priors) catch _ { return false }
  find_invalid(@options) is none
    and @proposals <= @options.budget
    and @generations.all(generation => @is_sound_generation(generation))
    and @are_generations_in_order()
    and @is_round_sound()
    and @does_round_follow_generations()
    and @is_running_sound()
    and @are_parents_sound()
}

fn Snapshot.is_sound_generation(self, generation: Generation) -> Bool {
  samples = generation.samples
  generation.names == @priors.map(prior => prior.name)
    and 0 <= generation.first_id <= @proposals
    and 1 <= generation.proposals <= @proposals - generation.first_id
    and samples.size == @options.size
    and samples.last()?.id == generation.end() - 1
    and (every i in 1..samples.size { samples[i - 1].id < samples[i].id })
    and math.sum(generation.weights()).is_near(1.0, weight_rounding)
    and samples.all(sample => {
      generation.first_id <= sample.id < generation.end()
        and allows(@priors, sample.values)
        and sample.distance >= 0.0
        and is_close(sample.distance, generation.tolerance)
        and sample.weight >= 0.0
    })
}

fn Snapshot.are_generations_in_order(self) -> Bool {
  first = @generations.first() else return true
  if @options.max_generations is some(limit) and @generations.size > limit { return false }

  first.tolerance == @options.initial_tolerance and every i in 1..@generations.size {
    @generations[i - 1].end() <= @generations[i].first_id
      and @options.target_tolerance <= @generations[i].tolerance < @generations[i - 1].tolerance
  }
}

fn Snapshot.is_round_sound(self) -> Bool {
  kept = @round.kept
  0 <= @round.first_id <= @round.next_to_judge <= @proposals
    and @round.tolerance >= 0.0
    and (@is_round_full()
      or (kept.size < @options.size and not @round.early.has(@round.next_to_judge)))
    and (every i in 1..kept.size { kept[i - 1].id < kept[i].id })
    and (kept.all(trial => {
      @round.first_id <= trial.id < @round.next_to_judge
        and is_close(trial.distance, @round.tolerance)
        and @is_sound_trial(trial)
    }))
    and every id, trial in @round.early {
      trial.id == id and @round.next_to_judge <= id < @proposals and @is_sound_trial(trial)
    }
}

// The round is the last generation if that met a goal, and otherwise the one after it.
fn Snapshot.does_round_follow_generations(self) -> Bool {
  last = @generations.last()
    else return not @is_round_full() and @round.tolerance == @options.initial_tolerance

  if goal_reached(@options, @generations) is none {
    return not @is_round_full()
      and last.end() <= @round.first_id
      and @options.target_tolerance <= @round.tolerance < last.tolerance
  }

  @is_round_full()
    and @round.tolerance == last.tolerance
    and @round.first_id == last.first_id
    and @round.next_to_judge == last.end()
    and every i, trial in @round.kept { is_sample_of(trial, last.samples[i]) }
}

fn is_sample_of(trial: Trial, sample: Sample) -> Bool {
  sample.id == trial.id
    and sample.distance.bits() == trial.distance.bits()
    and sample.values.size == trial.values.size
    and every i, value in sample.values { value.bits() == trial.values[i].bits() }
}

// No proposal that was reported is still running, and none that the round waits for is missing.
fn Snapshot.is_running_sound(self) -> Bool {
  (every id, draw in @running {
    draw.proposal.id == id
      and 0 <= id < @proposals
      and not (@round.first_id <= id < @round.next_to_judge)
      and not @round.early.has(id)
      and not @is_in_a_generation(id)
      and allows(@priors, draw.proposal.values)
      and @is_position(draw.position)
  })
    and (@is_round_full()
      or every id in @round.next_to_judge..@proposals { @running.has(id) or @round.early.has(id) })
}

fn Snapshot.is_in_a_generation(self, id: Int) -> Bool {
  at = @generations.partition_point(generation => generation.end() <= id)
  at < @generations.size and @generations[at].first_id <= id
}

fn Snapshot.are_parents_sound(self) -> Bool {
  positions = @parents else return true
  not @generations.is_empty()
    and positions.size == @options.size
    and positions.all(position => @is_position(position))
}

fn Snapshot.is_round_full(self) -> Bool { @round.kept.size == @options.size }

fn Snapshot.is_sound_trial(self, trial: Trial) -> Bool {
  trial.distance >= 0.0 and allows(@priors, trial.values) and @is_position(trial.position)
}

fn Snapshot.is_position(self, position: [F64]) -> Bool {
  position.size == dimensions_of(@priors) and position.all(coordinate => 0.0 <= coordinate <= 1.0)
}
