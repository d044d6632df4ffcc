import random

fn trial(id: Int, distance: F64) -> Trial { Trial { id, values: [], position: [], distance } }

fn Round.kept_ids(self) -> List<Int> { @kept.map(kept => kept.id) }

test "a slow simulation keeps its place ahead of faster and closer ones" {
  var round = Round.new(size: 2, tolerance: 1.0, first_id: 10)
  round.record(trial(12, 0.0))
  round.record(trial(11, 0.0))
  expect round.has_enough() and round.kept.is_empty()

  round.record(trial(10, 1.0))
  expect round.is_full() and round.kept_ids() == [10, 11]
}

test "a failed simulation isn't kept, even under an infinite tolerance" {
  var round = Round.new(size: 1, tolerance: F64.infinity(), first_id: 0)
  round.record(trial(0, F64.infinity()))
  expect not round.has_enough()

  round.record(trial(1, F64.max_value()))
  expect round.kept_ids() == [1]
}

test "any order of arrival keeps the first close trials" (
  are_close: List<Bool>,
  wanted: u8,
  seed: u64,
) {
  size = 1 + Int(wanted) % 5
  var ids = List.filled_by(are_close.size, id => id), rng = random.new(seed)
  close_ids = ids.filter(id => are_close[id])
  rng.shuffle(edit ids)

  var round = Round.new(size, tolerance: 1.0, first_id: 0)
  for id in ids {
    round.record(trial(id, if are_close[id] { 1.0 } else { 1.5 }))
  }

  expect round.kept_ids() == close_ids.first_items(size)
  expect round.is_full() == (close_ids.size >= size)
  expect round.has_enough() == round.is_full()
}
