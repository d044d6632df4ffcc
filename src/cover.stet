// A region of the unit cube that holds a generation's positions, the gaps between them and a margin
// around them. It's where a box and an ellipsoid overlap. The ellipsoid suits ridges and round
// modes, and the box suits parameters that the data leaves unconstrained.

import math
import random { Rng }
import ./ellipsoid { Ellipsoid }

pub type Cover {
  spans: List<Span>,  // The box has one for each axis.
  ellipsoid: Ellipsoid?,
  is_ellipsoid_smaller: Bool,    // Tries are uniform over whichever shape is smaller.
  pub readonly log_volume: F64,  // This is the volume of that shape.
}

type Span { low: F64, high: F64 } where 0.0 <= low and high <= 1.0

pub fn Cover.around(positions: [List<F64>]) -> Cover {
  require not positions.is_empty()

  spans = List.filled_by(positions[0].size, i => Span.around(positions.map(at => at[i])))
  ellipsoid = Ellipsoid.around(positions)
  of_box = math.sum_of(spans, span => span.width().ln())
  of_ellipsoid = ellipsoid?.log_volume() else F64.infinity()
  Cover {
    spans,
    ellipsoid,
    is_ellipsoid_smaller: of_ellipsoid < of_box,
    log_volume: min(of_box, of_ellipsoid),
  }
}

// Makes one try. Returns none if it misses the cover.
pub fn Cover.draw(self, edit rng: Rng) -> List<F64>? {
  claim if result is some(position) {
    every coordinate in position { 0.0 <= coordinate <= 1.0 }
  }

  position = if @is_ellipsoid_smaller and @ellipsoid is some(ellipsoid) {
    ellipsoid.draw(edit rng)
  } else {
    @spans.map(span => span.low + rng.float() * span.width())
  }

  if @has(position) { position } else { none }
}

// Returns the log of the density of tries at this position.
pub fn Cover.log_density(self, position: [F64]) -> F64 {
  if @has(position) { -@log_volume } else { -F64.infinity() }
}

fn Cover.has(self, position: [F64]) -> Bool {
  (every i, coordinate in position { @spans[i].low <= coordinate <= @spans[i].high })
    and (@ellipsoid?.has(position) else true)
}

// A part with few samples seldom has one near each face of a box. So the margin on each side is the
// whole width, or the part would be trimmed a face at a time.
fn Span.around(coordinates: [F64]) -> Span {
  sorted = coordinates.sorted()
  (low, high) = (sorted[0], sorted[sorted.size - 1])
  margin = high - low + F64.epsilon()
  Span { low: max(0.0, low - margin), high: min(1.0, high + margin) }
}

fn Span.width(self) -> F64 { @high - @low }
