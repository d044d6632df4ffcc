// A region of the unit cube that holds a generation's positions, the gaps between them and a margin
// around them. It's where a box and an ellipsoid overlap. The ellipsoid suits ridges and round
// modes, and the box suits parameters that the data leaves unconstrained.

import math
import random { Rng }
import ./ellipsoid { Ellipsoid }

pub type Cover {
  spans: List<Span>,  // The box has one for each axis.
  overlap: Overlap,
  pub readonly log_volume: F64,  // This is the volume of the smaller shape.
}

// Tries are uniform over the smaller shape, and miss if they're outside the other.
type Overlap =
  | box_only  // The positions gave no ellipsoid.
  | smaller_box(Ellipsoid)
  | smaller_ellipsoid(Ellipsoid)

type Span { low: F64, high: F64 } where 0.0 <= low and high <= 1.0

pub fn Cover.around(positions: [List<F64>]) -> Cover {
  require not positions.is_empty()

  spans = List.filled_by(positions[0].size, i => Span.around(positions.map(at => at[i])))
  of_box = math.sum_of(spans, span => span.width().ln())
  ellipsoid = Ellipsoid.around(positions)
    else return Cover { spans, overlap: :box_only, log_volume: of_box }

  of_ellipsoid = ellipsoid.log_volume()
  if of_ellipsoid < of_box {
    Cover { spans, overlap: :smaller_ellipsoid(ellipsoid), log_volume: of_ellipsoid }
  } else {
    Cover { spans, overlap: :smaller_box(ellipsoid), log_volume: of_box }
  }
}

// Makes one try. Returns none if it misses the cover.
pub fn Cover.draw(self, edit rng: Rng) -> List<F64>? {
  claim if result is some(position) {
    every coordinate in position { 0.0 <= coordinate <= 1.0 }
  }

  position = match @overlap {
    :smaller_ellipsoid(ellipsoid) => ellipsoid.draw(edit rng)
    :box_only | :smaller_box(_) => @spans.map(span => span.low + rng.float() * span.width())
  }

  if @has(position) { position } else { none }
}

// Returns the log of the density of tries at this position.
pub fn Cover.log_density(self, position: [F64]) -> F64 {
  if @has(position) { -@log_volume } else { -F64.infinity() }
}

fn Cover.has(self, position: [F64]) -> Bool {
  claim if result {
    every coordinate in position { 0.0 <= coordinate <= 1.0 }
  }

  (every i, coordinate in position { @spans[i].low <= coordinate <= @spans[i].high })
    and match @overlap {
      :box_only => true
      :smaller_box(ellipsoid) | :smaller_ellipsoid(ellipsoid) => ellipsoid.has(position)
    }
}

// A part with few samples seldom has one near each face of a box. So the margin on each side is the
// whole width, or the part would be trimmed a face at a time.
fn Span.around(coordinates: [F64]) -> Span {
  sorted = coordinates.sorted()
  (low, high) = (sorted[0], sorted[sorted.size - 1])
  margin = high - low + F64.epsilon()
  Span { low: max(0.0, low - margin), high: min(1.0, high + margin) }
}

fn Span.width(self) -> F64 { @high - @low }
