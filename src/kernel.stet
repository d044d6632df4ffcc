// The normal distribution that perturbs a kept position. Its covariance is twice the population's
// (Beaumont and others, 2009). It has the correlations too, so if the data only fixes a combination
// of parameters, steps go along that ridge and aren't wasted off it.

import math { tau }
import random { Rng }

// Each variance grows by this share, so that rounding can't make a thin ridge's covariance
// singular.
const padding = 1e-10

// Row i of a triangle has i + 1 items. It's a lower triangular matrix, or half of a symmetric one.
type Triangle = List<List<F64>>

// This holds the Cholesky factor of the covariance.
pub type Kernel { factor: Triangle }

// Returns the kernel for a population whose weights add up to 1. Returns none if the population
// can't show its spread in every direction, as when it has no more members than dimensions.
pub fn Kernel.of(positions: [List<F64>], weights: [F64]) -> Kernel? {
  if positions.size <= (try positions.first()).size { return none }

  var matrix = covariance(positions, weights)
  for i in 0..matrix.size {
    for edit item in matrix[i] { item *= 2.0 }

    // A step narrower than a position's last digit would go nowhere.
    matrix[i][i] += matrix[i][i] * padding + F64.epsilon().powi(2)
  }

  Kernel { factor: try cholesky(matrix) }
}

// Takes a random step from a position. Returns none if it ends outside the unit cube.
pub fn Kernel.perturb(self, start: [F64], edit rng: Rng) -> List<F64>? {
  var noise = List<F64>(), position = List<F64>()
  for i, row in @factor {
    noise.push(rng.normal())
    coordinate = start[i] + math.dot(row, noise)
    if not (0.0 <= coordinate <= 1.0) { return none }
    position.push(coordinate)
  }

  position
}

// Returns the step that `whiten` would convert to this noise.
pub fn Kernel.step_of(self, noise: [F64]) -> List<F64> {
  @factor.map(row => math.dot(row, noise[..row.size]))
}

// Converts a position to coordinates in which the kernel is the standard normal distribution.
pub fn Kernel.whiten(self, position: [F64]) -> List<F64> {
  var whitened = List<F64>()
  for i, row in @factor {
    whitened.push((position[i] - math.dot(row[..i], whitened)) / row[i])
  }

  whitened
}

// Returns the log of the density at the kernel's center.
pub fn Kernel.log_peak(self) -> F64 {
  -math.sum_of(@factor, row => (row[row.size - 1] * tau.sqrt()).ln())
}

// Returns how far the log density of a step between two whitened positions is below the peak.
pub fn falloff(start: [F64], end: [F64]) -> F64 {
  math.sum_of_pairs(start, end, (a, b) => (a - b) * (a - b)) / 2.0
}

// Returns the mean of a population whose weights add up to 1.
pub fn center_of(positions: [List<F64>], weights: [F64]) -> List<F64> {
  List.filled_by(positions[0].size, i => weighted_mean(positions, weights, at => at[i]))
}

fn covariance(positions: [List<F64>], weights: [F64]) -> Triangle {
  means = center_of(positions, weights)
  List.filled_by(means.size, i => List.filled_by(i + 1, j => {
    weighted_mean(positions, weights, at => (at[i] - means[i]) * (at[j] - means[j]))
  }))
}

fn weighted_mean(positions: [List<F64>], weights: [F64], measure: fn([F64]) -> F64) -> F64 {
  math.sum_of_pairs(positions, weights, (position, weight) => weight * measure(position))
}

// Returns none if the matrix isn't positive definite.
fn cholesky(matrix: Triangle) -> Triangle? {
  var factor: Triangle = []
  for i, given in matrix {
    var row = List<F64>()
    for j in 0..i {
      row.push((given[j] - math.dot(row, factor[j][..j])) / factor[j][j])
    }

    pivot = given[i] - math.dot(row, row)
    if not (pivot > 0.0) { return none }
    row.push(pivot.sqrt())
    factor.push(row)
  }

  factor
}
