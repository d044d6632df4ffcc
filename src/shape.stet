// The way that a population is spread, as a linear map that stretches and slants space to match it.
// It turns a ball into an ellipsoid, and standard normal noise into a correlated step.

import math

// Each variance grows by this share, so that rounding can't make a thin ridge's covariance
// singular.
const padding = 1e-10

// Row i of a triangle has i + 1 items. It's a lower triangular matrix, or half of a symmetric one.
type Triangle = List<List<F64>>

// The map's matrix is the Cholesky factor of a covariance.
pub type Shape { factor: Triangle }

// Returns the shape of a population whose weights add up to 1, with its covariance multiplied by
// `variance_scale`. Returns none if the population can't show its spread in every direction, as
// when it has no more members than dimensions.
pub fn Shape.of(positions: [List<F64>], weights: [F64], variance_scale: F64) -> Shape? {
  if positions.size <= (try positions.first()).size { return none }

  var matrix = covariance(positions, weights)
  for i in 0..matrix.size {
    for edit item in matrix[i] { item *= variance_scale }

    // A spread narrower than a position's last digit would reach no other position.
    matrix[i][i] += matrix[i][i] * padding + F64.epsilon().powi(2)
  }

  Shape { factor: try cholesky(matrix) }
}

// Returns one coordinate of a point after the map. It only needs the coordinates up to that axis.
pub fn Shape.stretch(self, point: [F64], axis: Int) -> F64 {
  row = @factor[axis]
  math.dot(row, point[..row.size])
}

// Undoes the map, which gives coordinates in which the population is round.
pub fn Shape.whiten(self, position: [F64]) -> List<F64> {
  var whitened = List<F64>()
  for i, row in @factor {
    whitened.push((position[i] - math.dot(row[..i], whitened)) / row[i])
  }

  whitened
}

// Returns the log of the volume that a cube with this side has after the map.
pub fn Shape.log_cube_volume(self, side: F64) -> F64 {
  math.sum_of(@factor, row => (row[row.size - 1] * side).ln())
}

// Returns the mean of a population whose weights add up to 1.
pub fn center_of(positions: [List<F64>], weights: [F64]) -> List<F64> {
  List.filled_by(positions[0].size, i => weighted_mean(positions, weights, at => at[i]))
}

fn covariance(positions: [List<F64>], weights: [F64]) -> Triangle {
  means = center_of(positions, weights)
  List.filled_by(means.size, i => List.filled_by(i + 1, j => {
    weighted_mean(positions, weights, at => (at[i] - means[i]) * (at[j] - means[j]))
  }))
}

fn weighted_mean(positions: [List<F64>], weights: [F64], measure: fn([F64]) -> F64) -> F64 {
  math.sum_of_pairs(positions, weights, (position, weight) => weight * measure(position))
}

// Returns none if the matrix isn't positive definite.
fn cholesky(matrix: Triangle) -> Triangle? {
  var factor: Triangle = []
  for i, given in matrix {
    var row = List<F64>()
    for j in 0..i {
      row.push((given[j] - math.dot(row, factor[j][..j])) / factor[j][j])
    }

    pivot = given[i] - math.dot(row, row)
    if not (pivot > 0.0) { return none }
    row.push(pivot.sqrt())
    factor.push(row)
  }

  factor
}
