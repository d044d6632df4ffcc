// The normal distribution that perturbs a kept position. Its covariance is twice the population's
// (Beaumont and others, 2009). It has the correlations too, so if the data only fixes a combination
// of parameters, steps go along that ridge and aren't wasted off it.

import math { tau }
import random { Rng }
import ./shape { Shape }

pub type Kernel { shape: Shape }

// Returns the kernel for a population whose weights add up to 1, or none if it has no shape.
pub fn Kernel.of(positions: [List<F64>], weights: [F64]) -> Kernel? {
  Kernel { shape: try Shape.of(positions, weights, variance_scale: 2.0) }
}

// Takes a random step from a position. Returns none if it ends outside the unit cube.
pub fn Kernel.perturb(self, start: [F64], edit rng: Rng) -> List<F64>? {
  var noise = List<F64>(), position = List<F64>()
  for axis, from in start {
    noise.push(rng.normal())
    coordinate = from + @shape.stretch(noise, axis)
    if not (0.0 <= coordinate <= 1.0) { return none }
    position.push(coordinate)
  }

  position
}

// Converts a position to coordinates in which the kernel is the standard normal distribution.
pub fn Kernel.whiten(self, position: [F64]) -> List<F64> { @shape.whiten(position) }

// Returns the log of the density at the kernel's center. A standard normal distribution's peak is
// 1 / sqrt(tau) on each axis.
pub fn Kernel.log_peak(self) -> F64 { -@shape.log_cube_volume(side: tau.sqrt()) }

// Returns how far the log density of a step between two whitened positions is below the peak.
pub fn falloff(start: [F64], end: [F64]) -> F64 {
  math.sum_of_pairs(start, end, (a, b) => (a - b) * (a - b)) / 2.0
}
