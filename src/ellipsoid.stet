// An ellipsoid around a population, which is large enough to hold its likely next members too.

import math { tau }
import random { Rng }
import ./shape { Shape, center_of }
import ./weights { shares_of }

// How many times the shape is fitted again, to lean toward the outlying members. Without that, it
// would have to grow in every direction to reach a small mode in one.
const refits = 2

// The radius grows by this factor, or by less if the volume would grow by more than that one.
// Without a margin, each generation would lose a little more of a part that has few samples.
const radius_margin = 1.2
const volume_margin = 1.5

// Any scale would give the same ellipsoid, since the radius makes up for it. But another would
// round differently, and so change what every seed and every save goes on to give.
const variance_scale = 2.0

// It's a ball of this radius, stretched by the shape.
pub type Ellipsoid { center: List<F64>, shape: Shape, radius: F64 }

// Returns none if the population can't show its spread in every direction.
pub fn Ellipsoid.around(positions: [List<F64>]) -> Ellipsoid? {
  var weights = List.filled(positions.size, 1.0 / F64(positions.size))
  var ellipsoid = try Ellipsoid.of_spread(positions, weights)
  for _ in 0..refits {
    weights = shares_of(ellipsoid.leverages(positions, weights))
    ellipsoid = try Ellipsoid.of_spread(positions, weights)
  }

  // A few members don't show how far their part goes, and the shape bends to suit them. So it has
  // to reach as far as each member would seem to be if it had been left out of the fitting. The
  // leverage gives a little over the square of that, so the radius is never 0.
  var farthest = 0.0
  for i, leverage in ellipsoid.leverages(positions, weights) {
    if not (leverage < 1.0) { return none }
    farthest = max(farthest, leverage / (1.0 - leverage) / weights[i] - 1.0)
  }

  margin = min(radius_margin, volume_margin.pow(1.0 / F64(ellipsoid.center.size)))
  ellipsoid.radius *= farthest.sqrt() * margin
  ellipsoid
}

// Returns the ellipsoid that reaches one standard deviation.
fn Ellipsoid.of_spread(positions: [List<F64>], weights: [F64]) -> Ellipsoid? {
  shape = try Shape.of(positions, weights, variance_scale)
  Ellipsoid { center: center_of(positions, weights), shape, radius: (1.0 / variance_scale).sqrt() }
}

// Returns how much the ellipsoid of a population's spread depends on each member, from 0 to 1.
fn Ellipsoid.leverages(self, positions: [List<F64>], weights: [F64]) -> List<F64> {
  List.filled_by(positions.size, i => weights[i] * (1.0 + @squared_reach(positions[i])))
}

// This is 0 at the center, and 1 on the surface.
fn Ellipsoid.squared_reach(self, position: [F64]) -> F64 {
  whitened = @shape.whiten(List.filled_by(@center.size, i => position[i] - @center[i]))
  math.dot(whitened, whitened) / (@radius * @radius)
}

pub fn Ellipsoid.has(self, position: [F64]) -> Bool { @squared_reach(position) <= 1.0 }

pub fn Ellipsoid.log_volume(self) -> F64 {
  // A ball's volume is pi^(d/2) r^d over (d/2)!. Here that's a multiple of a cube with a side of
  // sqrt(tau). As with the scale, another side would only change the rounding.
  half = F64(@center.size) / 2.0
  log_cubes = half * (@radius * @radius / 2.0).ln() - (half + 1.0).ln_gamma()
  log_cubes + @shape.log_cube_volume(side: tau.sqrt())
}

// Returns a position that's uniform over the ellipsoid, which may be outside the unit cube.
pub fn Ellipsoid.draw(self, edit rng: Rng) -> List<F64> {
  direction = List.filled_by(@center.size, _ => rng.normal())
  length = @radius * rng.float().pow(1.0 / F64(@center.size))
  scale = length / math.dot(direction, direction).sqrt()
  List.filled_by(@center.size, axis => @center[axis] + scale * @shape.stretch(direction, axis))
}
