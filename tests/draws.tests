// Helpers that draw a test's inputs.

import random { Rng }

pub fn one_of<T: Copy>(choices: [T], edit rng: Rng) -> T { choices[rng.below(choices.size)] }

// Returns positions that are uniform in a cube of this width, whose lowest corner is `corner` on
// every axis.
pub fn cloud(
  count: Size,
  dimensions: Size,
  edit rng: Rng,
  corner: F64 = 0.0,
  width: F64 = 1.0,
) -> List<List<F64>> {
  List.filled_by(count, _ => List.filled_by(dimensions, _ => corner + width * rng.float()))
}
