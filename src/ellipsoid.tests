import ../tests/draws { cloud }

fn around(positions: [List<F64>]) -> Ellipsoid {
  Ellipsoid.around(positions) else panic("the positions are spread in every direction")
}

test "it holds all of its population" (seed: u64) {
  var rng = random.new(seed)
  dimensions = 1 + rng.below(5)
  positions = cloud(10, dimensions, edit rng, corner: 0.5, width: 0.001)
    + cloud(rng.below(10), dimensions, edit rng)

  ellipsoid = around(positions)
  expect positions.all(position => ellipsoid.has(position))
}

test "it holds nearly all of a part that only ten members show, in any number of dimensions" {
  dimensions = each(1, 2, 4, 8)
  var rng = random.new(1), held = 0
  for _ in 0..50 {
    ellipsoid = around(
      cloud(100, dimensions, edit rng, corner: 0.5, width: 0.001) + cloud(10, dimensions, edit rng)
    )

    held += cloud(20, dimensions, edit rng).count(position => ellipsoid.has(position))
  }

  expect held > 950
}

test "a small, distant mode stretches it in that direction alone" {
  var rng = random.new(1)
  main = cloud(980, 6, edit rng, corner: 0.1, width: 0.001)
  both = main + cloud(20, 6, edit rng, corner: 0.9, width: 0.001)

  // The modes are 2,000 widths apart.
  expect (around(both).log_volume() - around(main).log_volume()).exp() < 10_000.0
}

test "its volume is the share of the cube that it holds, and its draws fill it evenly" {
  dimensions = each(1..=3)
  var rng = random.new(1)
  slanted = cloud(100, dimensions, edit rng, corner: 0.35, width: 0.3)
    .map(at => at.map(x => (x + at[0]) / 2.0))
  ellipsoid = around(slanted)
  inside = cloud(100_000, dimensions, edit rng).filter(at => ellipsoid.has(at))
  draws = List.filled_by(inside.size, _ => ellipsoid.draw(edit rng))
  expect draws.all(at => ellipsoid.has(at))

  // Each margin is at least four standard errors.
  margin = 4.0 * F64(inside.size).sqrt()
  expect F64(inside.size).is_near(100_000.0 * ellipsoid.log_volume().exp(), margin)
  for i in 0..dimensions {
    for cut in [0.4, 0.5, 0.55] {
      expect F64(draws.count(at => at[i] < cut) - inside.count(at => at[i] < cut)).abs() < margin
    }
  }
}

expect Ellipsoid.around([[0.1, 0.2], [0.7, 0.4]]) is none
