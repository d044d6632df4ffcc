import math

fn Sampler.draw_many(self, count: Size) -> List<List<F64>> {
  var rng = random.new(1)
  List.filled_by(count, _ => @draw(edit rng))
}

test "draws from the prior fill the cube evenly, right up to its faces" {
  positions = Sampler.of_prior(3).draw_many(20_000)

  // Each margin is four standard errors.
  for i in 0..3 {
    var slices = [0; 50]
    for at in positions {
      slices[(at[i] * 50.0).to_int() else panic("it's a number")] += 1
    }

    expect slices.all(count => (count - 400).abs() < 80)
  }

  expect (positions.count(at => at.all(x => x < 0.5)) - 2_500).abs() < 190
}

test "as many draws come from the prior as the weights allow for" {
  positions = Sampler.around([[0.5], [0.500001]], [0.5, 0.5]).draw_many(100_000)
  expect (positions.count(at => not at[0].is_near(0.5, 1e-4)) - 100).abs() < 40
}

test "weighted draws are uniform again, though the parents crowd into a corner" {
  parents: List<List<F64>> = [[0.0, 0.0], [0.7, 0.2], [0.1, 0.7]]
  weights = [0.7, 0.2, 0.1]
  (sampler, crowded) =
    each((Sampler.around(parents, weights), 5_200), (Sampler.of_old_save(parents, weights), 7_000))

  positions = sampler.draw_many(20_000)
  expect positions.count(at => at[0] < 0.5 and at[1] < 0.5) > crowded

  var quarters = [0.0; 4]
  for i, weight in sampler.weigh(positions) {
    quarters[2 * Int(positions[i][0] < 0.5) + Int(positions[i][1] < 0.5)] += weight
  }

  for quarter in quarters { expect quarter.is_near(0.25, 0.012) }
}

test "weighted draws are uniform again across the edge of the cover" {
  parents: List<List<F64>> = List.filled_by(20, i => [0.405 + 0.01 * F64(i)])
  sampler = Sampler.around(parents, List.filled(20, 0.05))
  positions = sampler.draw_many(100_000).filter(at => 0.3 <= at[0] < 0.7)
  expect positions.count(at => at[0] < 0.35) < positions.size / 30

  var eighths = [0.0; 8]
  for i, weight in sampler.weigh(positions) {
    eighths[((positions[i][0] - 0.3) * 20.0).to_int() else panic("it's a number")] += weight
  }

  for eighth in eighths { expect eighth.is_near(0.125, 0.012) }
}

test "positions far from every parent share the weight evenly" {
  sampler = Sampler.around([[0.5], [0.500001]], [0.5, 0.5])
  shares = sampler.weigh([[0.1], [0.5], [0.7]])
  expect shares[0].is_near(0.5, 1e-6) and shares[2] == shares[0] and shares[1] > 0.0
}

test "drawing ends even when almost every step leaves the cube" {
  parents = Sampler.of_prior(80).draw_many(100)
  sampler = Sampler.around(parents, List.filled(100, 0.01))
  expect sampler.search is not none

  positions = sampler.draw_many(20)
  expect positions.all(at => at.size == 80 and at.all(x => 0.0 <= x <= 1.0))
  expect math.sum(sampler.weigh(positions)).is_near(1.0, 1e-12)
}

test "a lone parent doesn't trap the search" {
  expect Sampler.around([[0.5]], [1.0]).draw_many(5) == Sampler.of_prior(1).draw_many(5)
}
