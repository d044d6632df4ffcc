import ./snapshot { Snapshot }
import ../tests/draws { cloud }

fn Cover.hits(self, tries: Size) -> List<List<F64>> {
  var rng = random.new(2)
  List.filled_by(tries, _ => @draw(edit rng)).filter_map(hit => hit)
}

test "tries land as densely as it says, whichever shape they come from" {
  // The first is a slanted ridge, and the second leaves its last coordinates unconstrained.
  is_ridge = each(true, false)
  var rng = random.new(1)
  cover = Cover.around(
    if is_ridge {
      cloud(200, 2, edit rng).map(at => [at[0], 0.9 * at[0] + 0.1 * at[1]])
    } else {
      cloud(200, 4, edit rng).map(at => [0.1 * at[0], at[1], at[2], at[3]])
    }
  )

  expect (cover.overlap is :smaller_ellipsoid(_)) == is_ridge

  // Each margin is over four standard errors.
  hits = cover.hits(40_000)
  everywhere = cloud(40_000, cover.spans.size, edit rng)
  for cut in [0.05, 0.15, 0.5, 1.0] {
    expected = math.sum_of(everywhere.filter(at => at[0] < cut), at => cover.log_density(at).exp())
    expect F64(hits.count(at => at[0] < cut)).is_near(expected, 12.0 * expected.sqrt())
  }
}

test "it holds all of its positions, and never leaves the cube" (seed: u64) {
  var rng = random.new(seed)
  (corner, width) = (rng.float().round(), 0.1.powi(rng.below(20)))
  positions = cloud(1 + rng.below(12), rng.below(4), edit rng)
    .map(at => { at.map(x => (corner - width * x).abs()) })

  cover = Cover.around(positions)
  expect positions.all(position => cover.log_density(position).is_finite())
  expect cover.hits(20).all(at => at.all(x => 0.0 <= x <= 1.0))
}

test "most tries hit, even with thirty unconstrained parameters" {
  var rng = random.new(1)
  positions = cloud(300, 31, edit rng).map(at => [0.3 + 0.001 * at[0]] + at[1..])
  expect Cover.around(positions).hits(200).size > 100
}

const ridge: [u8] = embed "../tests/ridge.fit"
const unconstrained: [u8] = embed "../tests/unconstrained.fit"

fn cover_of(saved: [u8]) -> Cover {
  Cover.around(Snapshot.decode(saved).parents else panic("a later generation is under way"))
}

test "the saves that tests/saving.tests goes on from search one shape each" {
  expect cover_of(ridge).overlap is :smaller_ellipsoid(_)
  expect cover_of(unconstrained).overlap is :smaller_box(_)
}
