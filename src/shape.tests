expect cholesky([[4.0], [12.0, 37.0], [-16.0, -43.0, 98.0]]) is some(factor)
  and factor.join([]) == [2.0, 6.0, 1.0, -8.0, 5.0, 3.0]

expect cholesky([[1.0], [1.0, 1.0]]) is none

test "a shape stretches space by its population's spread, and whitening undoes that" {
  // The standard deviations are 1 and 3, and a variance scale of 4 doubles them.
  corners: List<List<F64>> = [[-1.0, -3.0], [-1.0, 3.0], [1.0, -3.0], [1.0, 3.0]]
  shape = Shape.of(corners, [0.25; 4], variance_scale: 4.0) else panic("the corners span a plane")
  stretched = List.filled_by(2, axis => shape.stretch([1.0, 1.0], axis))
  expect stretched[0].is_near(2.0, 1e-9) and stretched[1].is_near(6.0, 1e-9)
  expect shape.whiten(stretched) == [1.0, 1.0]
  expect shape.log_cube_volume(side: 0.5).exp().is_near(3.0, 1e-9)
}
