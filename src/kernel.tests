// The population's variances are 3e-4 and its covariance is -1e-4, so the kernel's are 6e-4
// and -2e-4.
fn small_kernel() -> Kernel {
  Kernel.of([[0.5, 0.5], [0.54, 0.5], [0.5, 0.54]], [0.5, 0.25, 0.25])
    else panic("three corners span a plane")
}

test "steps have twice the population's weighted covariance" {
  kernel = small_kernel()
  var rng = random.new(1), xx = 0.0, xy = 0.0, yy = 0.0
  for _ in 0..20_000 {
    end = kernel.perturb([0.5, 0.5], edit rng) else panic("the edge is 20 deviations away")
    (x, y) = (end[0] - 0.5, end[1] - 0.5)
    xx += x * x / 20_000.0
    xy += x * y / 20_000.0
    yy += y * y / 20_000.0
  }

  expect xx.is_near(6e-4, 2e-5) and xy.is_near(-2e-4, 2e-5) and yy.is_near(6e-4, 2e-5)
}

test "a step's density is the bivariate normal's" {
  (x, y, variance, correlation) = (0.03, -0.01, 6e-4, -1.0 / 3.0)
  unshared = 1.0 - correlation * correlation
  exponent = -(x * x - 2.0 * correlation * x * y + y * y) / (2.0 * variance * unshared)
  expected = exponent.exp() / (tau * variance * unshared.sqrt())

  kernel = small_kernel()
  drop = falloff(kernel.whiten([0.2, 0.7]), kernel.whiten([0.2 + x, 0.7 + y]))
  expect (kernel.log_peak() - drop).exp().is_near(expected, 1e-6)
}

test "whitening a step gives back its noise, in any number of dimensions" {
  dimensions = each(1..=6)
  var rng = random.new(1)
  positions = List.filled_by(10, _ => List.filled_by(dimensions, _ => rng.float() / 100.0))
  kernel = Kernel.of(positions, List.filled(10, 0.1)) else panic("ten points span six dimensions")

  var replay = copy rng
  start = List.filled(dimensions, 0.5)
  end = kernel.perturb(start, edit rng) else panic("the edge is 70 deviations away")
  for i in 0..dimensions {
    expect (kernel.whiten(end)[i] - kernel.whiten(start)[i]).is_near(replay.normal(), 1e-9)
  }
}

test "a population on a line is perturbed along that line" {
  kernel = Kernel.of([[0.49, 0.51], [0.5, 0.5], [0.51, 0.49]], [0.25, 0.5, 0.25])
    else panic("padding gives the line some width")

  var rng = random.new(each(0..10))
  end = kernel.perturb([0.5, 0.5], edit rng) else panic("the edge is 50 deviations away")
  expect end[0] != 0.5 and (end[0] + end[1]).is_near(1.0, 1e-6)
}

test "two positions can't show the spread in two dimensions" {
  expect Kernel.of([[0.1, 0.2], [0.7, 0.4]], [0.5, 0.5]) is none
}
