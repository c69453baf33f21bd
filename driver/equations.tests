import random

test "a line through three points has the textbook slope and variances" {
  var equations = Equations<2>()
  for (x, y) in [(0.0, 1.0), (1.0, 2.0), (2.0, 4.0)] { equations.add([1.0, x], y, 1.0) }
  factors = equations.factor() else panic("unsettled")
  expect factors.solution()[0].is_near(5.0 / 6.0, 1e-12)
  expect factors.solution()[1].is_near(1.5, 1e-12)
  expect factors.variance(0).is_near(5.0 / 6.0, 1e-12)
  expect factors.variance(1).is_near(0.5, 1e-12)
}

test "equations that agree are solved exactly, whatever their weights" (seed: u16) {
  var rng = random.new(seed), wanted = [0.0; 10], equations = Equations<10>()
  for edit x in wanted { x = rng.normal() }
  for _ in 0..30 {
    var row = [0.0; 10], value = 0.0
    for i in 0..10 {
      row[i] = rng.normal()
      value += row[i] * wanted[i]
    }

    equations.add(row, value, 0.1 + rng.float())
  }

  found = (equations.factor() else panic("unsettled")).solution()
  for i in 0..10 { expect found[i].is_near(wanted[i], 1e-9) }
}

test "an unknown that's left open has no solution, until it's pulled to zero" {
  var equations = Equations<2>()
  for _ in 0..3 { equations.add([0.1, 0.3], 1.0, 1.0) }
  expect equations.factor() is none

  equations.pull_to_zero(1, 1.0)
  expect equations.factor() is some(factors) and factors.solution()[0].is_near(10.0, 1e-9)
}
