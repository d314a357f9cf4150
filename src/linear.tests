fn equation(factors: [F64], total: F64) -> Equation { Equation { factors: copy factors, total } }

test "a system is solved even if its first factor is zero" {
  equations = [
    equation([0.0, 2.0, 1.0], 7.0),
    equation([1.0, 1.0, 1.0], 6.0),
    equation([4.0, 0.0, -1.0], 1.0),
  ]

  expect solve(equations) == [1.0, 2.0, 3.0]
}

test "a tiny factor doesn't cost any precision" {
  expect solve([equation([1e-20, 1.0], 1.0), equation([1.0, 1.0], 2.0)]) == [1.0, 1.0]
}

test "a system that has no single, finite answer is refused" {
  expect solve([equation([1.0, 2.0], 3.0), equation([2.0, 4.0], 6.0)]) is none
  expect solve([equation([1e-300], 1e300)]) is none
  expect solve([equation([F64.nan()], 1.0)]) is none
}
