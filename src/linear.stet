// Solves a small system of linear equations.

// The sum of each factor times its unknown is `total`.
pub data Equation { factors: List<F64>, total: F64 }

// Returns the unknowns, or none if the equations don't determine them or they'd overflow. This is
// Gaussian elimination with partial pivoting.
pub fn solve(take equations: List<Equation>) -> List<F64>? {
  require equations.all(equation => equation.factors.size == equations.size)

  size = equations.size
  for column in 0..size {
    offset = equations[column..].find_max_by(equation => equation.factors[column].abs())
      else panic("this column's own row is left")
    equations.swap(column, column + offset)
    pivot = copy equations[column]
    if pivot.factors[column] == 0.0 { return none }
    for edit equation in equations[column + 1..] {
      multiple = equation.factors[column] / pivot.factors[column]
      for i in column..size { equation.factors[i] -= multiple * pivot.factors[i] }
      equation.total -= multiple * pivot.total
    }
  }

  var unknowns = List.filled(size, 0.0)
  for row, equation in reverse equations {
    var rest = equation.total
    for i in row + 1..size { rest -= equation.factors[i] * unknowns[i] }
    unknowns[row] = rest / equation.factors[row]
  }

  if unknowns.all(unknown => unknown.is_finite()) { unknowns } else { none }
}
