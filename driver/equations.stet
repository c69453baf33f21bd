// Weighted least squares in n unknowns, by normal equations and a Cholesky factor. It takes the
// same space however many equations are added.

pub type Equations<n> { normal: [[F64; n]; n], right: [F64; n] }

// The normal matrix is `lower` times its transpose. The diagonal is kept as its reciprocals.
pub type Factors<n> { lower: [[F64; n]; n], right: [F64; n] }

// A pivot that has lost all but this share of its size is just rounding error.
const min_pivot_share = 1e-12

pub fn Equations.new<n>() -> Equations<n> { Equations { normal: [[0.0; n]; n], right: [0.0; n] } }

// Asks that the unknowns, times `row`, add up to `value`.
pub inline fn Equations.add<n>(edit self, row: [F64; n], value: F64, weight: F64) {
  // Half of the matrix would do, but whole rows are vectorized.
  for i in 0..n {
    scaled = row[i] * weight
    for j in 0..n { @normal[i][j] += scaled * row[j] }
    @right[i] += scaled * value
  }
}

// Asks that one unknown be 0.
pub fn Equations.pull_to_zero<n>(edit self, unknown: Size, weight: F64) {
  require unknown < n

  @normal[unknown][unknown] += weight
}

// Returns none if the equations don't settle every unknown.
pub fn Equations.factor<n>(self) -> Factors<n>? {
  var lower = [[0.0; n]; n]
  for i in 0..n {
    for j in 0..=i {
      var rest = @normal[i][j]
      for k in 0..j { rest -= lower[i][k] * lower[j][k] }
      if j < i {
        lower[i][j] = rest * lower[j][j]
      } else if rest > @normal[i][i] * min_pivot_share {
        lower[i][i] = 1.0 / rest.sqrt()
      } else {
        return none
      }
    }
  }

  Factors { lower, right: @right }
}

pub fn Factors.solution<n>(self) -> [F64; n] {
  var x = @divide_by_lower(@right)
  for i in reverse 0..n {
    for k in i + 1..n { x[i] -= @lower[k][i] * x[k] }
    x[i] *= @lower[i][i]
  }

  x
}

// The variance of one unknown, if each equation's variance is 1 over its weight.
pub fn Factors.variance<n>(self, unknown: Size) -> F64 {
  require unknown < n

  var unit = [0.0; n], sum = 0.0
  unit[unknown] = 1.0
  for part in @divide_by_lower(unit) { sum += part * part }
  sum
}

fn Factors.divide_by_lower<n>(self, values: [F64; n]) -> [F64; n] {
  var x = values
  for i in 0..n {
    for k in 0..i { x[i] -= @lower[i][k] * x[k] }
    x[i] *= @lower[i][i]
  }

  x
}
