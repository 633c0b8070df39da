// Fits weights by least squares, in a way that spikes don't spoil. Its floats only choose a model,
// so a poor fit can cost bytes but never a reading.

must only panic explicitly

import math

const max_columns = 8

// Rows are added up this many at a time, so that they stay in the fastest cache.
const batch_size = 512

// A row counts for half once its error is this many times the typical one.
const outlier_ratio: F32 = 6.0

// No error is taken to be smaller than rounding would make it.
const smallest_error: F32 = 0.25

// A column that the earlier ones explain this well is left alone, since its weight would be noise.
const min_independent_share = 1e-6

type ColumnCount = Int where 0 <= it <= max_columns
type Vector = [F64; max_columns]

// Each column, the target and the mask have an item for each row. The mask is 1 or 0.
pub data Problem { columns: List<[F32]>, target: [F32], mask: [F32] }
  where columns.size <= max_columns

pub spec fn Problem.is_rectangular(self) -> Bool {
  @mask.size == @target.size and have_size(@columns, @target.size)
}

pub spec fn have_size(columns: [[F32]], rows: Int) -> Bool {
  every column in columns { column.size == rows }
}

// The equations for the best correction to some weights, with their triangle already eliminated.
type Equations { products: [Vector; max_columns], right: Vector, error: F64 }

// Moves the weights toward the best fit. It takes two or three calls to get there, because each one
// decides which rows are outliers by the weights that it's given.
//
// Returns how many bits each column saves over those before it, if the weights were all 0.
pub fn improve(problem: Problem, edit weights: [F64]) -> List<F64> {
  require weights.size == problem.columns.size
  proved require problem.is_rectangular()
  claim result.size == weights.size

  count = weights.size
  var equations = equations_for(problem, weights)
  equations.eliminate(count)

  var correction: Vector = [0.0; max_columns]
  for i in reverse 0..count {
    row = equations.products[i]
    if row[i] == 0.0 { continue }
    var rest = equations.right[i]
    for j in i + 1..count { rest -= row[j] * correction[j] }
    correction[i] = rest / row[i]
    weights[i] += correction[i]
  }

  equations.savings(count, F64(math.sum(problem.mask)))
}

// Returns the target less the weighted sum of the columns.
pub simd fn residuals(columns: [[F32]], target: [F32], weights: [F64]) -> List<F32> {
  require weights.size == columns.size
  proved require have_size(columns, target.size)
  claim result.size == target.size

  var left = copy target
  for i, column in columns {
    weight = F32(weights[i])
    if weight == 0.0 { continue }
    values = column[..left.size]
    for row in 0..left.size { left[row] -= weight * values[row] }
  }

  left
}

simd fn equations_for(problem: Problem, weights: [F64]) -> Equations {
  require weights.size == problem.columns.size
  proved require problem.is_rectangular()

  errors = residuals(problem.columns, problem.target, weights)
  scale = 1.0 / (outlier_ratio * typical_size(errors, problem.mask))
  var equations = Equations {
    products: [[0.0; max_columns]; max_columns],
    right: [0.0; max_columns],
    error: 0.0,
  }

  var trust = [F32(0); batch_size], trusted = [F32(0); batch_size]
  for start in 0..errors.size by batch_size {
    end = min(start + batch_size, errors.size)
    batch = errors[start..end]
    mask = problem.mask[start..end]
    edit scaled = trusted[..batch.size]
    for row in 0..batch.size {
      trust[row] = mask[row] / (1.0 + (batch[row] * scale) * (batch[row] * scale))
      scaled[row] = trust[row] * batch[row]
    }

    equations.error += F64(math.dot(scaled, batch))
    for i, column in problem.columns {
      values = column[start..end]
      for row in 0..batch.size { scaled[row] = trust[row] * values[row] }
      equations.right[i] += F64(math.dot(scaled, batch))
      for j in i..problem.columns.size {
        equations.products[i][j] += F64(math.dot(scaled, problem.columns[j][start..end]))
      }
    }
  }

  equations
}

// Returns roughly the geometric mean of the sizes that the mask lets through. A float's bits are
// close to its logarithm, so it averages those.
simd fn typical_size(values: [F32], mask: [F32]) -> F32 {
  require mask.size == values.size

  var total: u64 = 0, count: u64 = 0
  for row in 0..values.size {
    invariant count <= row, total <= count * u32.max_value()

    is_used = mask[row] > 0.0
    total +%= u64(if is_used { (values[row].abs() + smallest_error).bits() } else { 0 })
    count +%= u64(Int(is_used))
  }

  if count == 0 { smallest_error } else { F32.from_bits(u32(total / count)) }
}

// Gaussian elimination, on the upper triangle. A column that adds nothing gets a pivot of 0.
fn Equations.eliminate(edit self, count: ColumnCount) {
  original = @products
  for i in 0..count {
    if not @products[i][i] > min_independent_share * original[i][i] {
      @products[i][i] = 0.0
      continue
    }

    for below in i + 1..count {
      share = @products[i][below] / @products[i][i]
      for j in below..count { @products[below][j] -= share * @products[i][j] }
      @right[below] -= share * @right[i]
    }
  }
}

fn Equations.savings(self, count: ColumnCount, rows: F64) -> List<F64> {
  claim result.size == count

  rounding = F64(smallest_error).powi(2) * max(rows, 1.0)
  var error = @error, bits = List<F64>()
  for i in 0..count {
    explained = if @products[i][i] == 0.0 { 0.0 } else { @right[i] * @right[i] / @products[i][i] }
    left = max(error - explained, 0.0)
    bits.push(rows / 2.0 * ((error + rounding) / (left + rounding)).log2())
    error = left
  }

  bits
}
