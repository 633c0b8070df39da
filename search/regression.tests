import random

const rows = 700

fn noise(seed: Int) -> List<F32> {
  var rng = random.new(seed)
  List.filled_by(rows, _ => F32(20.0 * rng.normal()))
}

fn fitted(columns: List<[F32]>, target: [F32], mask: [F32]) -> List<F64> {
  var weights = List.filled(columns.size, 0.0)
  for _ in 0..3 { _ = improve(Problem { columns, target, mask }, edit weights) }
  weights
}

test "it finds the weights, despite spikes and rows that are masked" {
  (a, b) = (noise(1), noise(2))
  mask = List.filled_by(rows, row => F32(Int(row % 3 != 0)))
  target = List<F32>.filled_by(rows, row => {
    if row % 50 == 1 {
      2e9
    } else if mask[row] == 0.0 {
      a[row]
    } else {
      3.0 * a[row] - 0.5 * b[row]
    }
  })

  weights = fitted([a, b], target, mask)
  expect (weights[0] - 3.0).abs() < 0.001 and (weights[1] + 0.5).abs() < 0.001
}

test "a column that's empty or repeated gets no weight" {
  a = noise(1)
  weights = fitted([List.filled(rows, F32(0)), a, a], a, List.filled(rows, F32(1)))
  expect weights[0] == 0.0 and (weights[1] - 1.0).abs() < 0.001 and weights[2] == 0.0
}

test "only a column that explains something saves bits" {
  (a, b, c) = (noise(1), noise(2), noise(3))
  target = List.filled_by(rows, row => b[row] + c[row])
  var weights = [0.0, 0.0]
  bits = improve(Problem { columns: [a, b], target, mask: List.filled(rows, F32(1)) }, edit weights)

  // Halving the variance saves half a bit in each row.
  expect bits[0] < 5.0 and 250.0 < bits[1] < 450.0
}
