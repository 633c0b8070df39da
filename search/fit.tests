import random

const size = 1000

fn track_of(values: [F64]) -> Track {
  Track.of(values.map(value => some(i32(value.round().to_int_clamped()))))
}

fn random_walk(seed: Int, step: F64) -> List<F64> {
  var rng = random.new(seed), level = 0.0, values = List<F64>()
  for _ in 0..size {
    level += step * rng.normal()
    values.push(level)
  }

  values
}

fn tide() -> List<F64> { List.filled_by(size, at => 2000.0 * (F64(at) / 20.0).sin()) }

test "a smooth gauge is predicted from its own past" {
  track = track_of(tide())
  expect alone(track).size * 3 < measure(Model {}, track, []).size
}

test "a random walk gets no weights" {
  expect alone(track_of(random_walk(1, 30.0))).model.own.weights == [0; order]
}

test "spikes cost only a few bytes each" {
  var values = tide()
  calm_size = alone(track_of(values)).size
  for at in 100..size by 200 { values[at] = 2e9 }
  expect alone(track_of(values)).size < calm_size + 5 * 50
}
