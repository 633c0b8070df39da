import random
import ../format/pace { Stride }
import ./helpers { paced, random_walk, track_of }

const size = 1000

fn seeded_walk(seed: Int, step: F64) -> List<F64> {
  var rng = random.new(seed)
  random_walk(edit rng, size, step)
}

fn tide() -> List<F64> { List.filled_by(size, at => 2000.0 * (F64(at) / 20.0).sin()) }

fn fit_alone(values: [F64]) -> Fit { alone(track_of(values), Samples.of(track_of(values))) }

// Fits the first gauge to the others, at the given delays.
fn fit_first(gauges: [List<F64>], delays: [Size]) -> Fit {
  tracks = gauges.map(values => track_of(values))
  leaders = List.filled_by(delays.size, i => Leader { gauge: i + 1, delay: delays[i], weight: 0 })
  with_leaders(0, Model { leaders }, tracks, tracks.map(track => Samples.of(track)))
}

fn weight_of(fit: Fit, leader: Int) -> F64 { real_weights(fit.model)[leader] }

test "a smooth gauge is predicted from its own past" {
  expect fit_alone(tide()).size * 3 < measure(Model {}, track_of(tide()), []).size
}

test "a random walk gets no weights" {
  expect fit_alone(seeded_walk(1, 30.0)).model.own.weights == [0; model.order]
}

test "spikes cost only a few bytes each" {
  var values = tide()
  calm_size = fit_alone(values).size
  for at in 100..size by 200 { values[at] = 2e9 }
  expect fit_alone(values).size < calm_size + 5 * 50
}

test "two leaders get their true weights, despite a spike in each gauge" {
  var pond = seeded_walk(1, 200.0), air = seeded_walk(2, 50.0)
  var toe = List.filled_by(size, at => 0.625 * pond[max(at - 12, 0)] - 3.0 * air[at])
  (pond[300], air[500], toe[700]) = (2e9, -2e9, 1e6)

  fit = fit_first([toe, pond, air], [12, 0])
  expect (weight_of(fit, 0) - 0.625).abs() < 0.002 and (weight_of(fit, 1) + 3.0).abs() < 0.01
  expect fit.size * 2 < fit_alone(toe).size
}

test "a weight is the share of the leader's movement, whichever of them is slower" {
  (toe_stride, pond_stride) = each<(Stride, Stride)>((1, 4), (4, 1), (4, 4), (6, 4))

  // The pond moves in straight lines between every fourth slot.
  corners = seeded_walk(1, 400.0)
  pond = List.filled_by(size, at => {
    corners[at / 4] + F64(at % 4) / 4.0 * (corners[at / 4 + 1] - corners[at / 4])
  })

  toe = List.filled_by(size, at => -1.5 * pond[max(at - 7, 0)])
  tracks = [paced(toe, toe_stride, toe_stride / 2), paced(pond, pond_stride, 0)]
  start = Model { leaders: [Leader { gauge: 1, delay: 7, weight: 0 }] }
  fit = with_leaders(0, start, tracks, tracks.map(track => Samples.of(track)))
  expect (weight_of(fit, 0) + 1.5).abs() < 0.002
}

test "a leader may be in much larger or much smaller units" {
  ratio = each(0.0001, 1000.0)
  pond = seeded_walk(1, 300.0 / ratio.sqrt()).map(level => level.round())
  fit = fit_first([pond.map(level => level * ratio), pond], [0])
  expect (weight_of(fit, 0) / ratio - 1.0).abs() < 0.02
}

test "weights that have overflowed still give a shift" {
  expect shift_for([F64.infinity(), 1.0]) == 0 and shift_for([0.0]) == model.max_shift
  expect 0 <= shift_for([1.0, 0.0 / 0.0]) <= model.max_shift
}
