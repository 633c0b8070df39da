// Makes the tracks that the search's tests share.

import random
import ../format/pace { Pace, Stride }
import ../format/track { Track }

pub fn random_walk(edit rng: random.Rng, size: Size, step: F64) -> List<F64> {
  var level = 0.0, values = List<F64>()
  for _ in 0..size {
    level += step * rng.normal()
    values.push(level)
  }

  values
}

pub fn track_of(values: [F64]) -> Track {
  Track.of(values.map(value => some(i32(value.round().to_int_clamped()))))
}

// The values that aren't due become extra readings.
pub fn paced(values: [F64], stride: Stride, first: Size) -> Track {
  Track.at_pace(track_of(values).readings(), Pace { stride, first })
}
