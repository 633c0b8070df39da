import random
import ./model { Leader }

// Has the gauge follow gauge 0 two slots later at twice the size, or else repeat its last change.
const doubling = Model {
  own: Filter { weights: [64, 0, 0, 0, 0, 0, 0, 0], limit_bits: 20 },
  leaders: [Leader { gauge: 0, delay: 2, weight: 4 }],
  shift: 1,
}

fn random_track(edit rng: random.Rng, size: Size, stride: pace.Stride = 1) -> Track {
  pace = Pace { stride, first: rng.below(stride) }
  (gap_share, extra_share) = ([0.0, 0.05, 0.5][rng.below(3)], [0.0, 0.05, 1.0][rng.below(3)])
  unused_bits = rng.below(32)
  readings = List<i32?>.filled_by(size, at => {
    is_read = rng.chance(if at % stride == pace.first { 1.0 - gap_share } else { extra_share })
    if is_read { i32.wrap(rng.next()) >> unused_bits } else { none }
  })

  Track.at_pace(readings, pace)
}

test "a gauge that follows its leader exactly has no errors once the delay has passed" {
  leader = Track.of([0, 5, 3, 9, 9, 2, 0])
  follower = Track.of([100, 100, 100, 110, 106, 118, 118])
  expect errors(doubling, follower, [leader]) == Errors {
    bases: [:nothing, :own_past, :own_past, :leaders, :leaders, :leaders, :leaders],
    values: [0, 0, 0, 0, 0, 0, 0],
  }
}

test "where the leader's reading is missing, the gauge's own past is used" {
  leader = Track.of([0, 5, none, 9, 9, 2, 0])
  follower = Track.of([100, 100, 100, 110, 106, 118, 118])

  // The changes of -4 and 12 are predicted to repeat those of 10 and -4.
  expect errors(doubling, follower, [leader]) == Errors {
    bases: [:nothing, :own_past, :own_past, :leaders, :own_past, :own_past, :leaders],
    values: [0, 0, 0, 0, -14, 16, 0],
  }
}

test "at a slower pace, a missed reading falls back and the slots that weren't due don't" {
  leader =
    Track.at_pace([0, none, 5, 77, 3, none, none, none, 9, none, 2, none, 4], Pace { stride: 2 })

  follower = Track.at_pace(
    [100, none, 100, none, 110, none, 106, none, 112, none, 118, none, 104],
    Pace { stride: 2 },
  )

  // The changes of 6 and 6 are predicted to repeat those of -4 and 6.
  expect errors(doubling, follower, [leader]) == Errors {
    bases: [:nothing, :own_past, :leaders, :leaders, :own_past, :own_past, :leaders],
    values: [0, 0, 0, 0, 10, 0, 0],
  }
}

test "a leader with no readings is the same as no leader" (readings: List<i32?>) {
  track = Track.of(readings)
  silent = Track.of(List<i32?>.filled(readings.size, none))
  expect encode(doubling, track, [silent]) == encode(Model { own: doubling.own }, track, [])
}

test "a track comes back under any model, at any paces" (drawn: Model, size: u8, seed: u32) {
  slowest = each(1, 6)
  var rng = random.new(seed), model = drawn
  for edit leader in model.leaders {
    (leader.gauge, leader.delay) = (rng.below(3), leader.delay % 300)
  }

  tracks = List.filled_by(3, _ => random_track(edit rng, size, 1 + rng.below(slowest)))
  track = random_track(edit rng, size, 1 + rng.below(slowest))
  expect decode(encode(model, track, tracks), size, track.pace, model, tracks) == track
}

test "the wildest readings come back under the largest weights" {
  sign = each(-1, 1)
  filter = Filter { weights: [i32(511 * sign); 8], limit_bits: 30 }
  leaders = List.filled(8, Leader { gauge: 0, delay: 0, weight: 8191 * sign })
  model = Model { own: filter, leaders, led: filter }
  readings = List<i32?>.filled_by(40, i => if i % 2 == 0 { 0 } else { i32.min_value() })
  track = Track.at_pace(readings, Pace { stride: each(1, 3, 5) })
  leader = Track.at_pace(readings, Pace { stride: each(1, 3, 5) })
  expect decode(encode(model, track, [leader]), 40, track.pace, model, [leader]) == track
}

test "a section that's too short or too long is refused" {
  var rng = random.new(2)
  tracks = [random_track(edit rng, 90)]
  track = random_track(edit rng, 90, each(1, 2, 3, 4))
  bytes = encode(doubling, track, tracks)
  for size in 0..bytes.size {
    expect decode(bytes[..size], 90, track.pace, doubling, tracks) is none
  }

  expect decode(bytes + [0], 90, track.pace, doubling, tracks) is none
}
