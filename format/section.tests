import random
import ./model { Leader }

// Has the gauge follow gauge 0 two slots later at twice the size, or else repeat its last change.
const doubling = Model {
  own: Filter { weights: [64, 0, 0, 0, 0, 0, 0, 0], limit_bits: 20 },
  leaders: [Leader { gauge: 0, delay: 2, weight: 4 }],
  shift: 1,
}

fn random_track(edit rng: random.Rng, size: Size) -> Track {
  gap_share = [0.0, 0.05, 0.5][rng.below(3)]
  unused_bits = rng.below(32)
  Track.of(List<i32?>.filled_by(size, _ => {
    if rng.chance(gap_share) { none } else { i32.wrap(rng.next()) >> unused_bits }
  }))
}

test "a gauge that follows its leader exactly has no errors once the delay has passed" {
  leader = Track.of([0, 5, 3, 9, 9, 2, 0])
  follower = Track.of([100, 100, 100, 110, 106, 118, 118])
  expect errors(doubling, follower, [leader]) == Errors {
    bases: [:nothing, :own_past, :own_past, :leaders, :leaders, :leaders, :leaders],
    values: [0, 0, 0, 0, 0, 0, 0],
  }
}

test "where the leader's reading is missing, the gauge's own past is used" {
  leader = Track.of([0, 5, none, 9, 9, 2, 0])
  follower = Track.of([100, 100, 100, 110, 106, 118, 118])

  // The changes of -4 and 12 are predicted to repeat those of 10 and -4.
  expect errors(doubling, follower, [leader]) == Errors {
    bases: [:nothing, :own_past, :own_past, :leaders, :own_past, :own_past, :leaders],
    values: [0, 0, 0, 0, -14, 16, 0],
  }
}

test "at a slower pace, a missed reading falls back and the slots that weren't due don't" {
  leader =
    Track.at_pace([0, none, 5, 77, 3, none, none, none, 9, none, 2, none, 4], Pace { stride: 2 })

  follower = Track.at_pace(
    [100, none, 100, none, 110, none, 106, none, 112, none, 118, none, 104],
    Pace { stride: 2 },
  )

  // The changes of 6 and 6 are predicted to repeat those of -4 and 6.
  expect errors(doubling, follower, [leader]) == Errors {
    bases: [:nothing, :own_past, :leaders, :leaders, :own_past, :own_past, :leaders],
    values: [0, 0, 0, 0, 10, 0, 0],
  }
}

test "a leader with no readings is the same as no leader" (readings: List<i32?>) {
  track = Track.of(readings)
  silent = Track.of(List<i32?>.filled(readings.size, none))
  expect encode(doubling, track, [silent]) == encode(Model { own: doubling.own }, track, [])
}

test "a track comes back under any model" (drawn: Model, size: u8, seed: u32) {
  var rng = random.new(seed), model = drawn
  for edit leader in model.leaders {
    (leader.gauge, leader.delay) = (rng.below(3), leader.delay % 300)
  }

  tracks = List.filled_by(3, _ => random_track(edit rng, size))
  track = random_track(edit rng, size)
  expect decode(encode(model, track, tracks), size, model, tracks) == track
}

test "the wildest readings come back under the largest weights" {
  sign = each(-1, 1)
  filter = Filter { weights: [i32(511 * sign); 8], limit_bits: 30 }
  leaders = List.filled(8, Leader { gauge: 0, delay: 0, weight: 8191 * sign })
  model = Model { own: filter, leaders, led: filter }
  track = Track.of(List<i32?>.filled_by(40, i => if i % 2 == 0 { 0 } else { i32.min_value() }))
  expect decode(encode(model, track, [track]), 40, model, [track]) == track
}

test "a section that's too short or too long is refused" {
  var rng = random.new(2)
  tracks = [random_track(edit rng, 90)]
  bytes = encode(doubling, random_track(edit rng, 90), tracks)
  for size in 0..bytes.size { expect decode(bytes[..size], 90, doubling, tracks) is none }
  expect decode(bytes + [0], 90, doubling, tracks) is none
}
