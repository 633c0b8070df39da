// Holds what's matched to find a delay, and measures how much of two signals could match.

must not panic

import math
import ../format/pace { Pace }

// Slots are added up this many at a time, so that they stay in the fastest cache.
const batch_size = 512

// Both lists have an item for each of the month's slots. The mask has the slots whose values are
// known, and any other value is 0.
pub type Signal {
  pub readonly values: List<F32>,
  mask: List<F32>,
  pub readonly known_count: Size,
  pub readonly pace: Pace,
} where mask.size == values.size

// The slots that both signals know, and the sum of each one's squares in those.
pub data Overlap { count: Size = 0, follower_power: F32 = 0.0, leader_power: F32 = 0.0 }

pub fn Signal.new(take values: List<F32>, take mask: List<F32>, pace: Pace = Pace {}) -> Signal {
  require mask.size == values.size
  claim result.values.size == values.size

  Signal { values, known_count: mask.count(slot => slot > 0.0), mask, pace }
}

// Whether over a quarter of the month is missing.
pub fn Signal.is_short(self) -> Bool { 4 * @known_count < 3 * @values.size }

pub simd fn overlap(follower: Signal, leader: Signal, delay: Size) -> Overlap {
  require follower.values.size == leader.values.size

  var found = Overlap {}, own = [F32(0); batch_size], its = [F32(0); batch_size]
  for start in delay..follower.values.size by batch_size {
    size = min(batch_size, follower.values.size - start)
    (values, known) = (follower.values[start..][..size], follower.mask[start..][..size])
    earlier = leader.values[start - delay..][..size]
    known_earlier = leader.mask[start - delay..][..size]
    for at in 0..size {
      own[at] = values[at] * known_earlier[at]
      its[at] = earlier[at] * known[at]
    }

    found.count += math.dot(known, known_earlier).to_int_clamped(0, size)
    found.follower_power += math.dot(own[..size], own[..size])
    found.leader_power += math.dot(its[..size], its[..size])
  }

  found
}

// Returns how much of a faster leader's power is left once it's averaged over each of the
// follower's paces that's known.
pub simd fn power_at_pace(follower: Signal, leader: Signal, delay: Size) -> F32 {
  require follower.values.size == leader.values.size

  stride = follower.pace.stride
  var power = F32(0)
  for due in follower.pace.first..follower.values.size by stride {
    if due < delay or follower.mask[due] == 0.0 { continue }
    end = due + 1 - delay
    power += math.sum(leader.values[max(end - stride, 0)..end]).powi(2)
  }

  power / F32(stride)
}
