// Holds what's matched to find a delay, and measures how much of two signals could match.

must not panic

import math
import ../format/pace { Pace }
import ./fit { Spread }

// Slots are added up this many at a time, so that they stay in the fastest cache.
const batch_size = 512

// Both lists have an item for each of the month's slots, and a value that isn't known is 0.
pub type Signal {
  pub readonly values: List<F32>,
  is_known: List<Bool>,
  pub readonly known_count: Size,
  pub readonly pace: Pace,
} where is_known.size == values.size

// The slots that both signals know, and the sum of each one's squares in those.
pub data Overlap { count: Size = 0, follower_power: F32 = 0.0, leader_power: F32 = 0.0 }

pub fn Signal.new(
  take values: List<F32>,
  take is_known: List<Bool>,
  pace: Pace = Pace {},
) -> Signal {
  require is_known.size == values.size
  claim result.values.size == values.size

  Signal { values, known_count: is_known.count(each_slot => each_slot), is_known, pace }
}

// Whether over a quarter of the month is missing.
pub fn Signal.is_short(self) -> Bool { 4 * @known_count < 3 * @values.size }

pub simd fn overlap(follower: Signal, leader: Signal, delay: Size) -> Overlap {
  require follower.values.size == leader.values.size

  var found = Overlap {}, own = [F32(0); batch_size], its = [F32(0); batch_size]
  for start in delay..follower.values.size by batch_size {
    size = min(batch_size, follower.values.size - start)
    (values, known) = (follower.values[start..][..size], follower.is_known[start..][..size])
    earlier = leader.values[start - delay..][..size]
    known_earlier = leader.is_known[start - delay..][..size]
    var count = u16(0)
    for at in 0..size {
      own[at] = values[at] * F32(u8(Int(known_earlier[at])))
      its[at] = earlier[at] * F32(u8(Int(known[at])))
      count +%= u16(Int(known[at])) & u16(Int(known_earlier[at]))
    }

    found.count += Int(count)
    found.follower_power += math.dot(own[..size], own[..size])
    found.leader_power += math.dot(its[..size], its[..size])
  }

  found
}

// Returns how much of a faster leader's power is left once it's averaged over each of the
// follower's paces that's known.
pub simd fn power_at_pace(follower: Signal, leader: Signal, delay: Size) -> F32 {
  require follower.values.size == leader.values.size

  stride = follower.pace.stride
  var power = F32(0)
  for due in follower.pace.first..follower.values.size by stride {
    if due < delay or not follower.is_known[due] { continue }
    end = due + 1 - delay
    power += math.sum(leader.values[max(end - stride, 0)..end]).powi(2)
  }

  power / F32(stride)
}

// Returns the values without spikes, and scaled so that their squares add up to 1.
pub simd fn tamed(take values: List<F32>) -> List<F32> {
  claim result.size == values.size

  spread = Spread.of(values)
  limit = min(spread.rare, 2.0 * spread.usual)
  var scaled = values
  for edit value in scaled { value = value.clamp(-limit, limit) }
  length = math.dot(scaled, scaled).sqrt()
  if length > 0.0 {
    for edit value in scaled { value /= length }
  }

  scaled
}
