// Makes what's matched to find a delay, and measures how much of two signals could match.

must not panic

import math
import ../format/pace { Pace }
import ./aligned { Aligned }
import ./cycles
import ./fit { Fit }
import ./masks { masked }
import ./spikes
import ./survey { Survey }

// Slots are added up this many at a time, so that they stay in the fastest cache.
const batch_size = 512

// Both lists have an item for each of the month's slots. The mask has the slots whose values are
// known, and any other value is 0.
pub type Signal {
  pub readonly values: List<F32>,
  mask: List<F32>,
  pub readonly known_count: Size,
  pub readonly pace: Pace,
} where mask.size == values.size

// The slots that both signals know, and the sum of each one's squares in those.
pub data Overlap { count: Size = 0, follower_power: F32 = 0.0, leader_power: F32 = 0.0 }

pub fn Signal.new(take values: List<F32>, take mask: List<F32>, pace: Pace = Pace {}) -> Signal {
  require mask.size == values.size
  claim result.values.size == values.size

  Signal { values, known_count: mask.count(slot => slot > 0.0), mask, pace }
}

// Returns a gauge's surprises, each shared among the slots since the due slot before it. That puts
// every gauge on the month's own slots, where a match can be at any delay.
pub fn Signal.of(gauge: Size, current: Fit, survey: Survey) -> Signal {
  proved require survey.is_valid(), survey.has_fit(gauge, current)
  claim result.values.size == survey.slot_count

  used = masked(current.used(), survey.samples[gauge].mask)
  values = surprises(gauge, current, used, survey)
  pace = survey.tracks[gauge].pace
  if pace.stride == 1 { return Signal.new(values, used) }

  var shared = List.filled(survey.slot_count, F32(0)), mask = List.filled(survey.slot_count, F32(0))
  share = 1.0 / F32(pace.stride).sqrt()  // The squares still add up to 1.
  for number in 1..values.size {
    due = pace.first + number * pace.stride
    shared[due - pace.stride + 1..due + 1].fill(share * values[number])
    mask[due - pace.stride + 1..due + 1].fill(used[number])
  }

  Signal.new(shared, mask, pace)
}

// Returns the errors that a new leader could explain, without spikes, and scaled so that their
// squares add up to 1. Matching these and not the readings gives a sharp peak at the true delay.
fn surprises(gauge: Size, current: Fit, used: [F32], survey: Survey) -> List<F32> {
  proved require survey.is_valid(), survey.has_fit(gauge, current)
  proved require used.size == current.errors.values.size
  claim result.size == used.size

  leftovers = Aligned.of(gauge, current.model.leaders, used, survey.tracks, survey.samples)
    .leftovers(fit.real_weights(current.model))
  stride = survey.tracks[gauge].pace.stride
  cycles.subdued(leftovers, used, if survey.day % stride == 0 { survey.day / stride } else { 0 })
    else spikes.tamed(List.filled_by(used.size, at => F32(current.errors.values[at]) * used[at]))
}

// Whether over a quarter of the month is missing.
pub fn Signal.is_short(self) -> Bool { 4 * @known_count < 3 * @values.size }

pub simd fn overlap(follower: Signal, leader: Signal, delay: Size) -> Overlap {
  require follower.values.size == leader.values.size

  var found = Overlap {}, own = [F32(0); batch_size], its = [F32(0); batch_size]
  for start in delay..follower.values.size by batch_size {
    invariant found.count <= start

    size = min(batch_size, follower.values.size - start)
    (values, known) = (follower.values[start..][..size], follower.mask[start..][..size])
    earlier = leader.values[start - delay..][..size]
    known_earlier = leader.mask[start - delay..][..size]
    var count = u32(0)
    for at in 0..size {
      invariant count <= at

      own[at] = values[at] * known_earlier[at]
      its[at] = earlier[at] * known[at]
      count +%= u32(Int(known[at] * known_earlier[at] > 0.0))
    }

    found.count += Int(count)
    found.follower_power += math.dot(own[..size], own[..size])
    found.leader_power += math.dot(its[..size], its[..size])
  }

  found
}

// Returns how much of a faster leader's power is left once it's averaged over each of the
// follower's paces that's known.
pub simd fn power_at_pace(follower: Signal, leader: Signal, delay: Size) -> F32 {
  require follower.values.size == leader.values.size

  stride = follower.pace.stride
  var power = F32(0)
  for due in follower.pace.first..follower.values.size by stride {
    if due < delay or follower.mask[due] == 0.0 { continue }
    end = due + 1 - delay
    power += math.sum(leader.values[max(end - stride, 0)..end]).powi(2)
  }

  power / F32(stride)
}
