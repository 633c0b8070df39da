// Says how large a value has to be to count as a spike.
//
// A fit and a match need different limits. A fit leaves a spike's slots out altogether, and
// `regression.improve` already trusts an outlier less, so its limit is loose. A match is a plain
// sum of products, in which a few large values would outweigh all the rest. It only cuts them down,
// and keeps their slots, so its limit is tight.

must not panic

import math

// Of the values that aren't 0, 75% are smaller than `usual`, and 98% than `rare`.
data Spread { usual: F32, rare: F32 }

// A storm can be far larger than the usual change, and a fit should learn from it. But in a short
// or faulty record, even the rare size may be a spike's.
pub fn fit_limit(changes: [F32]) -> F32 {
  spread = Spread.of(changes)
  min(2.0 * spread.rare, 128.0 * spread.usual)
}

fn match_limit(values: [F32]) -> F32 {
  spread = Spread.of(values)
  min(spread.rare, 2.0 * spread.usual)
}

// Readies values for a match, by cutting their spikes down, and scaling them so that their squares
// add up to 1.
pub simd fn tamed(take values: List<F32>) -> List<F32> {
  claim result.size == values.size

  limit = match_limit(values)
  var scaled = values
  for edit value in scaled { value = value.clamp(-limit, limit) }
  length = math.dot(scaled, scaled).sqrt()
  if length > 0.0 {
    for edit value in scaled { value /= length }
  }

  scaled
}

fn Spread.of(values: [F32]) -> Spread {
  // Zeros are counted first. A float's exponent is 127 more than its logarithm.
  var counts = [Size(0); 256]
  for value in values { counts[Int(value.bits() >> 23 & 255)] += 1 }

  nonzero = values.size - counts[0]
  Spread { usual: size_above(counts, nonzero / 4), rare: size_above(counts, nonzero / 50) }
}

// Returns the least power of two, from 2 up, that at most `spare` of the counted values reach.
fn size_above(counts: [Size; 256], spare: Int) -> F32 {
  var exponent = 255, left = spare
  while exponent > 127 and counts[exponent] <= left {
    left -= counts[exponent]
    exponent -= 1
  }

  F32(1).ldexp(exponent - 127 + 1)
}
