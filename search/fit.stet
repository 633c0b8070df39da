// Fits one gauge's model, and measures it by coding the gauge.

import ../format/model { Filter, LimitBits, Model, fraction_bits, order }
import ../format/section
import ../format/track { Track }
import ./regression { Problem }

// A filter's weight takes about this many bits to store.
const weight_cost = 10.0

// The size counts the bytes of the model and of its errors, of which there's one for each slot.
pub data Fit { model: Model, size: Size, errors: List<i32> }

// Fits a gauge to its own past.
pub fn alone(track: Track) -> Fit {
  mask = track.slots.map(slot => F32(Int(slot is :step)))
  changes = track.changes.map(change => F32(change))
  measure(Model { own: fit_filter(changes, mask) }, track, [])
}

fn measure(take model: Model, track: Track, tracks: [Track]) -> Fit {
  var bytes = List<u8>()
  model.put(edit bytes)
  errors = section.errors(model, track, tracks)
  errors.put(edit bytes)
  Fit { model, size: bytes.size, errors: errors.values }
}

// The leftovers have to be 0 wherever the mask is.
fn fit_filter(leftovers: [F32], take mask: List<F32>) -> Filter {
  // No weights could predict a spike or the slots that look back on it, so those are left out.
  limit = spike_limit(leftovers)
  for at, leftover in leftovers {
    if leftover.abs() > limit { mask[at..min(at + 1 + order, mask.size)].fill(0.0) }
  }

  var past = List.filled(order, F32(0))
  past.extend(leftovers)
  columns = List<[F32]>.filled_by(order, age => past[order - 1 - age..][..leftovers.size])

  // The first pass finds how many weights are worth storing.
  var weights = List.filled(order, 0.0)
  savings = regression.improve(Problem { columns, target: leftovers, mask }, edit weights)
  count = worthwhile_count(savings)
  weights.truncate(count)
  _ = regression.improve(
    Problem { columns: columns[..count], target: leftovers, mask },
    edit weights,
  )

  // Each rounding error is passed on to the next weight, since their sum matters most.
  var filter = Filter { limit_bits: limit_bits(limit) }, owed = 0.0
  for age, weight in weights {
    owed += weight * F64(1 << fraction_bits)
    rounded = owed.round().to_int_clamped(-model.max_filter_weight, model.max_filter_weight)
    filter.weights[age] = i32(rounded)
    owed -= F64(rounded)
  }

  filter
}

fn worthwhile_count(savings: [F64]) -> Size {
  var count: Size = 0, best = 0.0, total = 0.0
  for i, bits in savings {
    total += bits - weight_cost
    if total > best { (count, best) = (i + 1, total) }
  }

  count
}

// Returns a power of two that's at least twice the size of 98% of the values that aren't 0.
pub fn spike_limit(values: [F32]) -> F32 {
  // A float's exponent is 127 more than its logarithm.
  var counts = [0; 256]
  for value in values { counts[Int(value.bits() >> 23 & 255)] += 1 }

  var spare = (values.size - counts[0]) / 50, exponent = 255
  while exponent > 127 and counts[exponent] <= spare {
    spare -= counts[exponent]
    exponent -= 1
  }

  F32(1).ldexp(exponent - 127 + 2)
}

fn limit_bits(limit: F32) -> LimitBits {
  limit.log2().round().to_int_clamped(0, model.max_limit_bits - fraction_bits) + fraction_bits
}
