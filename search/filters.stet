// Fits a filter to a gauge's past, and finds what it leaves. These are floats that only guide the
// search, and format/section.stet makes the real predictions.

must only panic explicitly

import ../format/model { Filter, LimitBits, fraction_bits, order }
import ./regression { Problem }
import ./samples { Samples }

// A filter's weight takes about this many bits to store.
const weight_cost = 10.0

pub fn fitted_to(samples: Samples) -> Filter {
  past = padded(samples.changes)
  var problem = Problem { columns: past_columns(past), target: samples.changes, mask: samples.mask }

  // The first pass finds how many weights are worth storing.
  var weights = List.filled(order, 0.0)
  count = worthwhile_count(regression.improve(problem, edit weights))
  weights.truncate(count)
  problem.columns.truncate(count)
  _ = regression.improve(problem, edit weights)

  // Each rounding error is passed on to the next weight, since their sum matters most.
  var filter = Filter { limit_bits: limit_bits(samples.limit) }, owed = 0.0
  for age, weight in weights {
    owed += weight.ldexp(fraction_bits)
    rounded = owed.round().to_int_clamped(-model.max_filter_weight, model.max_filter_weight)
    filter.weights[age] = i32(rounded)
    owed -= F64(rounded)
  }

  filter
}

// Returns what the filter would fail to predict of the values.
pub fn unpredicted(filter: Filter, values: [F32]) -> List<F32> {
  claim result.size == values.size

  past = padded(values)
  weights = filter.weights.map(weight => F64(weight).ldexp(-fraction_bits))
  regression.residuals(past_columns(past), values, weights)
}

// Puts zeros before the values, for the slots that a filter looks back on at the start.
pub fn padded(values: [F32]) -> List<F32> { List.filled(order, F32(0)) + values }

// Returns the padded values as they were 1 slot before, 2 slots before, and so on.
pub fn past_columns(past: [F32]) -> List<[F32]> {
  require past.size >= order
  claim result.size == order, regression.have_size(result, past.size - order)

  List<[F32]>.filled_by(order, age => past[order - 1 - age..past.size - 1 - age])
}

fn worthwhile_count(savings: [F64]) -> Size {
  claim result <= savings.size

  var count: Size = 0, best = 0.0, total = 0.0
  for i, bits in savings {
    total += bits - weight_cost
    if total > best { (count, best) = (i + 1, total) }
  }

  count
}

fn limit_bits(limit: F32) -> LimitBits {
  limit.log2().round().to_int_clamped(0, model.max_limit_bits - fraction_bits) + fraction_bits
}
