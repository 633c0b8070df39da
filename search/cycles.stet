// Makes the signal of a gauge whose changes repeat themselves, as they do in a regular cycle, or
// along the line between a slow leader's readings.
//
// The errors of its stored filter won't do. That leaves much of a strong cycle, which matches at
// almost any delay, since its weights are coarse and it can't look back a day. And it takes away
// nearly all of a slow leader's line. So the signal is a fixed mix: a finer filter's errors, which
// give the exact delay, and the changes themselves.

must only panic explicitly

import math
import ../format/model { order }
import ./filters
import ./masks { masked }
import ./regression { Problem }
import ./spikes

// A cycle with a larger share of a signal's power than this could outweigh the true match.
const max_share: F32 = 1.0 / 3.0

// A very strong cycle is too much for the floats of one fit, so what that leaves is filtered again.
const passes = 2

// A filter is fitted to at least three slots for each of its weights.
const min_settled = F32(3 * order)

// Chance seldom gives a correlation of this many times its standard error.
const min_significance: F32 = 4.0

// Returns a signal's values in which what repeats has a small share, or none if little of them
// does. `used` is a mask. `day` is the count of values in a day, or else 0.
pub fn subdued(values: [F32], used: [F32], day: Size) -> List<F32>? {
  require used.size == values.size
  claim if result is some(mixed) { mixed.size == values.size }

  whole = spikes.tamed(values)
  count = math.sum(used)

  // A smooth cycle of any period nearly repeats after one of these lags.
  is_smooth = List.filled_by(order, age => age + 1).any(lag => repeats(whole, count, lag))
  if not is_smooth and not repeats(whole, count, day) { return none }

  // A short record, or one with many gaps, leaves a filter too few slots to work on.
  settled = math.sum(masks.once_settled(used, passes * order))
  if settled < max(count / 4.0, min_settled) { return none }

  // What repeats may be all that two gauges share, so some of it is kept.
  rest = spikes.tamed(without_cycles(values, used, day))
  (kept, other) = (max_share.sqrt(), (1.0 - max_share).sqrt())
  spikes.tamed(List.filled_by(rest.size, at => kept * whole[at] + other * rest[at]))
}

// Takes out smooth cycles of any period, and daily ones of any shape.
fn without_cycles(values: [F32], used: [F32], day: Size) -> List<F32> {
  require used.size == values.size
  claim result.size == values.size

  var rest = copy values, mask = copy used
  for _ in 0..passes {
    mask = masks.once_settled(mask, order)
    rest = finely_filtered(rest, mask)
  }

  if repeats(spikes.tamed(rest), math.sum(mask), day) {
    for phase in 0..day { subtract_median(edit rest, mask, phase, day) }
  }

  rest
}

// Returns what a filter would fail to predict if its weights weren't rounded, or 0 where the mask
// is.
fn finely_filtered(values: [F32], mask: [F32]) -> List<F32> {
  require mask.size == values.size
  claim result.size == values.size

  past = filters.padded(values)
  problem = Problem { columns: filters.past_columns(past), target: values, mask }
  var weights = List.filled(order, 0.0)
  for _ in 0..2 { _ = regression.improve(problem, edit weights) }
  masked(regression.residuals(problem.columns, values, weights), mask)
}

// Whether over `max_share` of the values' power repeats after the lag. Their squares add up to 1,
// and `count` of them are used.
fn repeats(values: [F32], count: F32, lag: Size) -> Bool {
  0 < lag < values.size
    and math.dot(values[lag..], values[..values.size - lag])
      > max(max_share, min_significance / count.sqrt())
}

// Takes away what's usual at one time of day.
fn subtract_median(edit values: [F32], mask: [F32], phase: Size, day: Size) {
  require mask.size == values.size, day > 0

  var seen = List<F32>()
  for at in phase..values.size by day {
    if mask[at] > 0.0 { seen.push(values[at]) }
  }

  if seen.is_empty() { return }
  median = seen.sorted_by(value => value)[seen.size / 2]
  for at in phase..values.size by day { values[at] -= median * mask[at] }
}
