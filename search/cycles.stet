// Subdues the regular cycles in a gauge's changes, since a cycle matches as well a period late as
// it does at the true delay.
//
// A stored filter leaves much of a strong cycle behind. Its weights are too coarse to cancel a
// smooth one, and it can't look back far enough for any other.

must only panic explicitly

import math
import ../format/model { order }
import ./fit
import ./signal

// A cycle with a larger share of a signal's power than this could outweigh the true match.
const max_share: F32 = 1.0 / 3.0

// A stored filter copes with a smooth cycle until it has this share.
const max_smooth_share: F32 = 0.8

// A very strong cycle is too much for the floats of one fit, so what that leaves is filtered again.
const passes = 2

// Chance seldom gives a correlation of this many times its standard error.
const min_significance: F32 = 4.0

// Returns a signal's values in which the cycles have a small share, or none if there's no strong
// cycle. `used` is 1 or 0 for each value. `day` is the count of values in a day, or else 0.
pub fn subdued(values: [F32], used: [F32], day: Size) -> List<F32>? {
  require used.size == values.size
  claim if result is some(mixed) { mixed.size == values.size }

  whole = signal.tamed(values)
  count = math.sum(used)
  is_smooth =
    List.filled_by(order, age => age + 1).any(lag => repeats(whole, count, lag, max_smooth_share))
  if not is_smooth and not repeats(whole, count, day, max_share) { return none }

  // With many gaps, a filter has too few slots to work on.
  if math.sum(fit.once_settled(used, passes * order)) < count / 4.0 { return none }

  // Some of the cycle is kept, since it may be all that two gauges share.
  rest = signal.tamed(without_cycles(values, used, day))
  (kept, other) = (max_share.sqrt(), (1.0 - max_share).sqrt())
  signal.tamed(List.filled_by(rest.size, at => kept * whole[at] + other * rest[at]))
}

// Takes out smooth cycles of any period, and daily ones of any shape.
fn without_cycles(values: [F32], used: [F32], day: Size) -> List<F32> {
  require used.size == values.size
  claim result.size == values.size

  var rest = copy values, mask = copy used
  for _ in 0..passes {
    mask = fit.once_settled(mask, order)
    rest = fit.finely_filtered(rest, mask)
  }

  if repeats(signal.tamed(rest), math.sum(mask), day, max_share) {
    for phase in 0..day { subtract_median(edit rest, mask, phase, day) }
  }

  rest
}

// Whether over this share of the values' power repeats after the lag. Their squares add up to 1,
// and `count` of them are used.
fn repeats(values: [F32], count: F32, lag: Size, share: F32) -> Bool {
  0 < lag < values.size
    and math.dot(values[lag..], values[..values.size - lag]).abs()
      > max(share, min_significance / count.sqrt())
}

// Takes away what's usual at one time of day.
fn subtract_median(edit values: [F32], mask: [F32], phase: Size, day: Size) {
  require mask.size == values.size, day > 0

  var seen = List<F32>()
  for at in phase..values.size by day {
    if mask[at] > 0.0 { seen.push(values[at]) }
  }

  if seen.is_empty() { return }
  median = seen.sorted_by(value => value)[seen.size / 2]
  for at in phase..values.size by day { values[at] -= median * mask[at] }
}
