// Lines a gauge's changes up with its leaders' movements, so that weights can be fitted to them.
//
// The tracks and the samples are indexed by gauge. `used` is a mask of the due slots that the
// leaders would predict, and all else is set to 0.

must only panic explicitly

import math
import ../format/model { Filter, Leader }
import ../format/movement { movements }
import ../format/pace { Stride }
import ../format/section { are_in_step }
import ../format/track { Track }
import ./filters { unpredicted }
import ./masks { delayed, masked }
import ./regression { Problem }
import ./samples { Samples, have_slots }

// There's a row for each due slot. The target is the gauge's change, and each column is a leader's
// movement, a delay earlier.
pub type Aligned {
  pub readonly target: List<F32>,
  pub readonly columns: List<List<F32>>,
  pub readonly mask: List<F32>,
} where columns.size <= model.max_leaders, mask.size == target.size
  claim every column in @columns { column.size == @target.size }

// Whether the gauge and each of these has samples, and each delay is within the month.
pub spec fn can_align(gauge: Size, leaders: [Leader], tracks: [Track], samples: [Samples]) -> Bool {
  gauge < tracks.size
    and have_slots(tracks, samples, tracks[gauge].slot_count)
    and every leader in leaders {
      leader.gauge < tracks.size and leader.delay <= tracks[gauge].slot_count
    }
}

pub fn Aligned.of(
  gauge: Size,
  leaders: [Leader],
  used: [F32],
  tracks: [Track],
  samples: [Samples],
) -> Aligned {
  require leaders.size <= model.max_leaders
  proved require can_align(gauge, leaders, tracks, samples), used.size == tracks[gauge].slots.size
  claim result.columns.size == leaders.size, result.target.size == used.size

  var columns = List<List<F32>>(), mask = masked(samples[gauge].mask, used)
  for leader in leaders {
    (column, narrower) = column_of(gauge, leader, used, mask, tracks, samples)
    columns.push(column)
    mask = narrower
  }

  Aligned { target: masked(samples[gauge].changes, used), columns, mask }
}

// Returns the leader's movement for each of the gauge's due slots that's used. It also returns the
// mask without the leader's spikes, which would pull its weight to 0.
pub fn column_of(
  gauge: Size,
  leader: Leader,
  used: [F32],
  mask: [F32],
  tracks: [Track],
  samples: [Samples],
) -> (List<F32>, List<F32>) {
  proved require can_align(gauge, [leader], tracks, samples)
  proved require used.size == tracks[gauge].slots.size, mask.size == used.size
  claim result.0.size == used.size, result.1.size == used.size

  if are_in_step(tracks[gauge].pace, tracks[leader.gauge].pace) {
    source = samples[leader.gauge]
    return (delayed(source.changes, leader.delay, used), delayed(source.mask, leader.delay, mask))
  }

  moved = movements(tracks[leader.gauge], leader.delay, tracks[gauge])
  source = Samples.new(
    moved.map(amount => F32(amount else 0) / F32(model.scale)),
    masks.of(moved, amount => amount is not none),
  )

  (masked(source.changes, used), masked(source.mask, mask))
}

// Leaves only what the filter wouldn't predict, since the leaders' weights should be fitted to
// that.
pub fn Aligned.through(self, filter: Filter) -> Aligned {
  claim result.columns.size == @columns.size, result.target.size == @target.size

  columns = @columns.map(column => unpredicted(filter, column))
  Aligned { target: unpredicted(filter, @target), columns, mask: @mask }
}

pub fn Aligned.problem(self) -> Problem {
  claim result.columns.size == @columns.size,
    result.target.size == @target.size,
    result.is_rectangular()

  Problem { columns: @columns.map(column => column[..]), target: @target, mask: @mask }
}

// Returns the part of each change that leaders with these weights don't explain.
pub fn Aligned.leftovers(self, weights: [F64]) -> List<F32> {
  require weights.size == @columns.size
  claim result.size == @target.size

  regression.residuals(@problem().columns, @target, weights)
}

// Adds up each `span` rows into one, leaving out those that are masked.
pub fn Aligned.pooled(rows: Problem, span: Stride) -> Aligned {
  proved require rows.is_rectangular()
  claim result.columns.size == rows.columns.size

  Aligned {
    target: masked_sums(rows.target, rows.mask, span),
    columns: rows.columns.map(column => masked_sums(column, rows.mask, span)),
    mask: masked_sums(rows.mask, rows.mask, span).map(count => min(count, 1.0)),
  }
}

fn masked_sums(values: [F32], mask: [F32], span: Stride) -> List<F32> {
  require mask.size == values.size
  claim result.size == values.size.ceil_div(span)

  List.filled_by(values.size.ceil_div(span), row => {
    math.dot(values[row * span..].first_items(span), mask[row * span..].first_items(span))
  })
}
