// Fits one gauge's model, and measures it by coding the gauge.

must only panic explicitly

import math
import ../format/block
import ../format/model { Filter, Leader, LimitBits, Model, Shift, fraction_bits, order }
import ../format/movement { movements }
import ../format/pace { Stride }
import ../format/section { Basis, Errors, are_in_step }
import ../format/track { Track }
import ./masks { delayed, masked, once_settled }
import ./regression { Problem }
import ./spikes

// A filter's weight takes about this many bits to store.
const weight_cost = 10.0

// A track's changes as floats. The mask is 1 at each step that isn't a spike or just after one.
pub data Samples { changes: List<F32>, mask: List<F32>, limit: F32 } where mask.size == changes.size

// The size counts the bytes of the model and of its errors.
pub data Fit { model: Model, size: Size, errors: Errors } where size <= 1 << 48

// A gauge's changes, with a column for each leader's movements, a delay earlier.
type Aligned { target: List<F32>, columns: List<List<F32>>, mask: List<F32> }
  where columns.size <= model.max_leaders, mask.size == target.size
  claim every column in @columns { column.size == @target.size }

// Whether the tracks are of one month, and the samples have an item for each of their due slots.
pub spec fn have_slots(tracks: [Track], samples: [Samples], slot_count: Int) -> Bool {
  samples.size == tracks.size and every gauge, track in tracks {
    track.slot_count == slot_count and samples[gauge].changes.size == track.slots.size
  }
}

// Whether the gauge and each of these has samples, and each delay is within the month.
pub spec fn can_align(gauge: Size, leaders: [Leader], tracks: [Track], samples: [Samples]) -> Bool {
  gauge < tracks.size
    and have_slots(tracks, samples, tracks[gauge].slot_count)
    and every leader in leaders {
      leader.gauge < tracks.size and leader.delay <= tracks[gauge].slot_count
    }
}

pub fn Samples.of(track: Track) -> Samples {
  claim result.changes.size == track.slots.size

  Samples.new(
    track.changes.map(change => F32(change)),
    masks.of(track.slots, slot => slot is :step),
  )
}

// The changes have to be 0 wherever the mask is. No weights could predict a spike, or the slots
// that look back on one, so those are masked too.
fn Samples.new(take changes: List<F32>, take mask: List<F32>) -> Samples {
  require mask.size == changes.size
  claim result.changes.size == changes.size

  limit = spikes.fit_limit(changes)
  for at, change in changes {
    if change.abs() > limit { mask[at..min(at + 1 + order, mask.size)].fill(0.0) }
  }

  Samples { changes, mask, limit }
}

// Fits a gauge to its own past.
pub fn alone(track: Track, samples: Samples) -> Fit {
  claim result.model.leaders.size == 0, result.errors.bases.size == track.slots.size

  measure(Model { own: fit_filter(samples) }, track, [])
}

// Fits a gauge to its model's leaders, starting from the weights that they have. The tracks and the
// samples are indexed by gauge.
//
// The best weights depend on the filter that follows them, and the filter on the weights, so this
// takes turns between the two.
pub fn with_leaders(gauge: Size, start: Model, tracks: [Track], samples: [Samples]) -> Fit {
  proved require can_align(gauge, start.leaders, tracks, samples)
  claim have_same_links(result.model.leaders, start.leaders)
  claim result.errors.bases.size == tracks[gauge].slots.size
  claim result.size == section.cost(result.model, tracks[gauge], tracks)

  led = masks.of(section.bases(start, tracks[gauge], tracks), basis => basis is :leaders)
  aligned = Aligned.of(gauge, start.leaders, led, tracks, samples)
  var weights = real_weights(start)
  _ = regression.improve(aligned.through(start.led).problem(), edit weights)
  filter = fit_filter(
    Samples.new(regression.residuals(aligned.problem().columns, aligned.target, weights), led)
  )
  _ = regression.improve(aligned.through(filter).problem(), edit weights)

  var fitted = Model { ..start, shift: shift_for(weights), led: filter }
  for i, edit leader in fitted.leaders {
    scaled = weights[i].ldexp(fitted.shift).round()
    leader.weight = scaled.to_int_clamped(-model.max_leader_weight, model.max_leader_weight)
  }

  measure(fitted, tracks[gauge], tracks)
}

// Strikes out leaders, and changes nothing else, until each that's left has a weight and saves
// bytes.
pub fn pruned(start: Fit, track: Track, tracks: [Track]) -> Fit {
  proved require section.has_leaders(start.model, track.slot_count, tracks)
  proved require start.size == section.cost(start.model, track, tracks)
  claim block.are_worth_storing(result.model, track, tracks)
  claim result.model.leaders.size <= start.model.leaders.size,
    every leader in result.model.leaders { start.model.leaders.has(leader) }

  var kept = start
  for done in 0..start.model.leaders.size {
    invariant kept.model.leaders.size <= start.model.leaders.size - done

    kept = without_a_needless_leader(kept, track, tracks) else return kept
  }

  kept
}

// Returns none if every leader is worth storing. The newest is the first to go.
fn without_a_needless_leader(current: Fit, track: Track, tracks: [Track]) -> Fit? {
  proved require section.has_leaders(current.model, track.slot_count, tracks)
  proved require current.size == section.cost(current.model, track, tracks)
  claim if result is some(struck) {
    struck.size == section.cost(struck.model, track, tracks)
      and struck.model.leaders.size < current.model.leaders.size
      and every leader in struck.model.leaders { current.model.leaders.has(leader) }
  } else {
    block.are_worth_storing(current.model, track, tracks)
  }

  for i, leader in reverse current.model.leaders {
    var fewer = copy current.model
    _ = fewer.leaders.remove(i)
    struck = measure(fewer, track, tracks)
    if leader.weight == 0 or struck.size - current.size < block.min_saving { return struck }
  }

  none
}

// Whether the lists differ only in their weights.
pub spec fn have_same_links(a: [Leader], b: [Leader]) -> Bool {
  a.size == b.size
    and every i in 0..a.size { a[i].gauge == b[i].gauge and a[i].delay == b[i].delay }
}

// Estimates how many bits each candidate would save, if it joined the present leaders. That can be
// far more than its match suggests, when it's the difference between it and one of them that helps.
// Only what the filter wouldn't predict is counted, and each `span` of due slots counts as one.
pub fn screen(
  gauge: Size,
  current: Fit,
  filter: Filter,
  candidates: [Leader],
  tracks: [Track],
  samples: [Samples],
  span: Stride = 1,
) -> List<F64> {
  require current.model.leaders.size < model.max_leaders
  proved require can_align(gauge, current.model.leaders, tracks, samples)
  proved require can_align(gauge, candidates, tracks, samples)
  proved require current.errors.bases.size == tracks[gauge].slots.size
  claim result.size == candidates.size

  used = current.used()
  present = Aligned.of(gauge, current.model.leaders, used, tracks, samples).through(filter)
  candidates.map(candidate => {
    (moved, mask) = column_of(gauge, candidate, used, present.mask, tracks, samples)
    column = unpredicted(filter, moved)
    settled = once_settled(mask, filter.stored_count())
    var problem = Problem { ..present.problem(), mask: settled }
    var weights = real_weights(current.model)
    problem.columns.push(column)
    weights.push(0.0)
    if span == 1 {
      return regression.improve(problem, edit weights)[weights.size - 1]
    }

    regression.improve(Aligned.pooled(problem, span).problem(), edit weights)[weights.size - 1]
  })
}

// Returns the part of each change that the gauge's leaders don't explain, before any filter. `used`
// is 1 in the slots to keep, and 0 in the others.
pub fn leftovers(
  gauge: Size,
  current: Model,
  used: [F32],
  tracks: [Track],
  samples: [Samples],
) -> List<F32> {
  proved require can_align(gauge, current.leaders, tracks, samples),
    used.size == tracks[gauge].slots.size
  claim result.size == used.size

  aligned = Aligned.of(gauge, current.leaders, used, tracks, samples)
  regression.residuals(aligned.problem().columns, aligned.target, real_weights(current))
}

// Returns what a filter would fail to predict if its weights weren't rounded, or 0 where the mask
// is.
pub fn finely_filtered(values: [F32], mask: [F32]) -> List<F32> {
  require mask.size == values.size
  claim result.size == values.size

  past = padded(values)
  problem = Problem { columns: past_columns(past), target: values, mask }
  var weights = List.filled(order, 0.0)
  for _ in 0..2 { _ = regression.improve(problem, edit weights) }
  masked(regression.residuals(problem.columns, values, weights), mask)
}

// Returns the basis of the slots that another leader could help: those that all the present ones,
// if any, have readings for.
pub fn Fit.basis(self) -> Basis {
  if @model.leaders.is_empty() { :own_past } else { :leaders }
}

// Returns a mask of those slots.
pub fn Fit.used(self) -> List<F32> {
  claim result.size == @errors.bases.size

  basis = @basis()
  masks.of(@errors.bases, each_basis => each_basis == basis)
}

// Returns the filter that's used in those slots.
pub fn Fit.filter(self) -> Filter {
  if @model.leaders.is_empty() { @model.own } else { @model.led }
}

// `used` is 1 in the slots to keep, and 0 in the others.
fn Aligned.of(
  gauge: Size,
  leaders: [Leader],
  used: [F32],
  tracks: [Track],
  samples: [Samples],
) -> Aligned {
  require leaders.size <= model.max_leaders
  proved require can_align(gauge, leaders, tracks, samples), used.size == tracks[gauge].slots.size
  claim result.columns.size == leaders.size, result.target.size == used.size

  var columns = List<List<F32>>(), mask = masked(samples[gauge].mask, used)
  for leader in leaders {
    (column, narrower) = column_of(gauge, leader, used, mask, tracks, samples)
    columns.push(column)
    mask = narrower
  }

  Aligned { target: masked(samples[gauge].changes, used), columns, mask }
}

// Returns the leader's movement for each of the gauge's due slots that's used. It also returns the
// mask without the leader's spikes, which would pull its weight to 0.
fn column_of(
  gauge: Size,
  leader: Leader,
  used: [F32],
  mask: [F32],
  tracks: [Track],
  samples: [Samples],
) -> (List<F32>, List<F32>) {
  proved require can_align(gauge, [leader], tracks, samples)
  proved require used.size == tracks[gauge].slots.size, mask.size == used.size
  claim result.0.size == used.size, result.1.size == used.size

  if are_in_step(tracks[gauge].pace, tracks[leader.gauge].pace) {
    source = samples[leader.gauge]
    return (delayed(source.changes, leader.delay, used), delayed(source.mask, leader.delay, mask))
  }

  moved = movements(tracks[leader.gauge], leader.delay, tracks[gauge])
  source = Samples.new(
    moved.map(amount => F32(amount else 0) / F32(model.scale)),
    masks.of(moved, amount => amount is not none),
  )

  (masked(source.changes, used), masked(source.mask, mask))
}

// Leaves only what the filter wouldn't predict, since the leaders' weights should be fitted to
// that.
fn Aligned.through(self, filter: Filter) -> Aligned {
  claim result.columns.size == @columns.size, result.target.size == @target.size

  columns = @columns.map(column => unpredicted(filter, column))
  Aligned { target: unpredicted(filter, @target), columns, mask: @mask }
}

// Adds up each `span` rows into one, leaving out those that are masked.
fn Aligned.pooled(rows: Problem, span: Stride) -> Aligned {
  proved require rows.is_rectangular()
  claim result.columns.size == rows.columns.size

  Aligned {
    target: masked_sums(rows.target, rows.mask, span),
    columns: rows.columns.map(column => masked_sums(column, rows.mask, span)),
    mask: masked_sums(rows.mask, rows.mask, span).map(count => min(count, 1.0)),
  }
}

fn masked_sums(values: [F32], mask: [F32], span: Stride) -> List<F32> {
  require mask.size == values.size
  claim result.size == values.size.ceil_div(span)

  List.filled_by(values.size.ceil_div(span), row => {
    math.dot(values[row * span..].first_items(span), mask[row * span..].first_items(span))
  })
}

fn Aligned.problem(self) -> Problem {
  claim result.columns.size == @columns.size,
    result.target.size == @target.size,
    result.is_rectangular()

  Problem { columns: @columns.map(column => column[..]), target: @target, mask: @mask }
}

fn real_weights(of: Model) -> List<F64> {
  claim result.size == of.leaders.size

  of.leaders.map(leader => of.real_weight(leader))
}

pub fn measure(take model: Model, track: Track, tracks: [Track]) -> Fit {
  proved require section.has_leaders(model, track.slot_count, tracks)
  claim result.model == model, result.errors.bases.size == track.slots.size
  claim result.size == section.cost(model, track, tracks)

  var bytes = List<u8>()
  model.put(edit bytes)
  errors = section.errors(model, track, tracks)
  errors.put(edit bytes)
  Fit { model, size: bytes.size, errors }
}

fn unpredicted(filter: Filter, values: [F32]) -> List<F32> {
  claim result.size == values.size

  past = padded(values)
  weights = filter.weights.map(weight => F64(weight).ldexp(-fraction_bits))
  regression.residuals(past_columns(past), values, weights)
}

// Returns the largest shift that lets every weight fit its range.
fn shift_for(weights: [F64]) -> Shift {
  largest = weights.map(weight => weight.abs()).max() else 0.0
  (F64(model.max_leader_weight) / largest).log2().floor().to_int_clamped(0, model.max_shift)
}

// Puts zeros before the values, for the slots that a filter looks back on at the start.
fn padded(values: [F32]) -> List<F32> { List.filled(order, F32(0)) + values }

// Returns the padded values as they were 1 slot before, 2 slots before, and so on.
fn past_columns(past: [F32]) -> List<[F32]> {
  require past.size >= order
  claim result.size == order, regression.have_size(result, past.size - order)

  List<[F32]>.filled_by(order, age => past[order - 1 - age..past.size - 1 - age])
}

fn fit_filter(samples: Samples) -> Filter {
  past = padded(samples.changes)
  var problem = Problem { columns: past_columns(past), target: samples.changes, mask: samples.mask }

  // The first pass finds how many weights are worth storing.
  var weights = List.filled(order, 0.0)
  count = worthwhile_count(regression.improve(problem, edit weights))
  weights.truncate(count)
  problem.columns.truncate(count)
  _ = regression.improve(problem, edit weights)

  // Each rounding error is passed on to the next weight, since their sum matters most.
  var filter = Filter { limit_bits: limit_bits(samples.limit) }, owed = 0.0
  for age, weight in weights {
    owed += weight.ldexp(fraction_bits)
    rounded = owed.round().to_int_clamped(-model.max_filter_weight, model.max_filter_weight)
    filter.weights[age] = i32(rounded)
    owed -= F64(rounded)
  }

  filter
}

fn worthwhile_count(savings: [F64]) -> Size {
  claim result <= savings.size

  var count: Size = 0, best = 0.0, total = 0.0
  for i, bits in savings {
    total += bits - weight_cost
    if total > best { (count, best) = (i + 1, total) }
  }

  count
}

fn limit_bits(limit: F32) -> LimitBits {
  limit.log2().round().to_int_clamped(0, model.max_limit_bits - fraction_bits) + fraction_bits
}
