// Says what a section's errors are, in exact arithmetic, and proves the facts that finding the
// changes again rests on.

part of section

// ## What the leaders say

// Whether the leader has a movement, its delay before this due slot of a follower with that pace.
pub spec fn has_moved(leader: Leader, pace: Pace, tracks: [Track], at: Int) -> Bool {
  if leader.gauge >= tracks.size { return false }
  source = tracks[leader.gauge]
  if are_in_step(pace, source.pace) { return source.slots.get(at - leader.delay) is some(:step) }
  movement.movement(source, leader.delay, pace, at) is not none
}

pub spec fn basis_at(model: Model, pace: Pace, slot: Slot, tracks: [Track], at: Int) -> Basis {
  basis_after(model, model.leaders.size, pace, slot, tracks, at)
}

// The basis, going by just the first few leaders.
spec fn basis_after(
  model: Model,
  count: Int,
  pace: Pace,
  slot: Slot,
  tracks: [Track],
  at: Int,
) -> Basis {
  require 0 <= count <= model.leaders.size

  if slot is not :step { return :nothing }
  is_led = model.leaders.size > 0
    and every i in 0..count { has_moved(model.leaders[i], pace, tracks, at) }
  if is_led { :leaders } else { :own_past }
}

// These follow from the ranges in a Model.
const max_share = 1 << 52
const max_product = 1 << 40

spec fn is_lead(lead: Int) -> Bool { lead.abs() <= model.max_leaders * max_share }

spec fn item(values: [i32], at: Int) -> i32 {
  if 0 <= at < values.size { values[at] } else { 0 }
}

spec fn share(leader: Leader, pace: Pace, tracks: [Track], at: Int) -> Int {
  claim result.abs() <= max_share

  if leader.gauge >= tracks.size { return 0 }
  source = tracks[leader.gauge]
  if are_in_step(pace, source.pace) {
    leader.weight * scale * item(source.changes, at - leader.delay)
  } else {
    leader.weight * (movement.movement(source, leader.delay, pace, at) else 0)
  }
}

spec fn lead_sum(model: Model, count: Int, pace: Pace, tracks: [Track], at: Int) -> Int {
  require 0 <= count <= model.leaders.size
  decreases count
  claim result.abs() <= count * max_share

  if count == 0 { return 0 }
  lead_sum(model, count - 1, pace, tracks, at) + share(model.leaders[count - 1], pace, tracks, at)
}

spec fn lead_at(model: Model, pace: Pace, tracks: [Track], at: Int) -> Int {
  claim is_lead(result)

  lead_sum(model, model.leaders.size, pace, tracks, at) >> model.shift
}

// All that the predictions depend on, apart from the gauge's own changes.
pub spec data Guide { own: Filter, led: Filter, bases: List<Basis>, leads: List<Int> }

spec fn Guide.is_valid(self) -> Bool {
  @leads.size == @bases.size and every lead in @leads { is_lead(lead) }
}

pub spec fn guide_of(model: Model, pace: Pace, slots: [Slot], tracks: [Track]) -> Guide {
  opaque

  claim result.own == model.own, result.led == model.led
  claim result.bases.size == slots.size, result.is_valid()
  claim every at in 0..slots.size {
    result.bases[at] == basis_at(model, pace, slots[at], tracks, at)
  }

  claim every at in 0..slots.size { result.leads[at] == lead_at(model, pace, tracks, at) }

  Guide {
    own: model.own,
    led: model.led,
    bases: range_list(0, slots.size).map(at => basis_at(model, pace, slots[at], tracks, at)),
    leads: range_list(0, slots.size).map(at => lead_at(model, pace, tracks, at)),
  }
}

// ## Predictions

spec fn Guide.filter(self, basis: Basis) -> Filter {
  if basis is :leaders { @led } else { @own }
}

spec fn Guide.lead(self, basis: Basis, at: Int) -> Int {
  if basis is :leaders and 0 <= at < @leads.size { @leads[at] } else { 0 }
}

spec fn exact_leftover(filter: Filter, change: i32, lead: Int) -> i32 {
  opaque
  limit = 1 << filter.limit_bits
  i32(max(-limit, min(change * scale - lead, limit)))
}

spec fn exact_prediction(lead: Int, past: Int) -> i32 {
  opaque
  i32.wrap((lead * scale + scale * scale / 2 + past) >> (2 * fraction_bits))
}

// A slot's leftover, as a later slot with this basis sees it.
spec fn Guide.leftover(self, changes: [i32], basis: Basis, at: Int) -> i32 {
  if not 0 <= at < @bases.size or basis is :leaders and @bases[at] is not :leaders { return 0 }
  exact_leftover(@filter(basis), item(changes, at), @lead(basis, at))
}

spec fn Guide.leftovers(self, changes: [i32], basis: Basis) -> List<i32> {
  opaque

  claim result.size == @bases.size
  claim every at in 0..result.size { result[at] == @leftover(changes, basis, at) }

  range_list(0, @bases.size).map(at => @leftover(changes, basis, at))
}

spec fn product(filter: Filter, age: Int, left: i32) -> Int {
  require 0 <= age < order
  claim result.abs() <= max_product

  filter.weights[age] * left
}

// Adds up the weights from `age` on, times the leftovers from `newest` back.
spec fn weighted(filter: Filter, leftovers: [i32], newest: Int, age: Int) -> Int {
  require 0 <= age <= order
  decreases order - age
  claim result.abs() <= (order - age) * max_product
  claim if newest < 0 { result == 0 }

  if age == order { return 0 }
  product(filter, age, item(leftovers, newest)) + weighted(filter, leftovers, newest - 1, age + 1)
}

spec fn Guide.prediction(self, changes: [i32], basis: Basis, at: Int) -> i32 {
  past = weighted(@filter(basis), @leftovers(changes, basis), at - 1, 0)
  exact_prediction(@lead(basis, at), past)
}

spec fn Guide.error(self, changes: [i32], at: Int) -> i32 {
  require 0 <= at < @bases.size

  if @bases[at] is :nothing { 0 } else { item(changes, at) -% @prediction(changes, @bases[at], at) }
}

pub spec fn Guide.errors(self, changes: [i32]) -> List<i32> {
  opaque

  claim result.size == @bases.size, every at in 0..result.size { result[at] == @error(changes, at) }

  range_list(0, @bases.size).map(at => @error(changes, at))
}

proof fn same_weighted(filter: Filter, a: [i32], a_newest: Int, b: [i32], b_newest: Int, age: Int) {
  require 0 <= age <= order
  require every at in a_newest + 1 - order + age..a_newest + 1 {
    item(a, at) == item(b, at - a_newest + b_newest)
  }

  decreases order - age
  claim weighted(filter, a, a_newest, age) == weighted(filter, b, b_newest, age)

  if age < order {
    same_weighted(filter, a, a_newest - 1, b, b_newest - 1, age + 1)
  }
}

// ## The two lists

spec fn count_before(bases: [Basis], wanted: Basis, end: Int) -> Int {
  require 0 <= end <= bases.size
  decreases end
  claim result >= 0, result == bases[..end].count(basis => basis == wanted)

  if end == 0 {
    0
  } else {
    count_before(bases, wanted, end - 1) + Int(bases[end - 1] == wanted)
  }
}

spec fn chosen(bases: [Basis], values: [i32], wanted: Basis, end: Int) -> List<i32> {
  require 0 <= end <= bases.size
  decreases end
  claim result.size == count_before(bases, wanted, end)

  if end == 0 { return [] }
  earlier = chosen(bases, values, wanted, end - 1)
  if bases[end - 1] == wanted { earlier + [item(values, end - 1)] } else { earlier }
}

pub spec fn list_bytes(bases: [Basis], values: [i32], wanted: Basis) -> List<u8> {
  rice.encoding(chosen(bases, values, wanted, bases.size))
}

proof fn run_is_chosen(
  bases: [Basis],
  values: [i32],
  wanted: Basis,
  basis: Basis,
  start: Int,
  end: Int,
) {
  require 0 <= start <= end <= bases.size, values.size == bases.size
  require every at in start..end { bases[at] == basis }
  decreases end

  spec earlier = chosen(bases, values, wanted, start)
  claim chosen(bases, values, wanted, end)
    == if basis == wanted { earlier + values[start..end] } else { earlier }

  if end > start { run_is_chosen(bases, values, wanted, basis, start, end - 1) }
}

proof fn chosen_only_grow(bases: [Basis], values: [i32], wanted: Basis, middle: Int, end: Int) {
  require 0 <= middle <= end <= bases.size
  decreases end
  claim chosen(bases, values, wanted, middle).is_prefix_of(chosen(bases, values, wanted, end))

  if end > middle { chosen_only_grow(bases, values, wanted, middle, end - 1) }
}

proof fn run_is_counted(bases: [Basis], wanted: Basis, basis: Basis, start: Int, end: Int) {
  require 0 <= start <= end <= bases.size, every at in start..end { bases[at] == basis }
  claim count_before(bases, wanted, end)
    == count_before(bases, wanted, start) + if basis == wanted { end - start } else { 0 }
  claim count_before(bases, wanted, end) <= count_before(bases, wanted, bases.size)
}

// ## Finding the changes again

spec fn Guide.list(self, changes: [i32], basis: Basis) -> List<i32> {
  chosen(@bases, @errors(changes), basis, @bases.size)
}

// Whether these are the lists of errors for those changes.
spec fn Guide.gives(self, changes: [i32], own_errors: [i32], led_errors: [i32]) -> Bool {
  changes.size == @bases.size
    and (every at in 0..changes.size { @bases[at] is not :nothing or changes[at] == 0 })
    and own_errors == @list(changes, :own_past)
    and led_errors == @list(changes, :leaders)
}

spec fn agree_before(end: Int, found: [i32], written: [i32]) -> Bool {
  end <= found.size == written.size and every at in 0..end { found[at] == written[at] }
}

// Some slots in a row that share a basis.
spec data Run { guide: Guide, basis: Basis, start: Int, end: Int }

spec fn Run.is_valid(self) -> Bool {
  @guide.is_valid()
    and 0 <= @start <= @end <= @guide.bases.size
    and every at in @start..@end { @guide.bases[at] == @basis }
}

spec fn Run.leftovers(self, changes: [i32]) -> List<i32> { @guide.leftovers(changes, @basis) }

spec fn Run.leftover_before(self, changes: [i32], age: Int) -> i32 {
  @guide.leftover(changes, @basis, @start - 1 - age)
}

// Whether those changes have these leftovers before the run, and these errors from its start.
spec fn Run.gives(self, changes: [i32], before: [i32; order], errors: [i32]) -> Bool {
  changes.size == @guide.bases.size
    and 0 <= @start <= @end <= min(changes.size, @start + errors.size)
    and (every age in 0..order { before[age] == @leftover_before(changes, age) })
    and every at in @start..@end { errors[at - @start] == @guide.errors(changes)[at] }
}

proof fn run_follows(run: Run, written: [i32], found: [i32], before: [i32; order], errors: [i32]) {
  require run.is_valid(), written.size == run.guide.bases.size, found.size == written.size
  require every at in 0..run.start { found[at] == written[at] }
  require every age in 0..order { before[age] == run.leftover_before(found, age) }
  require errors == run.guide.list(written, run.basis)

  spec used = count_before(run.guide.bases, run.basis, run.start)
  claim used <= errors.size and run.gives(written, before, errors[used..])

  (bases, values) = (run.guide.bases, run.guide.errors(written))
  run_is_chosen(bases, values, run.basis, run.basis, run.start, run.end)
  chosen_only_grow(bases, values, run.basis, run.end, bases.size)
}

spec fn sum_at(sums: Sums, age: Int) -> Int {
  match age {
    0 => sums.0
    1 => sums.1
    2 => sums.2
    3 => sums.3
    4 => sums.4
    5 => sums.5
    6 => sums.6
    7 => sums.7
    else => 0
  }
}

spec fn are_small(sums: Sums) -> Bool {
  every age in 0..order { sum_at(sums, age).abs() <= (order - age) * max_product }
}

spec fn is_advanced(sums: Sums, earlier: Sums, filter: Filter, newest: i32) -> Bool {
  every age in 0..order {
    sum_at(sums, age) == sum_at(earlier, age + 1) + product(filter, age, newest)
  }
}

spec fn are_sums(sums: Sums, filter: Filter, leftovers: [i32], newest: Int) -> Bool {
  every age in 0..order {
    sum_at(sums, age) == weighted(filter, leftovers, newest, age)
  }
}

proof fn sums_start_at_zero(filter: Filter, leftovers: [i32]) {
  claim are_sums((0, 0, 0, 0, 0, 0, 0, 0), filter, leftovers, -1),
    are_small((0, 0, 0, 0, 0, 0, 0, 0))
}

proof fn sums_advance(sums: Sums, earlier: Sums, filter: Filter, leftovers: [i32], newest: Int) {
  require are_sums(earlier, filter, leftovers, newest - 1)
  require is_advanced(sums, earlier, filter, item(leftovers, newest))
  claim are_sums(sums, filter, leftovers, newest)
}

proof fn same_sums(sums: Sums, filter: Filter, a: [i32], a_newest: Int, b: [i32], b_newest: Int) {
  require are_sums(sums, filter, a, a_newest)
  require every at in a_newest + 1 - order..a_newest + 1 {
    item(a, at) == item(b, at - a_newest + b_newest)
  }

  claim are_sums(sums, filter, b, b_newest)
}

// ## A whole section

pub spec fn is_section_of(
  bytes: [u8],
  slot_count: Int,
  pace: Pace,
  model: Model,
  track: Track,
  tracks: [Track],
) -> Bool {
  track.slot_count == slot_count <= max_slots
    and track.pace == pace
    and track.changes_only_at_steps()
    and bytes == encoding(model, track, tracks)
}

// A part's bytes, and all that's known before it's read.
spec data Part {
  bytes: List<u8>,
  slot_count: Int,
  pace: Pace,
  extras: List<i32?>,
  model: Model,
  tracks: List<Track>,
}

spec fn Part.is_of(self, track: Track) -> Bool {
  track.slot_count == @slot_count <= max_slots
    and track.pace == @pace
    and track.extras == @extras
    and track.changes_only_at_steps()
    and @bytes == part_bytes(@model, track, @tracks)
}

spec fn has_lists(bytes: [u8], model: Model, track: Track, tracks: [Track]) -> Bool {
  guide = guide_of(model, track.pace, track.slots, tracks)
  own = rice.encoding(guide.list(track.changes, :own_past))
  led = rice.encoding(guide.list(track.changes, :leaders))
  track.is_outlined_at(bytes, 0, track.slots.size)
    and appears_at(bytes, own, track.outline().size)
    and appears_at(bytes, led, track.outline().size + own.size)
    and bytes.size == track.outline().size + own.size + led.size
}

proof fn part_splits(bytes: [u8], model: Model, written: Track, tracks: [Track]) {
  require written.slots.size <= max_slots, bytes == part_bytes(model, written, tracks)
  claim has_lists(bytes, model, written, tracks)
}

// ## Falling back

pub proof fn own_past_ignores_leaders(model: Model, track: Track, tracks: [Track], at: Int) {
  require 0 <= at < track.slots.size,
    basis_at(model, track.pace, track.slots[at], tracks, at) is not :leaders

  spec led = guide_of(model, track.pace, track.slots, tracks)
  spec alone = guide_of(Model { own: model.own }, track.pace, track.slots, [])
  claim led.errors(track.changes)[at] == alone.errors(track.changes)[at]

  prove led.leftovers(track.changes, :own_past) == alone.leftovers(track.changes, :own_past)
}

// A section only depends on the stored part of its model, and on its leaders' tracks.
pub proof fn same_encoding(written: Model, track: Track, tracks: [Track], others: [Track]) {
  require others.size == tracks.size
  require every leader in written.leaders {
    leader.gauge < tracks.size and others[leader.gauge] == tracks[leader.gauge]
  }

  claim encoding(written.stored(), track, others) == encoding(written, track, tracks)

  (a, b) = (
    guide_of(written.stored(), track.pace, track.slots, others),
    guide_of(written, track.pace, track.slots, tracks),
  )
  prove a.bases == b.bases
  if written.leaders.size == 0 {
    prove a.errors(track.changes) == b.errors(track.changes)
  } else {
    prove every at in 0..track.slots.size { a.leads[at] == b.leads[at] } by {
      same_lead_sum(written, written.leaders.size, track.pace, tracks, others, at)
    }

    prove a == b
  }

  unfold encoding(written.stored(), track, others)
  unfold encoding(written, track, tracks)
}

proof fn same_lead_sum(
  written: Model,
  count: Int,
  pace: Pace,
  tracks: [Track],
  others: [Track],
  at: Int,
) {
  require 0 <= count <= written.leaders.size, others.size == tracks.size
  require every leader in written.leaders {
    leader.gauge < tracks.size and others[leader.gauge] == tracks[leader.gauge]
  }

  decreases count
  claim lead_sum(written, count, pace, others, at) == lead_sum(written, count, pace, tracks, at)

  if count > 0 { same_lead_sum(written, count - 1, pace, tracks, others, at) }
}

// ## What a model costs

pub proof fn cost_is_all_that_differs(a: Model, b: Model, track: Track, tracks: [Track]) {
  claim a.encoding().size + encoding(a, track, tracks).size - cost(a, track, tracks)
    == b.encoding().size + encoding(b, track, tracks).size - cost(b, track, tracks)
}
