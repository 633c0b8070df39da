// Writes and reads a section, which holds one gauge's outline and the errors of its predictions,
// and any readings that weren't due.
//
// Wherever a function takes `tracks`, they're indexed by gauge, and only the leaders' are read.

must not panic

part proofs/section

import cursor
import leb128
import ./model { Filter, Leader, Model, fraction_bits, order, scale }
import ./movement { movements }
import ./pace { Pace }
import ./rice
import ./track { Slot, Track, can_be_extras, max_slots }

// Says what each due slot's change is predicted from. Only a step has a change.
pub type Basis = nothing | own_past | leaders

// Both lists have an item for each due slot. An error is a change less its prediction.
pub data Errors { bases: List<Basis>, values: List<i32> } where values.size == bases.size

// Whether every leader's track is there, with that many slots.
pub spec fn has_leaders(model: Model, slot_count: Int, tracks: [Track]) -> Bool {
  every leader in model.leaders {
    leader.gauge < tracks.size and tracks[leader.gauge].slot_count == slot_count
  }
}

// If so, the leader's movements are just its changes, which is far quicker than working them out.
pub inline fn are_in_step(follower: Pace, leader: Pace) -> Bool {
  follower.stride == 1 and leader.stride == 1
}

// A step is predicted from the leaders only if every one of them has a movement at its delay.
pub simd fn bases(model: Model, track: Track, tracks: [Track]) -> List<Basis> {
  proved require has_leaders(model, track.slot_count, tracks)
  claim result.size == track.slots.size
  claim every at in 0..result.size {
    result[at] == basis_at(model, track.pace, track.slots[at], tracks, at)
  }

  size = track.slots.size
  best: Basis = if model.leaders.is_empty() { :own_past } else { :leaders }
  var bases = List.filled(size, Basis.nothing)
  for at in 0..size {
    bases[at] = if track.slots[at] is :step { best } else { :nothing }
  }

  for leader in model.leaders {
    invariant bases.size == size

    if not are_in_step(track.pace, tracks[leader.gauge].pace) {
      for at, moved in movements(tracks[leader.gauge], leader.delay, track) {
        if moved is none { bases[at] = fall_back(bases[at]) }
      }

      continue
    }

    delay = min(leader.delay, size)
    for edit basis in bases[..delay] { basis = fall_back(basis) }
    edit later = bases[delay..]
    slots = tracks[leader.gauge].slots[..later.size]
    for at in 0..later.size {
      later[at] = if slots[at] is :step { later[at] } else { fall_back(later[at]) }
    }
  }

  bases
}

inline fn fall_back(basis: Basis) -> Basis {
  if basis is :leaders { :own_past } else { basis }
}

pub simd fn errors(model: Model, track: Track, tracks: [Track]) -> Errors {
  spec guide = guide_of(model, track.pace, track.slots, tracks)
  proved require has_leaders(model, track.slot_count, tracks)
  claim result.bases == guide.bases, result.values == guide.errors(track.changes)

  size = track.slots.size
  slot_bases = bases(model, track, tracks)
  leads = lead_changes(model, track, tracks)
  prove slot_bases == guide.bases, leads == guide.leads

  // Each list starts with zeros for the slots before the first.
  var own_past = List.filled(order + size, i32(0)), led_past = List.filled(order + size, i32(0))
  for at in 0..size {
    own_past[order + at] = leftover(model.own, track.changes[at], 0)
    left = leftover(model.led, track.changes[at], leads[at])
    led_past[order + at] = if slot_bases[at] is :leaders { left } else { 0 }
  }

  var values = List.filled(size, i32(0)), start = 0
  while start < slot_bases.size {
    invariant every k in 0..size {
      values[k] == if k < start { guide.errors(track.changes)[k] } else { 0 }
    }

    (basis, end) = (slot_bases[start], run_end(slot_bases, start))
    edit run = values[start..end]
    changes = track.changes[start..end]
    match basis {
      :nothing => {}
      :own_past => subtract(model.own, own_past[start..], _ => 0, changes, edit run)
      :leaders => {
        run_leads = leads[start..end]
        subtract(model.led, led_past[start..], at => run_leads[at], changes, edit run)
      }
    }

    prove every k in start..end { run[k - start] == guide.errors(track.changes)[k] } by {
      if basis is not :nothing {
        padded = if basis is :leaders { led_past[start..] } else { own_past[start..] }
        same_weighted(
          guide.filter(basis),
          padded,
          k - start + order - 1,
          guide.leftovers(track.changes, basis),
          k - 1,
          0,
        )
      }
    }

    start = end
  }

  Errors { bases: slot_bases, values }
}

// The two kinds of error are coded apart, since those without leaders tend to be much larger.
pub simd fn Errors.put(self, edit out: List<u8>) {
  claim out
    == old out + list_bytes(@bases, @values, :own_past) + list_bytes(@bases, @values, :leaders)

  rice.put(edit out, @with_basis(:own_past))
  rice.put(edit out, @with_basis(:leaders))
}

inline fn Errors.with_basis(self, wanted: Basis) -> List<i32> {
  claim result == chosen(@bases, @values, wanted, @bases.size)

  var found = List<i32>(), start = 0
  while start < @bases.size {
    (basis, end) = (@bases[start], run_end(@bases, start))
    proof run_is_chosen(@bases, @values, wanted, basis, start, end)
    if basis == wanted { found.extend(@values[start..end]) }

    start = end
  }

  found
}

// The bytes of a section, as FORMAT.md describes them.
pub spec fn encoding(model: Model, track: Track, tracks: [Track]) -> List<u8> {
  opaque
  if track.pace.stride == 1 { return part_bytes(model, track, tracks) }
  extras = extra_bytes(track.extras)
  leb128.encoding(extras.size) + extras + part_bytes(model, track, tracks)
}

spec fn extra_bytes(extras: [i32?]) -> List<u8> {
  opaque
  if extras.size == 0 { [] } else { part_bytes(Model {}, Track.of(extras), []) }
}

// A part holds a track's due readings.
spec fn part_bytes(model: Model, track: Track, tracks: [Track]) -> List<u8> {
  opaque
  guide = guide_of(model, track.pace, track.slots, tracks)
  track.outline()
    + list_bytes(guide.bases, guide.errors(track.changes), :own_past)
    + list_bytes(guide.bases, guide.errors(track.changes), :leaders)
}

// The bytes that depend on the model: its own, and its errors'.
pub spec fn cost(model: Model, track: Track, tracks: [Track]) -> Int {
  opaque
  guide = guide_of(model, track.pace, track.slots, tracks)
  model.encoding().size
    + list_bytes(guide.bases, guide.errors(track.changes), :own_past).size
    + list_bytes(guide.bases, guide.errors(track.changes), :leaders).size
}

pub fn encode(model: Model, track: Track, tracks: [Track]) -> List<u8> {
  require track.slot_count <= max_slots
  proved require has_leaders(model, track.slot_count, tracks)
  claim result == encoding(model, track, tracks)

  var bytes = List<u8>()
  if track.pace.stride > 1 {
    cursor.put_length_prefixed(edit bytes, encode_extras(track.extras))
  }

  put_part(edit bytes, model, track, tracks)
  bytes
}

// They're coded as a gauge of their own, which is read at every slot and has gaps in most.
fn encode_extras(extras: [i32?]) -> List<u8> {
  require extras.size <= max_slots
  claim result == extra_bytes(extras)

  var bytes = List<u8>()
  if not extras.is_empty() { put_part(edit bytes, Model {}, Track.of(extras), []) }
  bytes
}

fn put_part(edit out: List<u8>, model: Model, track: Track, tracks: [Track]) {
  require track.slot_count <= max_slots
  proved require has_leaders(model, track.slot_count, tracks)
  claim out == old out + part_bytes(model, track, tracks)

  track.put_outline(edit out)
  errors(model, track, tracks).put(edit out)
}

// Returns none if the bytes aren't exactly a section of that many slots, at that pace.
pub fn decode(bytes: [u8], slot_count: Size, pace: Pace, model: Model, tracks: [Track]) -> Track? {
  proved require has_leaders(model, slot_count, tracks)
  claim if result is some(track) { track.slot_count == slot_count }
  claim every written: Track {
    if is_section_of(bytes, slot_count, pace, model, written, tracks) { result == some(written) }
  }

  if pace.stride == 1 {
    return decode_part(bytes, slot_count, pace, [], model, tracks)
  }

  var input = cursor.new(bytes)
  extras = try decode_extras(input.length_prefixed() catch _ { return none }, slot_count)
  decode_part(input.rest, slot_count, pace, extras, model, tracks)
}

fn decode_extras(bytes: [u8], slot_count: Size) -> List<i32?>? {
  claim if result is some(extras) { extras.size == 0 or extras.size == slot_count }
  claim every written: List<i32?> {
    if (written.size == 0 or written.size == slot_count <= max_slots)
        and bytes == extra_bytes(written) {
      result == some(written)
    }
  }

  if bytes.is_empty() { return List<i32?>() }
  (try decode_part(bytes, slot_count, Pace {}, [], Model {}, [])).readings()
}

simd fn decode_part(
  bytes: [u8],
  slot_count: Size,
  pace: Pace,
  take extras: List<i32?>,
  model: Model,
  tracks: [Track],
) -> Track? {
  spec part = Part { bytes, slot_count, pace, extras: old extras, model, tracks }
  proved require has_leaders(model, slot_count, tracks), can_be_extras(extras, pace, slot_count)
  claim if result is some(track) { track.slot_count == slot_count }
  claim every written: Track {
    if part.is_of(written) { result == some(written) }
  }

  prove every written: Track {
    if part.is_of(written) { has_lists(bytes, model, written, tracks) }
  } by {
    part_splits(bytes, model, written, tracks)
  }

  var at = 0
  var track = try Track.read_outline(bytes, edit at, slot_count, pace, extras)
  spec guide = guide_of(model, track.pace, track.slots, tracks)
  slot_bases = bases(model, track, tracks)
  prove slot_bases == guide.bases
  prove every written: Track {
    if part.is_of(written) {
      guide_of(model, written.pace, written.slots, tracks) == guide
    }
  }

  own_errors = try rice.read_numbers(bytes, edit at, slot_bases.count(basis => basis is :own_past))
  led_errors = try rice.read_numbers(bytes, edit at, slot_bases.count(basis => basis is :leaders))
  if at != bytes.size { return none }

  leads = lead_changes(model, track, tracks)
  prove leads == guide.leads
  prove every written: Track {
    if part.is_of(written) { guide.gives(written.changes, own_errors, led_errors) }
  }

  restore_all(model, slot_bases, leads, own_errors, led_errors, edit track.changes)
  track
}

// Finds every step's change. The changes have to start as zeros.
inline fn restore_all(
  model: Model,
  slot_bases: [Basis],
  leads: [Int],
  own_errors: [i32],
  led_errors: [i32],
  edit changes: [i32],
) {
  spec guide = Guide { own: model.own, led: model.led, bases: slot_bases, leads }
  require leads.size == slot_bases.size, changes.size == slot_bases.size
  proved require guide.is_valid(), every change in changes { change == 0 }
  proved require own_errors.size == count_before(slot_bases, :own_past, slot_bases.size)
  proved require led_errors.size == count_before(slot_bases, :leaders, slot_bases.size)
  claim every written: List<i32> {
    if guide.gives(written, own_errors, led_errors) { changes == written }
  }

  var own_used = 0, led_used = 0, start = 0
  while start < slot_bases.size {
    invariant 0 <= start <= slot_bases.size, every k in start..changes.size { changes[k] == 0 }

    // Each list has had an error taken from it for each earlier slot with its basis.
    invariant own_used == count_before(slot_bases, :own_past, start)
    invariant led_used == count_before(slot_bases, :leaders, start)
    invariant every written: List<i32> {
      if guide.gives(written, own_errors, led_errors) { agree_before(start, changes, written) }
    }

    (basis, end) = (slot_bases[start], run_end(slot_bases, start))
    proof run_is_counted(slot_bases, :own_past, basis, start, end)
    proof run_is_counted(slot_bases, :leaders, basis, start, end)
    match basis {
      :nothing => {}
      :own_past => {
        restore_run(
          model,
          slot_bases,
          leads,
          :own_past,
          start,
          end,
          own_errors,
          own_used,
          edit changes,
        )
        own_used += end - start
      }
      :leaders => {
        restore_run(
          model,
          slot_bases,
          leads,
          :leaders,
          start,
          end,
          led_errors,
          led_used,
          edit changes,
        )
        led_used += end - start
      }
    }

    start = end
  }
}

// `errors` is the whole list for this basis, of which earlier runs have used some.
inline fn restore_run(
  model: Model,
  slot_bases: [Basis],
  leads: [Int],
  basis: Basis,
  start: Int,
  end: Int,
  errors: [i32],
  used: Int,
  edit changes: [i32],
) {
  spec guide = Guide { own: model.own, led: model.led, bases: slot_bases, leads }
  spec run = Run { guide, basis, start, end }
  proved require run.is_valid(), basis is not :nothing, changes.size == slot_bases.size
  proved require used == count_before(slot_bases, basis, start), used + end - start <= errors.size
  claim every k in end..changes.size { changes[k] == (old changes)[k] }
  claim every written: List<i32> {
    if errors == guide.list(written, basis) and agree_before(start, old changes, written) {
      agree_before(end, changes, written)
    }
  }

  is_led = basis is :leaders
  filter = if is_led { model.led } else { model.own }
  var past = [i32(0); order]
  for age in 0..min(order, start) {
    slot = start - 1 - age
    if is_led and slot_bases[slot] is not :leaders { continue }
    past[age] = leftover(filter, changes[slot], if is_led { leads[slot] } else { 0 })
  }

  prove every written: List<i32> {
    if errors == guide.list(written, basis) and agree_before(start, changes, written) {
      run.gives(written, past, errors[used..])
    }
  } by {
    run_follows(run, written, changes, past, errors)
  }

  run_leads = leads[start..end]
  edit run_changes = changes[start..end]
  restore(
    filter,
    past,
    i => if is_led { run_leads[i] } else { 0 },
    errors[used..],
    edit run_changes,
    proof_only(run),
  )
}

// Returns the change that the leaders predict for each due slot, in 64ths.
//
// This and the sums below are written with wrapping operators because a guard would stop the loops
// from being vectorized. Each claims to equal the exact sum, so none of them does wrap.
simd fn lead_changes(model: Model, track: Track, tracks: [Track]) -> List<Int> {
  proved require has_leaders(model, track.slot_count, tracks)
  claim result.size == track.slots.size
  claim every at in 0..result.size { result[at] == lead_at(model, track.pace, tracks, at) }

  size = track.slots.size
  var leads = List.filled(size, 0)
  for i, leader in model.leaders {
    invariant leads.size == size,
      every at in 0..size { leads[at] == lead_sum(model, i, track.pace, tracks, at) }

    if not are_in_step(track.pace, tracks[leader.gauge].pace) {
      for at, moved in movements(tracks[leader.gauge], leader.delay, track) {
        if moved is some(amount) { leads[at] +%= leader.weight * amount }
      }

      continue
    }

    edit later = leads[min(leader.delay, size)..]
    changes = tracks[leader.gauge].changes[..later.size]
    weight = i32(leader.weight * scale)
    for at in 0..later.size { later[at] +%= Int(weight) * Int(changes[at]) }
  }

  for edit lead in leads { lead >>= model.shift }
  leads
}

inline fn leftover(filter: Filter, change: i32, lead: Int) -> i32 {
  proved require is_lead(lead)
  claim result == exact_leftover(filter, change, lead)

  limit = 1 << filter.limit_bits
  i32((Int(change) * scale -% lead).clamp(-limit, limit))
}

// `past` is the filter's weighted sum of leftovers. The result wraps, as a change does.
inline fn predict(lead: Int, past: Int) -> i32 {
  proved require is_lead(lead), past.abs() <= order * max_product
  claim result == exact_prediction(lead, past)

  i32.wrap((lead *% scale +% scale * scale / 2 +% past) >> (2 * fraction_bits))
}

// Finds a run's errors. `leftovers` starts `order` due slots before the run.
inline fn subtract(
  filter: Filter,
  leftovers: [i32],
  lead: fn(Int) -> Int,
  changes: [i32],
  edit errors: [i32],
) {
  require errors.size == changes.size, leftovers.size >= order + changes.size
  proved require every at in 0..changes.size { is_lead(lead(at)) }
  claim every at in 0..changes.size {
    errors[at]
      == changes[at] -% exact_prediction(lead(at), weighted(filter, leftovers, at + order - 1, 0))
  }

  for at in 0..changes.size {
    var past = 0
    for age in 0..order {
      invariant past + weighted(filter, leftovers, at + order - 1 - age, age)
        == weighted(filter, leftovers, at + order - 1, 0)

      past +%= Int(filter.weights[age]) * Int(leftovers[at + order - 1 - age])
    }

    errors[at] = changes[at] -% predict(lead(at), past)
  }
}

// Finds a run's changes. `before` has the leftovers before the run, newest first.
inline fn restore(
  filter: Filter,
  before: [i32; order],
  lead: fn(Int) -> Int,
  errors: [i32],
  edit changes: [i32],
  run: ProofOnly<Run>,
) {
  require errors.size >= changes.size
  proved require run.is_valid(), run.basis is not :nothing, filter == run.guide.filter(run.basis)
  proved require changes.size == run.end - run.start
  proved require every at in 0..changes.size {
    lead(at) == run.guide.lead(run.basis, run.start + at)
  }

  claim every written: List<i32> {
    if run.gives(written, before, errors) {
      every k in run.start..run.end { changes[k - run.start] == written[k] }
    }
  }

  // Each slot has to wait for the one before. So a leftover is added to the sums of all the slots
  // that it affects as soon as it's known, and the next slot waits for just one multiplication.
  spec history = before.reversed()
  var sums: Sums = (0, 0, 0, 0, 0, 0, 0, 0)
  proof sums_start_at_zero(filter, history)
  for age in reverse 0..order {
    invariant are_small(sums), are_sums(sums, filter, history, order - 1 - age)

    spec earlier = sums
    sums = advance(sums, filter, before[age])
    proof sums_advance(sums, earlier, filter, history, order - 1 - age)
  }

  prove every written: List<i32> {
    if run.gives(written, before, errors) {
      are_sums(sums, filter, run.leftovers(written), run.start - 1)
    }
  } by {
    same_sums(sums, filter, history, order - 1, run.leftovers(written), run.start - 1)
  }

  for at in 0..changes.size {
    invariant are_small(sums)
    invariant every written: List<i32> {
      if run.gives(written, before, errors) {
        are_sums(sums, filter, run.leftovers(written), run.start + at - 1)
          and every k in run.start..run.start + at { changes[k - run.start] == written[k] }
      }
    }

    change = errors[at] +% predict(lead(at), sums.0)
    prove every written: List<i32> {
      if run.gives(written, before, errors) {
        change == written[run.start + at]
          and item(run.leftovers(written), run.start + at)
            == exact_leftover(filter, change, lead(at))
      }
    }

    changes[at] = change
    spec earlier = sums
    sums = advance(sums, filter, leftover(filter, change, lead(at)))
    prove every written: List<i32> {
      if run.gives(written, before, errors) {
        are_sums(sums, filter, run.leftovers(written), run.start + at)
      }
    } by {
      sums_advance(sums, earlier, filter, run.leftovers(written), run.start + at)
    }
  }
}

// What the leftovers so far add to each of the next `order` due slots. An array would be put in a
// vector, which is slower to get the first sum out of.
type Sums = (Int, Int, Int, Int, Int, Int, Int, Int)

inline fn advance(sums: Sums, filter: Filter, newest: i32) -> Sums {
  proved require are_small(sums)
  claim are_small(result), is_advanced(result, sums, filter, newest)

  weights = filter.weights
  (
    sums.1 +% Int(weights[0]) *% Int(newest),
    sums.2 +% Int(weights[1]) *% Int(newest),
    sums.3 +% Int(weights[2]) *% Int(newest),
    sums.4 +% Int(weights[3]) *% Int(newest),
    sums.5 +% Int(weights[4]) *% Int(newest),
    sums.6 +% Int(weights[5]) *% Int(newest),
    sums.7 +% Int(weights[6]) *% Int(newest),
    Int(weights[7]) *% Int(newest),
  )
}

// Returns the end of the run of slots that have the same basis as this one.
inline fn run_end(bases: [Basis], start: Int) -> Int {
  require 0 <= start < bases.size
  claim start < result <= bases.size, every at in start..result { bases[at] == bases[start] }

  basis = bases[start]
  start + (bases[start..].find_where(other => other != basis) else (bases.size - start))
}
