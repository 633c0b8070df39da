// Writes and reads a section, which holds one gauge's outline and the errors of its predictions.
//
// Wherever a function takes `tracks`, they're indexed by gauge, and only the leaders' are read.

import ./model { Filter, Model, fraction_bits, order }
import ./rice
import ./track { Track }

const one = 1 << fraction_bits

// Says what each slot's change is predicted from. Only a step has a change.
pub type Basis = nothing | own_past | leaders

// Both lists have an item for each slot. An error is a change less its prediction.
pub data Errors { bases: List<Basis>, values: List<i32> } where values.size == bases.size

// A step is predicted from the leaders only if every one of them has a step at its delay.
pub simd fn bases(model: Model, track: Track, tracks: [Track]) -> List<Basis> {
  size = track.slots.size
  best: Basis = if model.leaders.is_empty() { :own_past } else { :leaders }
  var bases = List.filled(size, Basis.nothing)
  for at in 0..size {
    bases[at] = if track.slots[at] is :step { best } else { :nothing }
  }

  for leader in model.leaders {
    delay = min(leader.delay, size)
    for edit basis in bases[..delay] { basis = fall_back(basis) }
    edit later = bases[delay..]
    slots = tracks[leader.gauge].slots[..later.size]
    for at in 0..later.size {
      later[at] = if slots[at] is :step { later[at] } else { fall_back(later[at]) }
    }
  }

  bases
}

inline fn fall_back(basis: Basis) -> Basis {
  if basis is :leaders { :own_past } else { basis }
}

pub simd fn errors(model: Model, track: Track, tracks: [Track]) -> Errors {
  size = track.slots.size
  slot_bases = bases(model, track, tracks)
  leads = lead_changes(model, size, tracks)

  // Each list starts with zeros for the slots before the first.
  var own_past = List.filled(order + size, i32(0)), led_past = List.filled(order + size, i32(0))
  for at in 0..size {
    own_past[order + at] = leftover(model.own, track.changes[at], 0)
    left = leftover(model.led, track.changes[at], leads[at])
    led_past[order + at] = if slot_bases[at] is :leaders { left } else { 0 }
  }

  var values = List.filled(size, i32(0))
  each_run(slot_bases, (basis, start, end) => {
    edit run = values[start..end]
    changes = track.changes[start..end]
    match basis {
      :nothing => {}
      :own_past => subtract(model.own, own_past[start..], _ => 0, changes, edit run)
      :leaders => {
        run_leads = leads[start..end]
        subtract(model.led, led_past[start..], at => run_leads[at], changes, edit run)
      }
    }
  })

  Errors { bases: slot_bases, values }
}

// The two kinds of error are coded apart, since those without leaders tend to be much larger.
pub simd fn Errors.put(self, edit out: List<u8>) {
  for wanted in [Basis.own_past, :leaders] {
    var chosen = List<i32>()
    each_run(@bases, (basis, start, end) => {
      if basis == wanted { chosen.extend(@values[start..end]) }
    })

    rice.put(edit out, chosen)
  }
}

pub fn encode(model: Model, track: Track, tracks: [Track]) -> List<u8> {
  var bytes = List<u8>()
  track.put_outline(edit bytes)
  errors(model, track, tracks).put(edit bytes)
  bytes
}

// Returns none if the bytes aren't exactly a section of that many slots.
pub simd fn decode(bytes: [u8], slot_count: Size, model: Model, tracks: [Track]) -> Track? {
  var at = 0
  var track = try Track.read_outline(bytes, edit at, slot_count)
  slot_bases = bases(model, track, tracks)
  own_errors = try rice.read_numbers(bytes, edit at, slot_bases.count(basis => basis is :own_past))
  led_errors = try rice.read_numbers(bytes, edit at, slot_bases.count(basis => basis is :leaders))
  if at != bytes.size { return none }

  leads = lead_changes(model, slot_count, tracks)
  var own_used = 0, led_used = 0
  each_run(slot_bases, (basis, start, end) => {
    var past = [i32(0); order]
    match basis {
      :nothing => {}
      :own_past => {
        for age in 0..min(order, start) {
          past[age] = leftover(model.own, track.changes[start - 1 - age], 0)
        }

        restore(model.own, past, _ => 0, own_errors[own_used..], edit track.changes[start..end])
        own_used += end - start
      }
      :leaders => {
        for age in 0..min(order, start) {
          slot = start - 1 - age
          if slot_bases[slot] is :leaders {
            past[age] = leftover(model.led, track.changes[slot], leads[slot])
          }
        }

        run_leads = leads[start..end]
        edit changes = track.changes[start..end]
        restore(model.led, past, i => run_leads[i], led_errors[led_used..], edit changes)
        led_used += end - start
      }
    }
  })

  track
}

// Returns the change that the leaders predict for each slot, in 64ths.
//
// The ranges in a Model keep this and the sums below from overflowing. They're written with
// wrapping operators because a guard would stop the loops from being vectorized.
simd fn lead_changes(model: Model, size: Size, tracks: [Track]) -> List<Int> {
  var leads = List.filled(size, 0)
  for leader in model.leaders {
    edit later = leads[min(leader.delay, size)..]
    changes = tracks[leader.gauge].changes[..later.size]
    weight = i32(leader.weight * one)
    for at in 0..later.size { later[at] +%= Int(weight) * Int(changes[at]) }
  }

  for edit lead in leads { lead >>= model.shift }
  leads
}

inline fn leftover(filter: Filter, change: i32, lead: Int) -> i32 {
  limit = 1 << filter.limit_bits
  i32((Int(change) * one -% lead).clamp(-limit, limit))
}

// `past` is the filter's weighted sum of leftovers. The result wraps, as a change does.
inline fn predict(lead: Int, past: Int) -> i32 {
  i32.wrap((lead *% one +% one * one / 2 +% past) >> (2 * fraction_bits))
}

// Finds a run's errors. `leftovers` starts `order` slots before the run.
inline fn subtract(
  filter: Filter,
  leftovers: [i32],
  lead: fn(Int) -> Int,
  changes: [i32],
  edit errors: [i32],
) {
  require errors.size == changes.size, leftovers.size >= order + changes.size

  for at in 0..changes.size {
    var past = 0
    for age in 0..order {
      past +%= Int(filter.weights[age]) * Int(leftovers[at + order - 1 - age])
    }

    errors[at] = changes[at] -% predict(lead(at), past)
  }
}

// Finds a run's changes. `before` has the leftovers before the run, newest first.
inline fn restore(
  filter: Filter,
  before: [i32; order],
  lead: fn(Int) -> Int,
  errors: [i32],
  edit changes: [i32],
) {
  require errors.size >= changes.size

  // Each slot has to wait for the one before. So a leftover is added to the sums of all the slots
  // that it affects as soon as it's known, and the next slot waits for just one multiplication.
  var sums: Sums = (0, 0, 0, 0, 0, 0, 0, 0)
  for age in reverse 0..order { sums = advance(sums, filter, before[age]) }
  for at in 0..changes.size {
    change = errors[at] +% predict(lead(at), sums.0)
    changes[at] = change
    sums = advance(sums, filter, leftover(filter, change, lead(at)))
  }
}

// What the leftovers so far add to each of the next `order` slots. An array would be put in a
// vector, which is slower to get the first sum out of.
type Sums = (Int, Int, Int, Int, Int, Int, Int, Int)

inline fn advance(sums: Sums, filter: Filter, newest: Int) -> Sums {
  weights = filter.weights
  (
    sums.1 +% Int(weights[0]) *% newest,
    sums.2 +% Int(weights[1]) *% newest,
    sums.3 +% Int(weights[2]) *% newest,
    sums.4 +% Int(weights[3]) *% newest,
    sums.5 +% Int(weights[4]) *% newest,
    sums.6 +% Int(weights[5]) *% newest,
    sums.7 +% Int(weights[6]) *% newest,
    Int(weights[7]) *% newest,
  )
}

// Calls `visit` with the basis, the start and the end of each run of slots that share a basis.
inline fn each_run(bases: [Basis], visit: fn(Basis, Int, Int)) {
  var start = 0
  while start < bases.size {
    basis = bases[start]
    length = bases[start..].find_where(other => other != basis) else (bases.size - start)
    visit(basis, start, start + length)
    start += length
  }
}
