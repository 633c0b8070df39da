// Takes one gauge's readings apart into gaps and changes, which is the form that prediction needs.

must not panic

part proofs/track

import leb128
import ./pace { Pace }
import ./rice

// The length of a run of slots is stored in 32 bits.
pub const max_slots = (1 << 31) - 1

// A `restart` is a reading with none in the due slot before it, so only a `step` has a change.
pub type Slot = gap | restart | step

pub type Track {
  pub readonly pace: Pace = Pace {},

  // This counts all the month's slots, and `slots` and `changes` have an item for each that's due.
  pub readonly slot_count: Size,
  pub readonly slots: List<Slot> = [],

  // At a step, this is the reading less the one before it, and elsewhere it's 0. Differences wrap,
  // so that any two readings have one that fits in 32 bits.
  pub changes: List<i32> = [],

  // For each restart, this is the reading less the last one before the gap, or less 0.
  pub readonly jumps: List<i32> = [],

  // The readings that weren't due. This has an item for every slot, or else it's empty.
  pub readonly extras: List<i32?> = [],
} where changes.size == slots.size
  claim steps_follow_readings(@slots), @jumps.size == restart_count(@slots)
  claim @slots.size == @pace.due_count(@slot_count), can_be_extras(@extras, @pace, @slot_count)

pub fn Track.at_pace(readings: [i32?], pace: Pace) -> Track {
  claim result.is_of(readings), result.changes_only_at_steps(), result.pace == pace

  if pace.stride == 1 { return Track.of(readings) }
  due = Track.of(pace.due_readings(readings))
  Track { ..due, pace, slot_count: readings.size, extras: pace.extra_readings(readings) }
}

// Returns a track with a pace of one slot.
pub fn Track.of(readings: [i32?]) -> Track {
  claim result.is_of(readings), result.changes_only_at_steps(), result.pace == Pace {}

  var slots = List.filled(readings.size, Slot.gap), changes = List.filled(readings.size, i32(0))
  var jumps = List<i32>(), last = i32(0), follows_reading = false
  for at, reading in readings {
    invariant last == last_before(readings, at), jumps == jumps_before(readings, at)
    invariant follows_reading == (at > 0 and readings[at - 1] is not none)
    invariant every k in 0..at {
      slots[k] == slot_at(readings, k) and changes[k] == change_at(readings, k)
    }

    if reading is some(value) {
      if follows_reading {
        slots[at] = :step
        changes[at] = value -% last
      } else {
        slots[at] = :restart
        jumps.push(value -% last)
      }

      last = value
    }

    follows_reading = reading is not none
  }

  Track { slot_count: readings.size, slots, changes, jumps }
}

// Returns a reading or a gap for every slot of the month.
pub fn Track.readings(self) -> List<i32?> {
  claim result.size == @slot_count
  claim every original: List<i32?> {
    if @is_of(original) { result == original }
  }

  due = @due_readings()
  if @pace.stride == 1 { return due }
  readings = @pace.join(due, @extras, @slot_count)
  prove every original: List<i32?> {
    if @is_of(original) { readings == original }
  } by {
    pace.split_loses_nothing(@pace, readings, original, @extras)
  }

  readings
}

pub fn Track.due_readings(self) -> List<i32?> {
  claim @are_due_readings(result)
  claim every original: List<i32?> {
    if @has_due(original) { result == original }
  }

  var readings = List<i32?>.filled(@slots.size, none), last = i32(0), restarts = 0
  for at, slot in @slots {
    invariant readings.size == @slots.size, restarts == restart_count(@slots[..at])
    invariant last == @sum_before(at)
    invariant every k, reading in readings {
      reading == if k < at { @due_reading(k) } else { none }
    }

    invariant every original: List<i32?> {
      if @has_due(original) {
        last == last_before(original, at) and every k in 0..at { readings[k] == original[k] }
      }
    }

    prove every original: List<i32?> {
      if @has_due(original) and slot is :restart {
        last +% @jumps[restarts] == last_before(original, at + 1)
      }
    } by {
      jump_is_next(self, original, at)
    }

    match slot {
      :gap => continue
      :restart => {
        last +%= @jumps[restarts]
        restarts += 1
      }
      :step => last +%= @changes[at]
    }

    readings[at] = last
  }

  readings
}

// The bytes of the track's outline, which says which due slots have readings, and gives the jumps.
pub spec fn Track.outline(self) -> List<u8> {
  leb128.encoding(run_count(@slots)) + rice.encoding(stored_runs(@slots)) + rice.encoding(@jumps)
}

pub fn Track.put_outline(self, edit out: List<u8>) {
  require @slots.size <= max_slots
  claim out == old out + @outline()

  lengths = run_lengths(@slots)
  leb128.put(edit out, u64(lengths.size))
  rice.put(edit out, lengths)
  rice.put(edit out, @jumps)
}

// Reads an outline from the byte `at`, and moves `at` past it. The track is whole but for its
// changes, which are all 0.
pub fn Track.read_outline(
  bytes: [u8],
  edit at: Int,
  slot_count: Size,
  pace: Pace,
  take extras: List<i32?>,
) -> Track? {
  proved require can_be_extras(extras, pace, slot_count)
  claim if result is some(track) {
    0 <= at <= bytes.size
      and track.slot_count == slot_count
      and track.pace == pace
      and track.extras == extras
      and every change in track.changes { change == 0 }
  }

  claim every written: Track {
    if written.is_outlined_at(bytes, old at, pace.due_count(slot_count)) {
      result is some(track)
        and track.slots == written.slots
        and track.jumps == written.jumps
        and at == old at + written.outline().size
    }
  }

  due_count = pace.due_count(slot_count)
  count = try Size.of(try leb128.read(bytes, edit at))
  if count > due_count { return none }
  stored = try rice.read_numbers(bytes, edit at, count)

  (slots, restarts) = try slots_of_runs(stored, due_count)
  jumps = try rice.read_numbers(bytes, edit at, restarts)
  Track { pace, slot_count, changes: List.filled(slots.size, 0), slots, jumps, extras }
}

// Runs of readings and of gaps alternate. The first may be empty, and the last isn't stored.
fn run_lengths(slots: [Slot]) -> List<i32> {
  require slots.size <= max_slots
  claim result == stored_runs(slots)

  var lengths = List<i32>(), at = 0
  if slots.first() is some(:gap) { lengths.push(0) }
  while at < slots.size {
    invariant lengths.size <= run_count(slots), at == run_start(slots, lengths.size)
    invariant at == slots.size or (slots[at] is :gap) == (lengths.size % 2 == 1)
    invariant at < slots.size or slots.is_empty()

    is_gap = slots[at] is :gap
    rest = slots[at + 1..]
    length = 1 + (rest.find_where(slot => (slot is :gap) != is_gap) else rest.size)
    prove at + length == run_end(slots, at, is_gap)
    if at + length == slots.size { break }
    lengths.push(i32(length))
    at += length
  }

  // Each run is compared with the last of its kind, so that a regular pattern costs very little.
  for i in reverse 2..lengths.size {
    invariant lengths.size == run_count(slots)
    invariant every k in 0..lengths.size {
      lengths[k] == if k < i { run_length(slots, k) } else { stored_run(slots, k) }
    }

    lengths[i] -= lengths[i - 2]
  }

  lengths
}

// Undoes `run_lengths`, and counts the restarts too.
fn slots_of_runs(stored: [i32], due_count: Size) -> (List<Slot>, Size)? {
  claim if result is some((slots, restarts)) {
    slots.size == due_count and steps_follow_readings(slots) and restarts == restart_count(slots)
  }

  claim every written: List<Slot> {
    if has_runs(written, due_count, stored) { result is some((slots, _)) and slots == written }
  }

  var slots = List<Slot>(), restarts: Size = 0, previous = i32(0), before_previous = i32(0)
  for i, difference in stored {
    invariant steps_follow_readings(slots),
      restarts == restart_count(slots),
      can_add(slots, i % 2 == 1)
    invariant every written: List<Slot> {
      if has_runs(written, due_count, stored) {
        slots == written[..run_start(written, i)]
          and previous == run_length(written, i - 1)
          and before_previous == run_length(written, i - 2)
      }
    }

    prove every written: List<Slot> {
      if has_runs(written, due_count, stored) {
        is_run(written, i) and difference == stored_run(written, i)
      }
    }

    length = try difference.checked_add(before_previous)
    (previous, before_previous) = (length, previous)
    if i == 0 and length == 0 { continue }
    if not 0 < length < due_count - slots.size { return none }
    restarts += add_run(edit slots, length, is_gap: i % 2 == 1)
  }

  if due_count > 0 {
    prove every written: List<Slot> {
      if has_runs(written, due_count, stored) { is_run(written, stored.size) }
    }

    restarts += add_run(edit slots, due_count - slots.size, is_gap: stored.size % 2 == 1)
  }

  (slots, restarts)
}

// Returns the number of restarts that it added.
fn add_run(edit slots: List<Slot>, length: Size, is_gap: Bool) -> Size {
  require length > 0
  claim slots == old slots + run(length, is_gap), result == Int(not is_gap)
  claim restart_count(slots) == restart_count(old slots) + result
  claim if steps_follow_readings(old slots) and can_add(old slots, is_gap) {
    steps_follow_readings(slots) and can_add(slots, not is_gap)
  }

  slots.push(if is_gap { :gap } else { :restart })
  slots.grow_by(length - 1, if is_gap { :gap } else { :step })
  Int(not is_gap)
}
