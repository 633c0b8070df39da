// Takes one gauge's readings apart into gaps and changes, which is the form that prediction needs.

import leb128
import ./rice

// The length of a run of slots is stored in 32 bits.
pub const max_slots = (1 << 31) - 1

// A `restart` is a reading with none just before it, so only a `step` has a change.
pub type Slot = gap | restart | step

pub data Track {
  slots: List<Slot> = [],

  // At a step, this is the reading less the one before it, and elsewhere it's 0. Differences wrap,
  // so that any two readings have one that fits in 32 bits.
  changes: List<i32> = [],

  // For each restart, this is the reading less the last one before the gap, or less 0.
  jumps: List<i32> = [],
} where changes.size == slots.size

pub fn Track.of(readings: [i32?]) -> Track {
  var slots = List.filled(readings.size, Slot.gap), changes = List.filled(readings.size, i32(0))
  var jumps = List<i32>(), last = i32(0), follows_reading = false
  for at, reading in readings {
    if reading is some(value) {
      if follows_reading {
        slots[at] = :step
        changes[at] = value -% last
      } else {
        slots[at] = :restart
        jumps.push(value -% last)
      }

      last = value
    }

    follows_reading = reading is not none
  }

  Track { slots, changes, jumps }
}

pub fn Track.readings(self) -> List<i32?> {
  var readings = List<i32?>.filled(@slots.size, none), last = i32(0), restarts = 0
  for at, slot in @slots {
    match slot {
      :gap => continue
      :restart => {
        last +%= @jumps[restarts]
        restarts += 1
      }
      :step => last +%= @changes[at]
    }

    readings[at] = last
  }

  readings
}

// Appends the track's outline, which is everything but its changes.
pub fn Track.put_outline(self, edit out: List<u8>) {
  require @slots.size <= max_slots

  // Runs of readings and of gaps alternate. The first may be empty, and the last isn't stored.
  var lengths = List<i32>(), at = 0
  loop {
    is_gap = lengths.size % 2 == 1
    length = @slots[at..].find_where(slot => (slot is :gap) != is_gap) else break
    lengths.push(i32(length))
    at += length
  }

  // Each run is compared with the last of its kind, so that a regular pattern costs very little.
  for i in reverse 2..lengths.size { lengths[i] -= lengths[i - 2] }
  leb128.put(edit out, u64(lengths.size))
  rice.put(edit out, lengths)
  rice.put(edit out, @jumps)
}

// Reads an outline from the byte `at`, and moves `at` past it. The track's changes are all 0.
pub fn Track.read_outline(bytes: [u8], edit at: Int, slot_count: Size) -> Track? {
  run_count = try Size.of(try leb128.read(bytes, edit at))
  if run_count > slot_count { return none }
  var lengths = try rice.read_numbers(bytes, edit at, run_count)

  var slots = List<Slot>(), restarts = 0
  for i in 0..run_count {
    if i >= 2 { lengths[i] = try lengths[i].checked_add(lengths[i - 2]) }
    if i == 0 and lengths[i] == 0 { continue }
    if not 0 < lengths[i] < slot_count - slots.size { return none }
    restarts += add_run(edit slots, lengths[i], is_gap: i % 2 == 1)
  }

  if slot_count > 0 {
    restarts += add_run(edit slots, slot_count - slots.size, is_gap: run_count % 2 == 1)
  }

  jumps = try rice.read_numbers(bytes, edit at, restarts)
  Track { changes: List.filled(slots.size, 0), slots, jumps }
}

// Returns the number of restarts that it added.
fn add_run(edit slots: List<Slot>, length: Size, is_gap: Bool) -> Int {
  slots.push(if is_gap { :gap } else { :restart })
  slots.grow_by(length - 1, if is_gap { :gap } else { :step })
  Int(not is_gap)
}
