// Says what a track and its outline hold, and proves the facts that reading them back rests on.

part of track

// ## A track

// Whether this is what the readings are taken apart into.
pub spec fn Track.is_of(self, readings: [i32?]) -> Bool {
  @slot_count == readings.size
    and if @pace.stride == 1 {
      @has_due(readings)
    } else {
      @has_due(@pace.due_of(readings)) and @pace.has_extras(readings, @extras)
    }
}

pub spec fn can_be_extras(extras: [i32?], pace: Pace, slot_count: Int) -> Bool {
  extras.size == 0 or pace.stride > 1 and extras.size == slot_count
}

// Whether these are the readings of the due slots.
pub spec fn Track.has_due(self, readings: [i32?]) -> Bool {
  @slots.size == readings.size
    and @jumps == jumps_before(readings, readings.size)
    and every at in 0..readings.size {
      @slots[at] == slot_at(readings, at) and @changes[at] == change_at(readings, at)
    }
}

pub spec fn Track.due_reading(self, number: Int) -> i32? {
  if 0 <= number < @slots.size and @slots[number] is not :gap {
    @sum_before(number + 1)
  } else {
    none
  }
}

pub spec fn Track.are_due_readings(self, readings: [i32?]) -> Bool {
  readings.size == @slots.size
    and every number, reading in readings { reading == @due_reading(number) }
}

// Adds up the jumps and the changes.
spec fn Track.sum_before(self, end: Int) -> i32 {
  require 0 <= end <= @slots.size
  decreases end

  if end == 0 { return 0 }
  @sum_before(end - 1) +% match @slots[end - 1] {
    :gap => 0
    :restart => @jumps.get(restart_count(@slots[..end - 1])) else 0
    :step => @changes[end - 1]
  }
}

pub spec fn Track.changes_only_at_steps(self) -> Bool {
  every at in 0..@slots.size { @slots[at] is :step or @changes[at] == 0 }
}

spec fn steps_follow_readings(slots: [Slot]) -> Bool {
  every at in 0..slots.size {
    slots[at] is :gap or (slots[at] is :step) == (at > 0 and slots[at - 1] is not :gap)
  }
}

spec fn restart_count(slots: [Slot]) -> Int { slots.count(slot => slot is :restart) }

spec fn slot_at(readings: [i32?], at: Int) -> Slot {
  require 0 <= at < readings.size

  if readings[at] is none { return :gap }
  if at > 0 and readings[at - 1] is not none { :step } else { :restart }
}

spec fn last_before(readings: [i32?], end: Int) -> i32 {
  require 0 <= end <= readings.size
  decreases end

  if end == 0 { 0 } else { readings[end - 1] else last_before(readings, end - 1) }
}

spec fn difference_at(readings: [i32?], at: Int) -> i32 {
  require 0 <= at < readings.size

  last_before(readings, at + 1) -% last_before(readings, at)
}

spec fn change_at(readings: [i32?], at: Int) -> i32 {
  require 0 <= at < readings.size

  if slot_at(readings, at) is :step { difference_at(readings, at) } else { 0 }
}

spec fn jumps_before(readings: [i32?], end: Int) -> List<i32> {
  require 0 <= end <= readings.size
  decreases end

  if end == 0 { return [] }
  earlier = jumps_before(readings, end - 1)
  if slot_at(readings, end - 1) is :restart {
    earlier + [difference_at(readings, end - 1)]
  } else {
    earlier
  }
}

proof fn jumps_are_counted(readings: [i32?], slots: [Slot], end: Int) {
  require 0 <= end <= readings.size, slots.size == readings.size
  require every at in 0..slots.size { slots[at] == slot_at(readings, at) }
  decreases end
  claim jumps_before(readings, end).size == restart_count(slots[..end])

  if end > 0 { jumps_are_counted(readings, slots, end - 1) }
}

proof fn jumps_only_grow(readings: [i32?], middle: Int, end: Int) {
  require 0 <= middle <= end <= readings.size
  decreases end
  claim jumps_before(readings, middle).is_prefix_of(jumps_before(readings, end))

  if end > middle { jumps_only_grow(readings, middle, end - 1) }
}

proof fn jump_is_next(track: Track, readings: [i32?], at: Int) {
  require track.has_due(readings), 0 <= at < readings.size, track.slots[at] is :restart
  claim track.jumps.get(restart_count(track.slots[..at])) == difference_at(readings, at)

  jumps_are_counted(readings, track.slots, at)
  jumps_only_grow(readings, at + 1, readings.size)
}

// ## Its runs
// They're numbered from 0, and the odd ones are gaps. Those after the last are empty.

spec fn run_end(slots: [Slot], from: Int, is_gap: Bool) -> Int {
  require 0 <= from <= slots.size
  decreases slots.size - from
  claim from <= result <= slots.size, every at in from..result { (slots[at] is :gap) == is_gap }
  claim result == slots.size or (slots[result] is :gap) != is_gap

  if from == slots.size or (slots[from] is :gap) != is_gap { return from }
  run_end(slots, from + 1, is_gap)
}

spec fn run_start(slots: [Slot], number: Int) -> Int {
  decreases number
  claim 0 <= result <= slots.size
  claim if number > 0 and result < slots.size { (slots[result] is :gap) == (number % 2 == 1) }

  if number <= 0 {
    0
  } else {
    run_end(slots, run_start(slots, number - 1), (number - 1) % 2 == 1)
  }
}

spec fn run_length(slots: [Slot], number: Int) -> Int {
  claim 0 <= result <= slots.size
  claim if number > 0 and run_start(slots, number) < slots.size { result > 0 }

  run_start(slots, number + 1) - run_start(slots, number)
}

// The number of the run that reaches the last slot.
spec fn last_run(slots: [Slot], from: Int) -> Int {
  require from >= 0, from == 0 or run_start(slots, from) < slots.size
  decreases slots.size - run_start(slots, from) + Int(from == 0)
  claim from <= result <= from + slots.size - run_start(slots, from) - Int(from > 0)
  claim run_start(slots, result + 1) == slots.size
  claim every number in from..result { run_start(slots, number + 1) < slots.size }

  if run_start(slots, from + 1) == slots.size { from } else { last_run(slots, from + 1) }
}

spec fn run_count(slots: [Slot]) -> Int { last_run(slots, 0) }

spec fn stored_run(slots: [Slot], number: Int) -> Int {
  run_length(slots, number) - run_length(slots, number - 2)
}

spec fn stored_runs(slots: [Slot]) -> List<i32> {
  opaque

  claim result.size == run_count(slots)
  claim if slots.size <= max_slots {
    every i in 0..result.size { result[i] == stored_run(slots, i) }
  }

  range_list(0, run_count(slots)).map(i => i32.of(stored_run(slots, i)) else 0)
}

spec fn has_runs(slots: [Slot], due_count: Int, stored: [i32]) -> Bool {
  slots.size == due_count <= max_slots
    and steps_follow_readings(slots)
    and stored == stored_runs(slots)
}

spec fn run(length: Int, is_gap: Bool) -> List<Slot> {
  opaque

  claim result.size == max(length, 0)
  claim every at in 0..length { result[at] == run_slot(at, is_gap) }
  claim restart_count(result) == Int(length > 0 and not is_gap)

  if length <= 0 { [] } else { run(length - 1, is_gap) + [run_slot(length - 1, is_gap)] }
}

spec fn run_slot(at: Int, is_gap: Bool) -> Slot {
  if is_gap { :gap } else if at == 0 { :restart } else { :step }
}

spec fn can_add(slots: [Slot], is_gap: Bool) -> Bool {
  is_gap or slots.size == 0 or slots[slots.size - 1] is :gap
}

spec fn is_run(slots: [Slot], number: Int) -> Bool {
  slots[..run_start(slots, number + 1)]
    == slots[..run_start(slots, number)] + run(run_length(slots, number), number % 2 == 1)
}

// ## Its outline

pub spec fn Track.is_outlined_at(self, bytes: [u8], at: Int, due_count: Int) -> Bool {
  @slots.size == due_count <= max_slots and appears_at(bytes, @outline(), at)
}
