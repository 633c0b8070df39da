// Says in which of a month's slots a gauge is due to be read.

must not panic

import ./track { max_slots }

pub type Stride = Int where 1 <= it <= max_slots

// A reading is due in the slot `first`, and every `stride` slots from there on.
pub data Pace { stride: Stride = 1, first: Size = 0 } where first < stride

// Whether a block of that many slots can have this pace.
pub fn Pace.fits(self, slot_count: Size) -> Bool { @stride == 1 or @stride < slot_count }

pub spec fn Pace.is_due(self, at: Int) -> Bool { at % @stride == @first }

// The due slots are numbered from 0.
pub spec fn Pace.slot(self, number: Int) -> Int { @first + number * @stride }

pub fn Pace.due_count(self, slot_count: Size) -> Size {
  claim result <= slot_count, @slot(result - 1) < slot_count <= @slot(result)

  (slot_count - @first).ceil_div(@stride)
}

pub spec fn Pace.due_of(self, readings: [i32?]) -> List<i32?> {
  opaque

  claim @slot(result.size - 1) < readings.size <= @slot(result.size)
  claim every number, reading in result { reading == readings[@slot(number)] }

  range_list(0, (readings.size - @first).ceil_div(@stride)).map(number => readings[@slot(number)])
}

// Returns the readings of the due slots, with a gap for each that was missed.
pub fn Pace.due_readings(self, readings: [i32?]) -> List<i32?> {
  claim result == @due_of(readings), result.size == @due_count(readings.size)

  List<i32?>.filled_by(@due_count(readings.size), number => readings[@first + number * @stride])
}

// Returns the readings that weren't due, each in its own slot, or an empty list if there are none.
pub fn Pace.extra_readings(self, readings: [i32?]) -> List<i32?> {
  claim result.size == 0 or result.size == readings.size, @has_extras(readings, result)

  var extras = copy readings
  for number in 0..@due_count(readings.size) { extras[@first + number * @stride] = none }
  if extras.all(reading => reading is none) { [] } else { extras }
}

pub spec fn Pace.has_extras(self, readings: [i32?], extras: [i32?]) -> Bool {
  every at, reading in readings {
    @is_due(at) or reading == if at < extras.size { extras[at] } else { none }
  }
}

// Undoes `due_readings` and `extra_readings`.
pub fn Pace.join(self, due: [i32?], extras: [i32?], slot_count: Size) -> List<i32?> {
  proved require due.size == @due_count(slot_count), extras.size == 0 or extras.size == slot_count
  claim result.size == slot_count, @has_extras(result, extras)
  claim every number, reading in due { reading == result[@slot(number)] }

  var readings = if extras.is_empty() { List<i32?>.filled(slot_count, none) } else { copy extras }
  for number, reading in due { readings[@first + number * @stride] = reading }
  readings
}

// Lists with the same due readings and the same extra ones are the same.
pub proof fn split_loses_nothing(pace: Pace, a: [i32?], b: [i32?], extras: [i32?]) {
  require a.size == b.size, pace.has_extras(a, extras), pace.has_extras(b, extras)
  require every number, reading in pace.due_of(b) { reading == a[pace.slot(number)] }
  claim a == b

  prove every at in 0..a.size { a[at] == b[at] } by {
    if pace.is_due(at) {
      prove at == pace.slot(at / pace.stride), 0 <= at / pace.stride < pace.due_of(b).size
    }
  }
}
