fn outline(readings: [i32?]) -> List<u8> {
  var bytes = List<u8>()
  Track.of(readings).put_outline(edit bytes)
  bytes
}

fn outline_of_runs(stored: [i32]) -> List<u8> {
  var bytes: List<u8> = [u8(stored.size)]
  rice.put(edit bytes, stored)
  rice.put(edit bytes, List.filled(8, i32(1)))
  bytes
}

test "readings become gaps, jumps and changes" {
  expect Track.of([none, 10, 12, 11, none, none, 20]) == Track {
    slot_count: 7,
    slots: [:gap, :restart, :step, :step, :gap, :gap, :restart],
    changes: [0, 0, 2, -1, 0, 0, 0],
    jumps: [10, 9],
  }
}

test "a track gives back its readings" (readings: List<i32?>) {
  expect Track.of(readings).readings() == readings
}

test "at a slower pace, only the due slots have changes" {
  pace = Pace { stride: 2, first: 1 }
  expect Track.at_pace([none, 10, 99, 12, none, none, none, 20], pace) == Track {
    pace,
    slot_count: 8,
    slots: [:restart, :step, :gap, :restart],
    changes: [0, 2, 0, 0],
    jumps: [10, 8],
    extras: [none, none, 99, none, none, none, none, none],
  }
}

test "a track gives back its readings at any pace" (readings: List<i32?>, drawn: u8) {
  stride = each(1, 2, 3, 50)
  pace = Pace { stride, first: Int(drawn) % stride }
  expect Track.at_pace(readings, pace).readings() == readings
}

test "an outline has everything but the changes" (readings: List<i32?>) {
  bytes = outline(readings)
  var at = 0
  track = try Track.read_outline(bytes, edit at, readings.size, Pace {}, [])
  expect track == Track { ..Track.of(readings), changes: List.filled(readings.size, 0) }
  expect at == bytes.size
}

test "so does one at a slower pace" (readings: List<i32?>) {
  written = Track.at_pace(readings, Pace { stride: 3, first: 1 })
  var bytes = List<u8>(), at = 0
  written.put_outline(edit bytes)
  track = try Track.read_outline(bytes, edit at, readings.size, written.pace, written.extras)
  expect track == Track { ..written, changes: List.filled(written.slots.size, 0) }
}

test "a regular pattern of gaps costs very little" {
  expect outline(List<i32?>.filled_by(4000, i => if i % 4 == 0 { 7 } else { none })).size < 50
}

test "runs that are empty, negative or too long are refused" {
  stored = each<List<i32>>([-1], [2, 0], [10], [4, 6], [2, 2, -2], [2, 2, i32.max_value()])
  var at = 0
  expect Track.read_outline(outline_of_runs(stored), edit at, 10, Pace {}, []) is none
}
