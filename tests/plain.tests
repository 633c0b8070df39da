// A slow reader that's written from FORMAT.md, a bit at a time. It shares no code with the package,
// so it catches a mistake that the real writer and reader have in common.

import crc

type Input { bytes: [u8], bit: Int = 0 }

data PlainFilter { limit: Int, weights: List<Int> }
data PlainLeader { gauge: Int, delay: Int, weight: Int }

data PlainPace { slots: Int = 1, first: Int = 0 }

// A gauge that has been read.
data Known { pace: PlainPace, readings: List<i32?> }

data PlainGauge {
  level: Int,
  pace: PlainPace,
  own: PlainFilter,
  leaders: List<PlainLeader>,
  shift: Int,
  led: PlainFilter,
  size: Int,
  checksum: Int,
}

// Returns each gauge's readings. It panics if the block isn't as FORMAT.md says.
pub fn read_block(bytes: [u8]) -> List<List<i32?>> {
  require bytes.starts_with("LGC\u{1}") or bytes.starts_with("LGC\u{2}")

  var input = Input { bytes, bit: 32 }
  header_size = input.number()
  header_end = input.bit / 8 + header_size
  check(bytes.le32(header_end) == crc.crc32(0, bytes[..header_end]))
  _ = [input.signed(), input.number()]
  (slot_count, max_chain) = (input.number(), input.number())
  gauges = List.filled_by(input.number(), _ => input.gauge(version: bytes[3]))
  check(input.bit == 8 * header_end)
  check(bytes.size == header_end + 4 + gauges.sum(gauge => gauge.size))
  check(gauges.all(gauge => gauge.level <= max_chain))
  check(gauges.any(gauge => gauge.pace.slots > 1) == (bytes[3] == 2))

  var known = gauges.map(gauge => Known { pace: gauge.pace, readings: [] })
  for level in 0..gauges.size {
    for at, gauge in gauges {
      if gauge.level != level { continue }
      section =
        bytes[header_end + 4 + gauges[..at].sum(each_gauge => each_gauge.size)..][..gauge.size]
      check(Int(crc.crc32(0, section)) == gauge.checksum)
      known[at].readings = read_section(section, gauge, slot_count, known)
    }
  }

  known.map(gauge => gauge.readings)
}

fn check(holds: Bool) {
  if not holds { panic("the block isn't as FORMAT.md says") }
}

fn change(readings: [i32?], slot: Int) -> Int? {
  if slot < 1 { return none }
  Int((try readings[slot]) -% (try readings[slot - 1]))
}

fn PlainPace.is_due(self, slot: Int) -> Bool { slot >= @first and (slot - @first) % @slots == 0 }

fn read_section(bytes: [u8], gauge: PlainGauge, slot_count: Int, others: [Known]) -> List<i32?> {
  every_slot = List.filled_by(slot_count, t => t)
  if gauge.pace.slots == 1 { return read_part(bytes, gauge, every_slot, others) }

  var input = Input { bytes }
  size = input.number()
  (extras, rest) = (bytes[input.bit / 8..][..size], bytes[input.bit / 8 + size..])
  bare = PlainGauge { ..gauge, own: PlainFilter { limit: 1, weights: [] }, leaders: [] }
  var readings = List<i32?>.filled(slot_count, none)
  if size > 0 { readings = read_part(extras, bare, every_slot, []) }

  due = every_slot.filter(t => gauge.pace.is_due(t))
  for i, reading in read_part(rest, gauge, due, others) {
    check(readings[due[i]] is none)
    readings[due[i]] = reading
  }

  readings
}

// Returns an item for each of the due slots, and `t` counts just those.
fn read_part(bytes: [u8], gauge: PlainGauge, due: [Int], others: [Known]) -> List<i32?> {
  slot_count = due.size
  var input = Input { bytes }
  run_count = input.number()
  var runs = input.list(run_count), present = List<Bool>()
  for i in 2..runs.size { runs[i] += runs[i - 2] }
  for i, length in runs + [slot_count - runs.sum()] { present.grow_by(length, i % 2 == 0) }

  slots = List.filled_by(slot_count, t => t)
  is_step = slots.map(t => t > 0 and present[t] and present[t - 1])
  leads = slots.map(t => if is_step[t] { lead(gauge, others, due[t]) } else { none })
  var jumps = input.list(slots.count(t => present[t] and not is_step[t])).reversed()
  var own_errors = input.list(slots.count(t => is_step[t] and leads[t] is none)).reversed()
  var led_errors = input.list(slots.count(t => leads[t] is not none)).reversed()
  check(input.bit == 8 * bytes.size)

  var readings = List<i32?>(), last = 0
  for t in slots {
    if not present[t] {
      readings.push(none)
      continue
    }

    is_led = leads[t] is not none
    filter = if is_led { gauge.led } else { gauge.own }
    var sum = 64 * (leads[t] else 0) + 2048
    for i, weight in filter.weights {
      past_change = change(readings, t - 1 - i) else continue
      past_lead = (if is_led { leads[t - 1 - i] } else { 0 }) else continue
      sum += weight * (64 * past_change - past_lead).clamp(-filter.limit, filter.limit)
    }

    stored = if not is_step[t] {
      jumps.pop()
    } else if is_led {
      led_errors.pop()
    } else {
      own_errors.pop()
    }

    prediction = if is_step[t] { sum.floor_div(4096) } else { 0 }
    last = i32.wrap(last + prediction + (stored else panic("each slot was counted")))
    readings.push(i32(last))
  }

  readings
}

// Returns none unless the step is led.
fn lead(gauge: PlainGauge, others: [Known], slot: Int) -> Int? {
  if gauge.leaders.is_empty() { return none }
  var sum = 0
  for leader in gauge.leaders {
    start = try level_of(others[leader.gauge], slot - gauge.pace.slots - leader.delay)
    end = try level_of(others[leader.gauge], slot - leader.delay)
    sum += leader.weight * (64 * Int(end.0 -% start.0) + end.1 - start.1)
  }

  sum.floor_div(1 << gauge.shift)
}

// Returns a reading, and the amount beyond it.
fn level_of(leader: Known, slot: Int) -> (i32, Int)? {
  var last_due = slot
  while last_due >= 0 and not leader.pace.is_due(last_due) { last_due -= 1 }
  reading = try try leader.readings.get(last_due)
  if last_due == slot { return (reading, 0) }
  next = try try leader.readings.get(last_due + leader.pace.slots)
  (reading, (64 * Int(next -% reading) * (slot - last_due)).floor_div(leader.pace.slots))
}

fn Input.gauge(edit self, version: u8) -> PlainGauge {
  name_size = @number()
  @bit += 8 * name_size
  var level = @number(), pace = PlainPace {}
  if version == 2 {
    if level % 2 == 1 { pace = PlainPace { slots: @number(), first: @number() } }
    level /= 2
  }

  own = @filter()
  leaders = List.filled_by(@bits(8), _ => PlainLeader {
    gauge: @number(),
    delay: @number(),
    weight: @signed(),
  })

  (shift, led) = if leaders.is_empty() { (0, own) } else { (@bits(8), @filter()) }
  PlainGauge { level, pace, own, leaders, shift, led, size: @number(), checksum: @bits(32) }
}

fn Input.filter(edit self) -> PlainFilter {
  limit = 1 << @bits(8)
  PlainFilter { limit, weights: List.filled_by(@bits(8), _ => @signed()) }
}

fn Input.list(edit self, count: Int) -> List<Int> {
  check(count <= 128 * @bytes.size)
  var codes = List.filled(count, 0)
  for start in 0..count by 64 {
    mode = @bits(5)
    if mode < 31 {
      for at in start..min(start + 64, count) { codes[at] = @rice(mode) }
    } else {
      while @bits(1) == 1 {
        position = @bits(6)
        codes[start + position] = @rice(0) + 1
      }
    }
  }

  @bit = @bit.round_up(8)
  codes.map(to_signed)
}

fn Input.rice(edit self, parameter: Int) -> Int {
  for zeros in 0..12 {
    if @bits(1) == 1 { return (zeros << parameter) + @bits(parameter) }
  }

  width = @bits(5) + 1
  @bits(width)
}

fn Input.bits(edit self, count: Int) -> Int {
  var value = 0
  for place in 0..count {
    value += Int((@bytes[@bit / 8] >> (@bit % 8)) & 1) << place
    @bit += 1
  }

  value
}

fn Input.number(edit self) -> Int {
  var value = 0, place = 0
  loop {
    value += @bits(7) << place
    place += 7
    if @bits(1) == 0 { return value }
  }
}

fn Input.signed(edit self) -> Int { to_signed(@number()) }

fn to_signed(code: Int) -> Int {
  if code % 2 == 0 { code / 2 } else { -(code + 1) / 2 }
}
