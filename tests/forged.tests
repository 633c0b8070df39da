// A block from someone else can have a header that `compress` would never write. Reading it should
// still take time and memory in proportion to its size.

import crc
import cursor
import lagged_gauge { Gauge, Series }
import leb128
import random
import tasks

data Forged { name: Text, leaders: List<Size> }

type LeaderCount = Int where 1 <= it <= 8
type Shape = chain | star | tree | scattered
type Reader = decompress | read_gauge | describe | dependencies

// Writes a block of one slot, which is a gap, by FORMAT.md. Every delay, weight and filter is 0,
// and each gauge has a level of its own, so its leaders have to come before it. With a slower
// pace, the block has a slot more than that pace, and they're all gaps.
fn forge(gauges: [Forged], pace: Size = 1) -> List<u8> {
  section: List<u8> = if pace == 1 { [1, 31] } else { [0, 1, 31] }
  slot_count = if pace == 1 { 1 } else { pace + 1 }
  var header = List<u8>()
  for number in [0, 1h.micros(), slot_count, gauges.size, gauges.size] {
    leb128.put(edit header, u64(number))
  }

  for level, gauge in gauges {
    cursor.put_length_prefixed(edit header, gauge.name)
    numbers: List<Int> = if pace == 1 { [level] } else { [2 * level + 1, pace, 0] }
    for number in numbers { leb128.put(edit header, u64(number)) }
    header.extend([0, 0, u8(gauge.leaders.size)])
    for leader in gauge.leaders {
      leb128.put(edit header, u64(leader))
      header.extend([0, 0])
    }

    if not gauge.leaders.is_empty() { header.extend([0, 0, 0]) }
    header.push(u8(section.size))
    header.put_le32(crc.crc32(0, section))
  }

  var bytes = concat(["LGC", [if pace == 1 { 1 } else { 2 }]])
  cursor.put_length_prefixed(edit bytes, header)
  bytes.put_le32(crc.crc32(0, bytes))
  for _ in gauges { bytes.extend(section) }
  bytes
}

// The first gauge's name is about as long as the rest of the header.
fn gauges_of(shape: Shape, count: Size, leader_count: LeaderCount, seed: Int) -> List<Forged> {
  var rng = random.new(seed)
  List.filled_by(count, at => {
    if at == 0 { return Forged { name: "x".repeat(20 * count), leaders: [] } }
    leaders = List<Size>.filled_by(leader_count, i => match shape {
      :chain => max(at - 1 - i, 0)
      :star => 0
      :tree => at / (2 + i)
      :scattered => at - 1 - rng.below(min(at, 50))
    })

    Forged { name: "{at}", leaders }
  })
}

// The name is the last gauge's. Each reader has to give its answer, and not just give up.
fn check_reader(reader: Reader, block: List<u8>, name: Str, slot_count: Size) {
  match reader {
    :decompress => expect lagged_gauge.decompress([block]).gauges.last()?.name == name
    :read_gauge =>
      expect lagged_gauge.read_gauge([block], name).readings == List<i32?>.filled(slot_count, none)
    :describe => expect lagged_gauge.describe(block).gauges.last()?.name == name
    :dependencies => expect lagged_gauge.dependencies(block, name).any(other => other[0] == 'x')
  }
}

// A test counts steps in place of time, so the limit is the same on every machine.
test "each reader's time and memory are in proportion to the header" (
  leader_count: LeaderCount,
  seed: u32,
) {
  count = 2000
  (pace, slot_count) = each<(Size, Size)>((1, 1), (2, 3))
  block = forge(gauges_of(each(Shape.all), count, leader_count, seed), pace)
  reader = each(Reader.all)
  limits = tasks.Limits { cpu: :total(1us * block.size / 10), memory: 64 * block.size }
  tasks.isolated(limits: limits, () => check_reader(reader, block, "{count - 1}", slot_count))
}

test "a long name with many followers doesn't fill the memory" {
  pond = Forged { name: "x".repeat(100_000), leaders: [] }
  block = forge([pond] + List.filled_by(1000, at => Forged { name: "{at}", leaders: [0] }))
  tasks.isolated(limits: tasks.Limits { memory: 16 << 20 }, () => {
    expect lagged_gauge.describe(block).gauges[1000].leaders[0].name == pond.name
  })
}

test "a block with a huge chain is soon found to be over max_readings" {
  block = forge(gauges_of(:chain, 20_000, 1, 0))
  tasks.isolated(limits: tasks.Limits { cpu: :total(100ms) }, () => {
    expect lagged_gauge.read_gauge([block], "19999", max_readings: 1000) fails :too_large
  })
}

test "max_readings counts the slots that aren't due" {
  block = forge(gauges_of(:chain, 2, 1, 0), pace: 999)
  expect lagged_gauge.decompress([block], max_readings: 2000) succeeds
  expect lagged_gauge.decompress([block], max_readings: 1999) fails :too_large
  expect lagged_gauge.read_gauge([block], "1", max_readings: 1999) fails :too_large
}

// Returns a block that has these gauges and no slots, which a forged block can come after.
fn empty_block(names: [Text]) -> List<u8> {
  gauges = names.map(name => Gauge { name, readings: [] })
  lagged_gauge.compress(Series { start: Moment.epoch(), interval: 1h, gauges })[0]
}

test "one block's gauges and another's slots are soon found to be over max_readings" {
  blocks = [empty_block(List.filled_by(100, at => "{at}")), forge([], pace: 50_000_000)]
  tasks.isolated(limits: tasks.Limits { cpu: :total(100ms), memory: 1 << 20 }, () => {
    expect lagged_gauge.decompress(blocks, max_readings: 100_000_000) fails :too_large
    expect lagged_gauge.read_gauge(blocks, "0", max_readings: 1_000_000) fails :too_large
  })
}

test "many blocks with no slots, each with a new gauge, are read in proportion to their size" {
  blocks = List.filled_by(4000, at => empty_block(["{at}"]))
  size = blocks.sum(block => block.size)
  tasks.isolated(limits: tasks.Limits { cpu: :total(1us * size / 10), memory: 64 * size }, () => {
    expect lagged_gauge.decompress(blocks, max_readings: 0).gauges.size == blocks.size
    expect lagged_gauge.read_gauge(blocks, "3999", max_readings: 0).readings == []
  })
}
