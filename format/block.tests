import ./model { Filter, Leader }

const names: [Str; 4] = ["toe", "pond", "crest", "weir"]
const slot_count = 70

fn sample_readings(gauge: Int) -> List<i32?> {
  List<i32?>.filled_by(slot_count, at => {
    if at % 23 == gauge { none } else { i32((at * at * (gauge + 3)) % 41 * (at / 9)) }
  })
}

fn following(level: Size, gauge: Size) -> Node {
  filter = Filter { weights: [30, -9, 0, 0, 0, 0, 0, 2], limit_bits: 12 }
  leaders: List<Leader> = [Leader { gauge, delay: 3, weight: 5 }]
  Node { level, model: Model { own: filter, leaders, shift: 2, led: filter } }
}

// The toe follows the crest, and the crest and the weir follow the pond. In version 2, the toe and
// the pond have slower paces, so most of their readings are extra.
fn sample(version: Version) -> List<u8> {
  paces = [Pace { stride: 5, first: 4 }, Pace { stride: 2 }, Pace {}, Pace {}]
  nodes = [following(2, 2), Node { level: 0, model: Model {} }, following(1, 1), following(1, 1)]
  encode(
    Schedule.of(Moment.epoch(), 1h, slot_count) else panic("the sample's schedule is valid"),
    names,
    Network.of(nodes, 2) else panic("the sample's network is valid"),
    List.filled_by(
      4,
      gauge => Track.at_pace(
        sample_readings(gauge),
        if version == 2 { paces[gauge] } else { Pace {} },
      ),
    ),
  )
}

fn all_readings(bytes: [u8]) -> List<List<i32?>> { Block.open(bytes).read_all() }

// Returns where each gauge's section starts, and then the block's size.
fn section_bounds(bytes: [u8]) -> List<Int> {
  entries = Block.open(bytes).entries
  List.filled_by(5, gauge => bytes.size - entries[gauge..].sum(entry => entry.section.size))
}

// Makes the header's checksum match again, as a forger would.
fn reseal(edit bytes: [u8], header_end: Int) {
  bytes.store_le32(header_end - 4, crc.crc32(0, bytes[..header_end - 4]))
}

test "a block gives back every gauge, together or one at a time" {
  bytes = sample(each(1, 2))
  block = Block.open(bytes)
  expect block.read_all() == List.filled_by(4, sample_readings)
  for gauge, name in names {
    expect block.find(name) == gauge and block.read_one(gauge) == sample_readings(gauge)
  }
}

test "a ruined section stops just its gauge and those that depend on it" {
  (ruined, stopped) = each<(Int, List<Int>)>((0, [0]), (1, [0, 1, 2, 3]), (2, [0, 2]), (3, [3]))
  var bytes = sample(each(1, 2))
  bounds = section_bounds(bytes)
  bytes[bounds[ruined]..bounds[ruined + 1]].fill(0xff)

  block = Block.open(bytes)
  for gauge in 0..4 {
    if stopped.has(gauge) {
      expect block.read_one(gauge) fails :bad_section(name) and name == names[ruined]
    } else {
      expect block.read_one(gauge) == sample_readings(gauge)
    }
  }
}

test "any flipped bit is noticed" {
  var bytes = sample(each(1, 2))
  for bit in 0..bytes.size * 8 {
    bytes[bit / 8] ^= u8(1) << (bit % 8)
    expect all_readings(bytes) fails _
    bytes[bit / 8] ^= u8(1) << (bit % 8)
  }
}

test "a failure says what's wrong" {
  bytes = sample(each(1, 2))
  for size in 3..bytes.size { expect Block.open(bytes[..size]) fails :wrong_size }
  expect Block.open(bytes + [0]) fails :wrong_size
  expect Block.open("time,toe,pond") fails :not_a_block
  expect Block.open(concat(["LGC", [3]])) fails :unknown_version(3)
  expect Block.open(concat(["LGC", [0]])) fails :unknown_version(0)
}

test "a forged header with a cycle, a long chain or a repeated name is refused" {
  var bytes = sample(1)
  header_end = section_bounds(bytes)[0]
  toe = try bytes.find_bytes("toe")

  // The toe's name is followed by its level, its own filter of 10 bytes, a count and its leader.
  (at, was, forged) = each<(Int, Str, Str)>(
    (toe + 15, "\u{2}", "\u{0}"),
    (toe - 3, "\u{2}", "\u{1}"),
    (try bytes.find_bytes("weir"), "weir", "pond"),
  )

  expect bytes[at..].starts_with(was)
  bytes[at..at + forged.size].copy_from(forged)
  reseal(edit bytes, header_end)
  expect Block.open(bytes) fails :bad_header
}

test "a block is only in version 2 if a gauge has a slower pace" {
  expect sample(1).starts_with("LGC\u{1}") and sample(2).starts_with("LGC\u{2}")
  expect Block.open(sample(2)).entries.map(entry => entry.pace.stride) == [5, 2, 1, 1]
}

test "a forged pace that's too fast, too slow or first due too late is refused" {
  var bytes = sample(2)
  header_end = section_bounds(bytes)[0]

  // The toe's name is followed by its level, its stride and its first due slot.
  at = (try bytes.find_bytes("toe")) + 4
  expect bytes[at..at + 2] == [5, 4]
  bytes[at..at + 2].copy_from(each<[u8; 2]>([0, 0], [1, 0], [slot_count, 4], [5, 5]))
  reseal(edit bytes, header_end)
  expect Block.open(bytes) fails :bad_header
}

test "a forged block is refused, or gives a reading or a gap for every slot" (
  edits: List<(u16, u8)>,
) {
  original = sample(each(1, 2))
  bounds = section_bounds(original)
  var bytes = copy original
  for (at, value) in edits.first_items(3) { bytes[Int(at) * 7 % bytes.size] = value }
  for gauge, entry in Block.open(original).entries {
    at = try original.find_bytes(entry.checksum.le_bytes())
    bytes.store_le32(at, crc.crc32(0, bytes[bounds[gauge]..bounds[gauge + 1]]))
  }

  reseal(edit bytes, bounds[0])
  block = Block.open(bytes) catch _ { return }
  gauges = block.read_all() catch _ { return }
  expect gauges.all(readings => readings.size == block.schedule.slot_count)
}
