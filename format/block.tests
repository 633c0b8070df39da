import ./model { Filter, Leader }

const names: [Str; 4] = ["toe", "pond", "crest", "weir"]
const slot_count = 70

fn sample_readings(gauge: Int) -> List<i32?> {
  List<i32?>.filled_by(slot_count, at => {
    if at % 23 == gauge { none } else { i32((at * at * (gauge + 3)) % 41 * (at / 9)) }
  })
}

fn following(level: Size, gauge: Size) -> Node {
  filter = Filter { weights: [30, -9, 0, 0, 0, 0, 0, 2], limit_bits: 12 }
  leaders: List<Leader> = [Leader { gauge, delay: 3, weight: 5 }]
  Node { level, model: Model { own: filter, leaders, shift: 2, led: filter } }
}

// The toe follows the crest, and the crest and the weir follow the pond.
fn sample() -> List<u8> {
  nodes = [following(2, 2), Node { level: 0, model: Model {} }, following(1, 1), following(1, 1)]
  encode(
    Schedule.of(Moment.epoch(), 1h, slot_count) else panic("the sample's schedule is valid"),
    names,
    Network.of(nodes, 2) else panic("the sample's network is valid"),
    List.filled_by(4, gauge => Track.of(sample_readings(gauge))),
  )
}

fn all_readings(bytes: [u8]) -> List<List<i32?>> { Block.open(bytes).read_all() }

// Returns where each gauge's section starts, and then the block's size.
fn section_bounds(bytes: [u8]) -> List<Int> {
  entries = Block.open(bytes).entries
  List.filled_by(5, gauge => bytes.size - entries[gauge..].sum(entry => entry.section.size))
}

// Makes the header's checksum match again, as a forger would.
fn reseal(edit bytes: [u8], header_end: Int) {
  bytes.store_le32(header_end - 4, crc.crc32(0, bytes[..header_end - 4]))
}

test "a block gives back every gauge, together or one at a time" {
  bytes = sample()
  block = Block.open(bytes)
  expect block.read_all() == List.filled_by(4, sample_readings)
  for gauge, name in names {
    expect block.find(name) == gauge and block.read_one(gauge) == sample_readings(gauge)
  }
}

test "a ruined section stops just its gauge and those that depend on it" {
  (ruined, stopped) = each<(Int, List<Int>)>((0, [0]), (1, [0, 1, 2, 3]), (2, [0, 2]), (3, [3]))
  var bytes = sample()
  bounds = section_bounds(bytes)
  bytes[bounds[ruined]..bounds[ruined + 1]].fill(0xff)

  block = Block.open(bytes)
  for gauge in 0..4 {
    if stopped.has(gauge) {
      expect block.read_one(gauge) fails :bad_section(name) and name == names[ruined]
    } else {
      expect block.read_one(gauge) == sample_readings(gauge)
    }
  }
}

test "any flipped bit is noticed" {
  var bytes = sample()
  for bit in 0..bytes.size * 8 {
    bytes[bit / 8] ^= u8(1) << (bit % 8)
    expect all_readings(bytes) fails _
    bytes[bit / 8] ^= u8(1) << (bit % 8)
  }
}

test "a failure says what's wrong" {
  bytes = sample()
  for size in 3..bytes.size { expect Block.open(bytes[..size]) fails :wrong_size }
  expect Block.open(bytes + [0]) fails :wrong_size
  expect Block.open("time,toe,pond") fails :not_a_block
  expect Block.open(concat(["LGC", [2]])) fails :unknown_version(2)
}

test "a forged header with a cycle, a long chain or a repeated name is refused" {
  var bytes = sample()
  header_end = section_bounds(bytes)[0]
  toe = try bytes.find_bytes("toe")

  // The toe's name is followed by its level, its own filter of 10 bytes, a count and its leader.
  (at, was, forged) = each<(Int, Str, Str)>(
    (toe + 15, "\u{2}", "\u{0}"),
    (toe - 3, "\u{2}", "\u{1}"),
    (try bytes.find_bytes("weir"), "weir", "pond"),
  )

  expect bytes[at..].starts_with(was)
  bytes[at..at + forged.size].copy_from(forged)
  reseal(edit bytes, header_end)
  expect Block.open(bytes) fails :bad_header
}

test "a forged block is refused, or gives a reading or a gap for every slot" (
  edits: List<(u16, u8)>,
) {
  original = sample()
  bounds = section_bounds(original)
  var bytes = copy original
  for (at, value) in edits.first_items(3) { bytes[Int(at) * 7 % bytes.size] = value }
  for gauge, entry in Block.open(original).entries {
    at = try original.find_bytes(entry.checksum.le_bytes())
    bytes.store_le32(at, crc.crc32(0, bytes[bounds[gauge]..bounds[gauge + 1]]))
  }

  reseal(edit bytes, bounds[0])
  block = Block.open(bytes) catch _ { return }
  gauges = block.read_all() catch _ { return }
  expect gauges.all(readings => readings.size == block.schedule.slot_count)
}
