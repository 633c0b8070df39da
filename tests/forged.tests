// A block from someone else can have a header that `compress` would never write. Reading it should
// still take time and memory in proportion to its size.

import crc
import cursor
import lagged_gauge
import leb128
import tasks

data Forged { name: Text, leaders: List<Size> }

// Writes a block of one slot, which is a gap, by FORMAT.md. Every delay, weight and filter is 0,
// and each gauge has a level of its own, so its leaders have to come before it.
fn forge(gauges: [Forged]) -> List<u8> {
  section: [u8; 2] = [1, 31]
  var header = List<u8>()
  for number in [0, 1h.micros(), 1, gauges.size, gauges.size] {
    leb128.put(edit header, u64(number))
  }

  for level, gauge in gauges {
    cursor.put_length_prefixed(edit header, gauge.name)
    leb128.put(edit header, u64(level))
    header.extend([0, 0, u8(gauge.leaders.size)])
    for leader in gauge.leaders {
      leb128.put(edit header, u64(leader))
      header.extend([0, 0])
    }

    if not gauge.leaders.is_empty() { header.extend([0, 0, 0]) }
    header.push(u8(section.size))
    header.put_le32(crc.crc32(0, section))
  }

  var bytes = copy "LGC\u{1}".bytes
  cursor.put_length_prefixed(edit bytes, header)
  bytes.put_le32(crc.crc32(0, bytes))
  for _ in gauges { bytes.extend(section) }
  bytes
}

test "a long name with many followers doesn't fill the memory" {
  pond = Forged { name: "x".repeat(100_000), leaders: [] }
  block = forge([pond] + List.filled_by(1000, at => Forged { name: "{at}", leaders: [0] }))
  tasks.isolated(limits: tasks.Limits { memory: 16 << 20 }, () => {
    expect lagged_gauge.describe(block).gauges[1000].leaders[0].name == pond.name
  })
}
