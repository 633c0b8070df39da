// Pins down what the public calls say of one small series, and which fault they report first.

import lagged_gauge { Gauge, ReadError, Series }
import time

const january_30 = time.parse("2027-01-30T00:00:00Z") else panic("the time is valid")

fn pond() -> Gauge { Gauge { name: "pond", readings: [10, 11, 13, none, 12] } }
fn toe() -> Gauge { Gauge { name: "toe", readings: [none, 20, 21, 25, 24] } }

fn sample() -> Series {
  Series { start: january_30, interval: 24h, gauges: [pond(), toe()] }
}

// Returns the whole text of the error that `compress` gives.
fn refusal(series: Series) -> Text {
  _ = lagged_gauge.compress(series) catch error { return "{error}" }
  "it was accepted"
}

// Returns the whole text of the error that a reader gives.
fn complaint<T>(reader: fn() -> T fails ReadError) -> Text {
  _ = reader() catch error { return "{error}" }
  "it was read"
}

fn flip_last(edit bytes: [u8]) { bytes[bytes.size - 1] ^= 1 }

test "the sample has a block for each of its months" {
  blocks = lagged_gauge.compress(sample())
  found = blocks.map(bytes => {
    summary = lagged_gauge.describe(bytes)
    expect summary.interval == 24h and summary.gauges.all(gauge => gauge.leaders.is_empty())
    (summary.start, summary.slot_count)
  })

  expect found == [(january_30, 2), (january_30 + 48h, 3)]
}

test "a refusal names the first fault, and one in the gauges comes before one in the times" {
  expect refusal(Series { ..sample(), interval: 0s }) == "the interval has to be more than 0"
  expect refusal(Series { ..sample(), interval: 24h * 1_000_000 })
    == "every slot has to be in the years 0 to 9999"
  for interval in [24h, 0s] {
    expect refusal(Series { start: january_30, interval, gauges: [pond(), pond()] })
      == "two gauges are named pond"
  }

  short = Gauge { name: "toe", readings: [20] }
  gauges = each<List<Gauge>>([pond(), short], [pond(), short, pond()])
  expect refusal(Series { ..sample(), gauges })
    == "toe doesn't have as many slots as the first gauge"
}

test "decompress needs some blocks, in order, and within max_readings" {
  blocks = lagged_gauge.compress(sample())
  expect complaint(() => lagged_gauge.decompress([])) == "there are no blocks to read"
  expect complaint(() => lagged_gauge.decompress(blocks.reversed()))
    == "block 1 doesn't carry on the schedule of the one before it"
  expect lagged_gauge.decompress(blocks, max_readings: 10) == sample()
  expect complaint(() => lagged_gauge.decompress(blocks, max_readings: 9))
    == "the blocks have more slots to decode than max_readings allows"
}

// Returns what `decompress` says of the sample, once block 1 has been changed.
fn complaint_after(change: fn(edit List<u8>)) -> Text {
  var blocks = lagged_gauge.compress(sample())
  change(edit blocks[1])
  complaint(() => lagged_gauge.decompress(blocks))
}

test "each kind of damage has its own words" {
  expect complaint_after((edit bytes) => { bytes[0] = 'X' })
    == "block 1: this isn't a block of gauge readings"
  expect complaint_after((edit bytes) => { bytes[3] = 3 })
    == "block 1: the block is in version 3 of the format, not 1 or 2"
  expect complaint_after((edit bytes) => { bytes[10] ^= 1 })
    == "block 1: the block's header is damaged"
  expect complaint_after((edit bytes) => { _ = bytes.pop() })
    == "block 1: the block is cut short, or has bytes after its end"
}

test "a damaged header is reported first, then max_readings, then the first damaged readings" {
  var blocks = lagged_gauge.compress(sample())
  for edit bytes in blocks { flip_last(edit bytes) }
  damaged_toe = "block 0: the readings of toe are damaged"
  expect complaint(() => lagged_gauge.decompress(blocks)) == damaged_toe
  expect complaint(() => lagged_gauge.read_gauge(blocks, "toe")) == damaged_toe
  expect lagged_gauge.read_gauge(blocks, "pond").readings == pond().readings
  expect lagged_gauge.decompress(blocks, max_readings: 9) fails :too_large

  blocks[1][10] ^= 1
  damaged_header = "block 1: the block's header is damaged"
  expect complaint(() => lagged_gauge.decompress(blocks)) == damaged_header
  expect complaint(() => lagged_gauge.decompress(blocks, max_readings: 9)) == damaged_header
}

test "describe and dependencies need a whole block and a sound header, but not sound readings" {
  sound = lagged_gauge.compress(sample())[1]
  var bad_readings = copy sound, bad_header = copy sound
  flip_last(edit bad_readings)
  expect lagged_gauge.describe(bad_readings) == lagged_gauge.describe(sound)
  expect lagged_gauge.dependencies(bad_readings, "toe") == []

  cut = sound[..sound.size - 1]
  expect lagged_gauge.describe(cut) fails :damaged(0, :wrong_size)
  expect lagged_gauge.dependencies(cut, "toe") fails :damaged(0, :wrong_size)

  bad_header[10] ^= 1
  expect lagged_gauge.describe(bad_header) fails :damaged(0, :bad_header)
  expect lagged_gauge.dependencies(bad_header, "toe") fails :damaged(0, :bad_header)
}

test "names that only look alike are different gauges" {
  gauges: List<Gauge> = [
    Gauge { ..pond(), name: "Pi\u{e9}zo" },
    Gauge { ..toe(), name: "Pie\u{301}zo" },
  ]

  series = Series { ..sample(), gauges }
  blocks = lagged_gauge.compress(series)
  expect lagged_gauge.decompress(blocks) == series
  for gauge in gauges {
    expect lagged_gauge.read_gauge(blocks, gauge.name).readings == gauge.readings
  }

  expect lagged_gauge.read_gauge(blocks, "Piezo") fails :no_such_gauge("Piezo")
}
