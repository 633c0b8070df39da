// Reads across months whose gauges differ.

import lagged_gauge { Gauge, History, ReadError, Series }
import random
import ./helpers { new_year }

const ten_days = 24h * 10
const january_12 = new_year + 24h * 11
const february_1 = new_year + 24h * 31
const march_3 = new_year + 24h * 61

fn gauge(name: Text, readings: List<i32?>) -> Gauge { Gauge { name, readings } }

fn series_from(start: Moment, gauges: List<Gauge>) -> Series {
  Series { start, interval: ten_days, gauges }
}

fn january() -> List<List<u8>> {
  lagged_gauge.compress(series_from(january_12, [
    gauge("pond", [10, 11]),
    gauge("toe", [20, none]),
  ]))
}

fn february() -> List<List<u8>> {
  gauges = [gauge("crest", [30, 31, 32]), gauge("pond", [12, 13, 14])]
  lagged_gauge.compress(series_from(february_1, gauges))
}

fn march() -> List<List<u8>> {
  gauges = [gauge("weir", [40, 41]), gauge("toe", [25, 26]), gauge("crest", [33, -2_147_483_648])]
  lagged_gauge.compress(series_from(march_3, gauges))
}

fn quarter() -> List<List<u8>> { january() + february() + march() }

fn quarter_gauges() -> List<Gauge> {
  [
    gauge("pond", [10, 11, 12, 13, 14, none, none]),
    gauge("toe", [20, none, none, none, none, 25, 26]),
    gauge("crest", [none, none, 30, 31, 32, 33, -2_147_483_648]),
    gauge("weir", [none, none, none, none, none, 40, 41]),
  ]
}

test "an archive has each gauge once, with gaps where a block lacks it" {
  expect lagged_gauge.decompress(quarter()) == series_from(january_12, quarter_gauges())
}

test "the first block's gauges come first, and then each later block's new ones" {
  gauges = [
    gauge("crest", [30, 31, 32, 33, -2_147_483_648]),
    gauge("pond", [12, 13, 14, none, none]),
    gauge("weir", [none, none, none, 40, 41]),
    gauge("toe", [none, none, none, 25, 26]),
  ]
  expect lagged_gauge.decompress(february() + march()) == series_from(february_1, gauges)
}

test "blocks may list the same gauges in different orders" {
  swapped = series_from(february_1, [gauge("toe", [21, 22, 23]), gauge("pond", [12, 13, 14])])
  gauges = [gauge("pond", [10, 11, 12, 13, 14]), gauge("toe", [20, none, 21, 22, 23])]
  expect lagged_gauge.decompress(january() + lagged_gauge.compress(swapped))
    == series_from(january_12, gauges)
}

test "one gauge runs from the first block's start to the last one's end" {
  for expected in quarter_gauges() {
    expect lagged_gauge.read_gauge(quarter(), expected.name)
      == History { start: january_12, interval: ten_days, readings: expected.readings }
  }
}

test "a gauge is unknown if none of the blocks has its exact name" {
  expect lagged_gauge.read_gauge(quarter(), "Toe") fails :no_such_gauge("Toe")
  expect lagged_gauge.read_gauge(january() + february(), "weir") fails :no_such_gauge("weir")
  expect "{ReadError.no_such_gauge("weir")}" == "there's no gauge named weir"
}

test "a block only knows its own gauges" {
  expect lagged_gauge.dependencies(january()[0], "crest") fails :no_such_gauge("crest")
  expect lagged_gauge.describe(january()[0]).gauges.map(listed => listed.name) == ["pond", "toe"]
}

test "a missing month isn't taken for gaps" {
  blocks = january() + march()
  expect lagged_gauge.decompress(blocks) fails :not_consecutive(1)
  expect lagged_gauge.read_gauge(blocks, each("weir", "Toe")) fails :not_consecutive(1)
}

test "max_readings counts every gauge in every block's slots" {
  expect lagged_gauge.decompress(quarter(), max_readings: 28) succeeds
  expect lagged_gauge.decompress(quarter(), max_readings: 27) fails :too_large
}

test "max_readings counts one gauge's gaps in the blocks that lack it" {
  expect lagged_gauge.read_gauge(quarter(), "weir", max_readings: 7) succeeds
  expect lagged_gauge.read_gauge(quarter(), "weir", max_readings: 6) fails :too_large
}

test "a block that lacks the gauge needs a sound header, but not sound readings" {
  var blocks = quarter()
  blocks[0][blocks[0].size - 1] ^= 1
  expect lagged_gauge.read_gauge(blocks, "weir").readings == quarter_gauges()[3].readings
  blocks[1][10] ^= 1
  expect lagged_gauge.read_gauge(blocks, "weir") fails :damaged(1, :bad_header)
}

// A slow model of reading blocks together, which looks each reading up by its name and its time.
// It shares no code with the package.
fn lined_up(months: [Series]) -> Series {
  var names = List<Text>(), stored = Map<(Text, Int), i32?>(), slot_count = 0
  for month in months {
    for each_gauge in month.gauges {
      names.push_unique(each_gauge.name)
      for slot, reading in each_gauge.readings {
        stored[(each_gauge.name, (month.start + month.interval * slot).micros())] = reading
      }
    }

    slot_count += month.gauges.first()?.readings.size else 0
  }

  (start, interval) = (months[0].start, months[0].interval)
  gauges = names.map(name => gauge(name, List<i32?>.filled_by(slot_count, slot => {
    stored.get((name, (start + interval * slot).micros())) else none
  })))

  Series { start, interval, gauges }
}

const known_names: List<Text> = ["pond", "toe", "Toe", "toe ", "", "weir"]
type GaugeCount = Int where 0 <= it <= 6
type Shapes = List<(GaugeCount, u8)> where 1 <= it.size <= 6

// Each shape is a count of gauges and of slots. The gauges move together, so that some have
// leaders, and some are only read in every third slot.
fn pieces_of(shapes: Shapes, interval: Duration, seed: Int) -> List<Series> {
  var rng = random.new(seed), names = copy known_names, start = january_12, pieces = List<Series>()
  for (gauge_count, size) in shapes {
    slot_count = if gauge_count == 0 { 0 } else { Int(size) % 60 }
    level = List.filled_by(slot_count, _ => rng.between(-9999, 9999))
    rng.shuffle(edit names)
    gauges = names[..gauge_count].map(name => {
      (stride, offset) = (1 + 2 * rng.below(2), rng.below(1_000_000))
      gauge(name, List<i32?>.filled_by(slot_count, slot => {
        if slot % stride != 0 or rng.chance(0.05) { none } else { i32(level[slot] + offset) }
      }))
    })

    pieces.push(Series { start, interval, gauges })
    start += interval * slot_count
  }

  pieces
}

test "any gauges can come, go and come back, in any order" (shapes: Shapes, seed: u32) {
  set_time_limit(120s)
  pieces = pieces_of(shapes, [1us, 1h, 7h + 1us, 24h][seed % 4], seed)
  blocks = pieces.flat_map(piece => lagged_gauge.compress(piece))
  expected = lined_up(pieces)
  size = expected.gauges.sum(each_gauge => each_gauge.readings.size)
  expect lagged_gauge.decompress(blocks, max_readings: size) == expected
  if size > 0 {
    expect lagged_gauge.decompress(blocks, max_readings: size - 1) fails :too_large
  }

  for name in known_names {
    if expected.gauges.first_where(each_gauge => each_gauge.name == name) is some(found) {
      expect lagged_gauge.read_gauge(blocks, name, max_readings: size)
        == History { start: expected.start, interval: expected.interval, readings: found.readings }
    } else {
      expect lagged_gauge.read_gauge(blocks, name) fails :no_such_gauge(_)
    }
  }
}

test "a block with no slots adds its gauges, and one with no gauges adds nothing" {
  empty = lagged_gauge.compress(series_from(february_1, [gauge("weir", [])]))
  bare = lagged_gauge.compress(series_from(january_12, []))
  found = lagged_gauge.decompress(bare + january() + empty + february())
  expect found.gauges.map(each_gauge => each_gauge.name) == ["pond", "toe", "weir", "crest"]
  expect found.gauges[2].readings == [none, none, none, none, none]
}

test "an archive can only span a month with no gauges if that's given one that's all gaps" {
  bare = lagged_gauge.compress(series_from(february_1, []))
  expect lagged_gauge.decompress(january() + bare + march()) fails :not_consecutive(2)

  gaps = lagged_gauge.compress(series_from(february_1, [gauge("toe", [none, none, none])]))
  found = lagged_gauge.read_gauge(january() + gaps + march(), "toe")
  expect found.readings == [20, none, none, none, none, 25, 26]
}
