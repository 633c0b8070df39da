import random
import time
import ./tests/helpers { links, new_year }

fn daily(start: Moment, names: [Str], days: Size) -> Series {
  gauges = List.filled_by(names.size, gauge => {
    readings =
      List<i32?>.filled_by(days, day => if day % 7 == gauge { none } else { i32(day * day) })
    Gauge { name: names[gauge], readings }
  })

  Series { start, interval: 24h, gauges }
}

test "any readings and gaps come back" (rows: List<[i32?; 3]>, seconds: i32, hours: u8) {
  gauges = List.filled_by(3, at => Gauge { name: "P{at}", readings: rows.map(row => row[at]) })
  series = Series { start: Moment.from_seconds(seconds), interval: 1h * Int(hours) + 1us, gauges }
  blocks = compress(series)
  expect decompress(blocks) == series
  for gauge in gauges {
    expect read_gauge(blocks, gauge.name)
      == History { start: series.start, interval: series.interval, readings: gauge.readings }
  }
}

test "a series with no gauges or no slots comes back" {
  series = daily(new_year, each<List<Str>>([], ["pond", ""]), 0)
  expect decompress(compress(series)) == series
}

test "each month has a block, which can be read alone" {
  series = daily(new_year, ["pond", "toe"], 70)
  blocks = compress(series)
  expect blocks.size == 3
  february = decompress(blocks[1..2])
  expect february.start == time.parse("2027-02-01T00:00:00Z")
  expect february.gauges[1].readings == series.gauges[1].readings[31..59]
}

test "a series that makes no sense is refused" {
  var series = daily(new_year, ["pond", "toe"], 5)
  expect compress(Series { ..series, interval: 0s }) fails :bad_interval
  expect compress(Series { ..series, interval: 24h * 1_000_000 }) fails :bad_dates
  expect compress(daily(new_year, ["toe", "toe"], 5)) fails :repeated_name("toe")
  series.gauges[1].readings.push(1)
  expect compress(series) fails :uneven_length("toe")
}

test "blocks that are missing, repeated or out of order aren't joined" {
  blocks = compress(daily(new_year, ["pond"], 70))
  chosen = each([0, 2], [0, 0], [1, 0])
  wrong = chosen.map(at => blocks[at])
  expect decompress(wrong) fails :not_consecutive(1)
  expect read_gauge(wrong, "pond") fails :not_consecutive(1)
  expect decompress([]) fails :no_blocks
}

test "blocks with different intervals aren't joined" {
  february = Series { ..daily(new_year + 24h * 31, ["pond"], 5), interval: 1h }
  blocks = compress(daily(new_year, ["pond"], 31)) + compress(february)
  expect decompress(blocks) fails :not_consecutive(1)
}

test "one gauge can be read across a month in which another was installed" {
  blocks = compress(daily(new_year, ["toe"], 31))
    + compress(daily(new_year + 24h * 31, ["weir", "toe"], 28))

  expect read_gauge(blocks, "toe").readings.size == 59
  expect read_gauge(blocks, "weir").readings
    == List<i32?>.filled(31, none) + read_gauge(blocks[1..], "weir").readings
  expect decompress(blocks).gauges.map(gauge => gauge.name) == ["toe", "weir"]
}

test "a failure names the damaged block and gauge" {
  var blocks = compress(daily(new_year, ["pond", "toe"], 40))
  blocks[1][blocks[1].size - 1] ^= 1
  expect decompress(blocks) fails :damaged(1, :bad_section("toe"))
  expect read_gauge(blocks, "toe") fails :damaged(1, :bad_section("toe"))
  expect "{ReadError.damaged(1, :bad_section("toe"))}" == "block 1: the readings of toe are damaged"
}

test "max_readings limits what's decoded" {
  blocks = compress(daily(new_year, ["pond", "toe"], 40))
  expect decompress(blocks, max_readings: 80) succeeds
  expect decompress(blocks, max_readings: 79) fails :too_large
  expect read_gauge(blocks, "toe", max_readings: 39) fails :too_large
}

// In January the toe follows the pond by 6 hours. In February it's 2 hours, and the weir follows
// the toe by 3. The crest follows nothing.
fn two_months() -> Series {
  var rng = random.new(7)
  var gauges = ["pond", "toe", "weir", "crest"].map(name => Gauge { name, readings: [] })
  var changes = List<[Int; 4]>(), levels = [0; 4]
  for hour in 0..59 * 24 {
    var change = [
      rng.between(-200, 200),
      rng.between(-20, 20),
      rng.between(-9, 9),
      rng.between(-9, 9),
    ]
    if 6 <= hour < 31 * 24 { change[1] += changes[hour - 6][0] / 2 }
    if hour >= 31 * 24 {
      change[1] += changes[hour - 2][0]
      change[2] += changes[hour - 3][1]
    }

    changes.push(change)
    for at, edit gauge in gauges {
      levels[at] += change[at]
      gauge.readings.push(i32(levels[at]))
    }
  }

  Series { start: new_year, interval: 1h, gauges }
}

test "each month gets its own leaders, delays and weights" {
  series = two_months()
  blocks = compress(series)
  expect links(blocks[0], places: 1) == ["toe = 0.5 pond after 360m"]
  expect links(blocks[1], places: 1) == ["toe = 1.0 pond after 120m", "weir = 1.0 toe after 180m"]
  expect dependencies(blocks[1], "weir") == ["toe", "pond"]
  expect dependencies(blocks[1], "crest") == []
  expect decompress(blocks) == series

  // The weir needs its own slots in January, and three gauges' in February.
  slots = (31 + 3 * 28) * 24
  expect read_gauge(blocks, "weir", max_readings: slots).readings == series.gauges[2].readings
  expect read_gauge(blocks, "weir", max_readings: slots - 1) fails :too_large
}

test "the caller's limits are kept" {
  february = compress(two_months(), Options { max_chain: 1 })[1]
  expect dependencies(february, "weir") == ["pond"] and dependencies(february, "pond") == []
  expect links(compress(two_months(), Options { max_delay: 5h + 59m })[0]) == []
}
