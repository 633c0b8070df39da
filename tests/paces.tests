// Tries gauges with paces of their own, on a pond and a toe whose true link is known.

import codec
import lagged_gauge { Gauge, Options, Series }
import sha256
import ./helpers { check_comes_back, compressed, links, logged, new_year, toe_size }

const january_slots = 2976
const walk = random_walk()

fn random_walk() -> List<Int> {
  var state = 1, levels: List<Int> = [100_000]
  for k in 1..6000 {
    state = (1_103_515_245 * state + 12_345) % (1 << 31)
    levels.push(levels[k - 1] + state / 65_536 % 201 - 100)
  }

  levels
}

expect walk[..4] == [100_000, 100_055, 100_085, 100_048]

fn pond(t: Int) -> Int { walk[t + 100] }
fn toe(t: Int) -> Int { 2 * walk[t + 88] }

fn series_of(take gauges: List<Gauge>) -> Series {
  Series { start: new_year, interval: 15m, gauges }
}

fn both_hourly() -> Series {
  series_of([logged("pond", 15m, 4, pond), logged("toe", 15m, 4, toe)])
}

// Returns each gauge's pace, and how long after the block's start it's first due.
fn paces(block: [u8]) -> List<(Duration, Duration)> {
  summary = lagged_gauge.describe(block)
  summary.gauges.map(gauge => (gauge.pace, gauge.first_due - summary.start))
}

test "an hourly toe follows an hourly pond" {
  block = compressed(both_hourly(), each(Options {}, Options { max_pace: 1h }))[0]
  expect paces(block) == [(1h, 0s), (1h, 0s)]
  expect links(block) == ["toe = 2.000 pond after 180m"] and toe_size(block) <= 100
}

test "a limit that's under the gauges' pace leaves them at one slot" {
  block = compressed(both_hourly(), Options { max_pace: each(0s, 29m, 30m, 1h - 1us) })[0]
  expect paces(block) == [(15m, 0s), (15m, 0s)] and links(block) == []
}

test "the toe may be read on another minute" {
  series =
    series_of([logged("pond", 15m, 4, pond), logged("toe", 15m, 4, t => toe(t - 1), first: 1)])
  block = compressed(series)[0]
  expect paces(block) == [(1h, 0s), (1h, 15m)]
  expect links(block) == ["toe = 2.000 pond after 195m"] and toe_size(block) <= 100

  limited = compressed(series, Options { max_delay: 3h })[0]
  for gauge in lagged_gauge.describe(limited).gauges {
    expect gauge.leaders.all(leader => leader.delay <= 3h)
  }
}

test "a toe that's read every six hours follows a faster pond" {
  block = compressed(series_of([logged("pond", 15m, 1, pond), logged("toe", 15m, 24, toe)]))[0]
  expect paces(block) == [(15m, 0s), (6h, 0s)]
  expect links(block) == ["toe = 2.000 pond after 180m"] and toe_size(block) <= 60
}

test "so does a daily toe, at whatever time it's read" {
  first = 5 * each(0..20)
  series = series_of([logged("pond", 15m, 1, pond), logged("toe", 15m, 96, toe, first)])
  block = compressed(series)[0]
  expect paces(block) == [(15m, 0s), (24h, 15m * first)]
  expect links(block) == ["toe = 2.000 pond after 180m"]
}

// This moves in a straight line from each multiple of `span` to the next.
fn ramp(u: Int, span: Int = 4) -> Int {
  span * walk[u / span] + u % span * (walk[u / span + 1] - walk[u / span])
}

test "a toe that's read at every slot follows an hourly pond" {
  series = series_of([
    logged("pond", 15m, 4, t => ramp(t + 100)),
    logged("toe", 15m, 1, t => ramp(t + 88)),
  ])

  block = compressed(series)[0]
  expect paces(block) == [(1h, 0s), (15m, 0s)]
  expect links(block) == ["toe = 1.000 pond after 180m"] and toe_size(block) <= 500
}

test "it also follows a pond that's read every six hours" {
  delay = each(30, 41, 48, 95)
  series = series_of([
    logged("pond", 15m, 24, t => ramp(t + 96, span: 24)),
    logged("toe", 15m, 1, t => ramp(t + 96 - delay, span: 24)),
  ])

  expect links(compressed(series)[0]) == ["toe = 1.000 pond after {15 * delay}m"]
}

test "missed readings and an extra one cost no pace and no leader" {
  var series = both_hourly()
  series.gauges[0].readings[400] = none
  series.gauges[1].readings[1200] = none
  series.gauges[1].readings[801] = i32.min_value()
  block = compressed(series)[0]
  expect paces(block) == [(1h, 0s), (1h, 0s)]
  expect links(block) == ["toe = 2.000 pond after 180m"] and toe_size(block) <= 200
}

test "each month has its own paces, and an old block joins a new one" {
  var series = both_hourly()
  for t in january_slots..5664 {
    series.gauges[0].readings.push(if t % 2 == 0 { i32(pond(t)) } else { none })
    series.gauges[1].readings.push(if t % 2 == 0 { i32(toe(t)) } else { none })
  }

  blocks = compressed(series)
  expect blocks.map(block => paces(block)) == [[(1h, 0s), (1h, 0s)], [(30m, 0s), (30m, 0s)]]
  expect blocks.all(block => links(block) == ["toe = 2.000 pond after 180m"])

  later = series.gauges.map(gauge => Gauge { ..gauge, readings: gauge.readings[january_slots..] })
  february = Series { ..series_of(later), start: new_year + 24h * 31 }
  expect compressed(february) == [blocks[1]]

  // The digest is of the block that the package wrote before it had paces.
  old_block = compressed(both_hourly(), Options { max_pace: 0s })[0]
  expect codec.hex(sha256.sha256(old_block))
    == "b8463a9a9f1fb179d7c5c248af7a99f8e44fca2d04dabf8523a0015df639c0ab"
  check_comes_back([old_block, blocks[1]], series)
}

test "one slow gauge keeps its pace among many that are read at every slot" {
  var series =
    series_of([logged("pond", 15m, 1, pond), logged("toe", 15m, 96, t => walk[2 * t], first: 7)])

  for at in 0..30 { series.gauges.push(logged("P{at}", 15m, 1, _ => at)) }

  block = lagged_gauge.compress(series, Options { max_chain: 0 })[0]
  expect paces(block)[1] == (24h, 105m)
}
