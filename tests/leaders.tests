// Tries the search on ponds and toes whose true links are known, through January 2027.

import lagged_gauge { Gauge, Series }
import math { tau }
import random
import ./helpers { compressed, logged, new_year, toe_size }

fn steps(seed: Int, reach: Int) -> List<Int> {
  var state = seed
  List.filled_by(3200, _ => {
    state = state * 48_271 % 2_147_483_647
    state % (2 * reach + 1) - reach
  })
}

fn walk(seed: Int, reach: Int = 100) -> List<Int> {
  var level = 0
  steps(seed, reach).map(step => {
    level += step
    level
  })
}

expect walk(1)[..5] == [-69, -61, -125, -161, -257]

// The straight line between items that are `span` slots apart, with halves rounded up.
fn between(x: [Int], t: Int, span: Int) -> Int {
  (from, to) = (x[t / span], x[t / span + 1])
  from + (2 * (to - from) * (t % span) + span).floor_div(2 * span)
}

fn january_block(interval: Duration, take gauges: List<Gauge>) -> List<u8> {
  blocks = compressed(Series { start: new_year, interval, gauges })
  expect blocks.size == 1
  blocks[0]
}

// The toe is always the second gauge.
fn toe_links(block: [u8]) -> List<(Text, Duration)> {
  lagged_gauge.describe(block).gauges[1].leaders.map(leader => ("{leader.name}", leader.delay))
}

// ## Unrelated gauges

// The toe repeats an hourly pond, 12 hours later.
fn with_weirs(seed: Int, weir_count: Size) -> List<Gauge> {
  x = walk(seed)
  var gauges: List<Gauge> = [
    logged("pond", 15m, 4, t => x[t / 4 + 12]),
    logged("toe", 15m, 1, t => between(x, t, 4)),
  ]

  for number in 1..=weir_count {
    flow = walk(seed + 1000 * number)
    gauges.push(logged("weir {number}", 15m, 4, t => flow[t / 4]))
  }

  gauges
}

test "the toe survives damage to an unrelated weir" {
  gauges = with_weirs(64, 1)
  var block = january_block(15m, gauges)
  expect toe_links(block) == [("pond", 12h)]
  expect lagged_gauge.dependencies(block, "toe") == ["pond"]

  block[block.size - 1] ^= 1
  expect lagged_gauge.read_gauge([block], "toe").readings == gauges[1].readings
  expect lagged_gauge.read_gauge([block], "weir 1") fails :damaged(0, :bad_section("weir 1"))
}

test "none of ten unrelated weirs leads the toe, and no weight is 0" {
  set_time_limit(120s)
  block = january_block(15m, with_weirs(each(1..=50), 10))
  expect toe_links(block).has(("pond", 12h))
  expect lagged_gauge.dependencies(block, "toe") == ["pond"]
  for gauge in lagged_gauge.describe(block).gauges {
    expect gauge.leaders.all(leader => leader.weight != 0.0)
  }
}

test "a toe depends on just its pond, whatever the paces, the share and the noise" (seed: u32) {
  set_time_limit(120s)
  var rng = random.new(seed)
  (pond_stride, toe_stride) = ([1, 2, 4, 24][rng.below(4)], [1, 1, 2, 4][rng.below(4)])
  (share, noise) = ([1.0, 0.8, -2.5][rng.below(3)], [0.0, 0.5, 3.0][rng.below(3)])
  delay = rng.between(pond_stride, 96)
  x = walk(1 + rng.below(1_000_000))
  var gauges: List<Gauge> = [
    logged("pond", 15m, pond_stride, t => between(x, t + 96, pond_stride)),
    logged("toe", 15m, toe_stride, t => {
      level = share * F64(between(x, t + 96 - delay, pond_stride)) + noise * rng.normal()
      level.round().to_int_clamped()
    }),
  ]

  for number in 1..=4 {
    (flow, stride) = (walk(1 + rng.below(1_000_000)), [1, 4, 24, 96][rng.below(4)])
    gauges.push(logged("weir {number}", 15m, stride, t => flow[t / stride]))
  }

  expect lagged_gauge.dependencies(january_block(15m, gauges), "toe") == ["pond"]
}

// ## Short records

// The gauge has gaps outside these slots.
fn only_in(take gauge: Gauge, first: Int, end: Int) -> Gauge {
  readings = List<i32?>.filled_by(gauge.readings.size, t => {
    if first <= t < end { gauge.readings[t] } else { none }
  })

  Gauge { name: gauge.name, readings }
}

test "a toe that's installed in the last week, or dies in the first, follows the pond" {
  (interval, first, end) = each((1h, 576, 744), (1h, 0, 168), (15m, 2592, 2976))
  x = walk(each(1..=20))
  pond = logged("pond", interval, 1, t => x[t + 3h / interval])
  block =
    january_block(interval, [pond, only_in(logged("toe", interval, 1, t => x[t]), first, end)])
  expect toe_links(block) == [("pond", 3h)] and toe_size(block) <= 30
}

test "a link that's plain over a few days is found, whatever the rest of the month has" (
  seed: u32,
) {
  set_time_limit(120s)
  var rng = random.new(seed), level = 0
  (interval, stride) = [(1h, 1), (15m, 1), (15m, 4)][rng.below(3)]
  (slot_count, length) = (24h * 31 / interval, 24h * rng.between(3, 8) / interval)
  (first, delay) = (rng.below(slot_count - length + 1), rng.between(1, 12h / interval))

  // The pond may be far rougher in the slots that no delay can reach from those days.
  (storm, margin) = ([1, 20][rng.below(2)], 48h / interval)
  x = List.filled_by(slot_count + delay, n => {
    is_calm = first - margin <= n < first + length + delay + margin
    level += rng.between(-100, 100) * if is_calm { 1 } else { storm }
    level
  })

  var pond = logged("pond", interval, 1, t => x[t + delay])
  var toe = logged("toe", interval, stride, t => x[t])
  (is_pond_short, is_toe_short) = [(false, true), (true, false), (true, true)][rng.below(3)]
  if is_pond_short { pond = only_in(pond, first, first + length) }
  if is_toe_short { toe = only_in(toe, first, first + length) }
  expect toe_links(january_block(interval, [pond, toe])) == [("pond", interval * delay)]
}

// ## Strong cycles

fn rounded(value: F64) -> Int { (value + 0.5).floor().to_int_clamped() }

// The walk, with a swing that repeats after this many items.
fn swinging(x: [Int], swing: F64, period: F64) -> List<Int> {
  List.filled_by(x.size, n => x[n] + rounded(swing * (tau * F64(n) / period).sin()))
}

test "a toe follows a pond that swings once a day" {
  y = swinging(walk(each(1..=20), reach: 2), 10_000.0, 24.0)
  block = january_block(1h, [logged("pond", 1h, 1, t => y[t + 3]), logged("toe", 1h, 1, t => y[t])])
  expect toe_links(block) == [("pond", 3h)] and toe_size(block) <= 30
}

test "so does a toe that's no exact copy" {
  seed = each(1..=20)
  (y, noise) = (swinging(walk(seed, reach: 5), 10_000.0, 24.0), steps(seed + 1000, 1))
  toe = logged("toe", 1h, 1, t => rounded(0.8 * F64(y[t])) + noise[t])
  block = january_block(1h, [logged("pond", 1h, 1, t => y[t + 3]), toe])
  expect toe_links(block) == [("pond", 3h)] and toe_size(block) <= 300
}

test "a copy is found at its true delay, whatever cycles the pond has" (seed: u32) {
  set_time_limit(120s)
  var rng = random.new(seed)
  (interval, stride) = [(1h, 1), (15m, 1), (15m, 4)][rng.below(3)]
  delay = stride * rng.between(1, 48h / interval / stride)
  var y = walk(1 + rng.below(1_000_000), reach: rng.between(2, 20))
  for _ in 0..rng.between(1, 2) {
    hours = [6.0, 12.0, 12.42, 24.0, 168.0][rng.below(5)]
    y = swinging(y, 10.0.powi(rng.between(2, 5)), hours * F64(1h / interval))
  }

  pond = logged("pond", interval, stride, t => y[t + delay])
  block = january_block(interval, [pond, logged("toe", interval, stride, t => y[t])])
  expect toe_links(block) == [("pond", interval * delay)]
}

test "a daily cycle may have any shape, and the gauges a few dropouts" (seed: u32) {
  set_time_limit(120s)
  var rng = random.new(seed)
  (shape, delay) = (List.filled_by(24, _ => rng.between(-10_000, 10_000)), rng.between(1, 48))
  x = walk(1 + rng.below(1_000_000), reach: 5)
  var gauges: List<Gauge> = [
    logged("pond", 1h, 1, t => x[t + delay] + shape[(t + delay) % 24]),
    logged("toe", 1h, 1, t => x[t] + shape[t % 24]),
  ]

  for edit gauge in gauges {
    for _ in 0..3 { gauge.readings[rng.below(744)] = none }
  }

  expect toe_links(january_block(1h, gauges)) == [("pond", 1h * delay)]
}

// ## Slow leaders

test "a toe that's read at every slot follows a daily pond" {
  set_time_limit(120s)
  x = walk(each(1..=20))
  pond = logged("pond", 15m, 96, t => x[t / 96 + 2])
  block = january_block(15m, [pond, logged("toe", 15m, 1, t => between(x, t + 48, 96))])
  expect toe_links(block) == [("pond", 36h)] and toe_size(block) <= 380
}

test "a slow pond is found among slow weirs, whatever the paces and the delay" (seed: u32) {
  set_time_limit(120s)
  var rng = random.new(seed)
  (pond_stride, toe_stride) = ([24, 48, 96][rng.below(3)], [1, 1, 2, 4][rng.below(4)])
  delay = rng.between(pond_stride, 192)
  x = walk(1 + rng.below(1_000_000))
  var gauges: List<Gauge> = [
    logged("pond", 15m, pond_stride, t => between(x, t + 192, pond_stride)),
    logged("toe", 15m, toe_stride, t => between(x, t + 192 - delay, pond_stride)),
  ]

  for number in 0..rng.below(5) {
    flow = walk(1 + rng.below(1_000_000))
    gauges.push(logged("weir {number}", 15m, pond_stride, t => flow[t / pond_stride]))
  }

  expect toe_links(january_block(15m, gauges)) == [("pond", 15m * delay)]
}

// A month of daily readings is so few that some weir always looks a little like the pond.
test "a toe whose slow pond isn't in the series follows no weir" {
  set_time_limit(120s)
  (stride, seed) = (each(24, 96), each(1..=10))
  x = walk(seed)
  var gauges = List.filled_by(10, number => {
    flow = walk(seed + 1000 * (number + 1))
    logged("weir {number}", 15m, stride, t => flow[t / stride])
  })

  gauges.insert(1, logged("toe", 15m, 1, t => between(x, t, stride)))
  expect toe_links(january_block(15m, gauges)) == []
}
