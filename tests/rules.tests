// Tries the rules in NOTES.md through the public calls, on dams with odd gauges in them.

import lagged_gauge { Gauge, Options, Series, Summary }
import random { Rng }
import time
import ./plain
import ./striking

type Kind = wandering | follower | twin | smooth | stuck | silent | sawtooth | wild
type Fault = flawless | dropouts | outage | half_rate | spikes | huge_units
type Logger = busy | slow | checked_by_hand | reprogrammed
type Dam = List<(Kind, Fault, Logger)> where it.size <= 7

fn values_of(edit rng: Rng, kind: Kind, earlier: [List<Int>], slot_count: Size) -> List<Int> {
  leader = rng.choice(earlier) else List.filled(slot_count, 0)
  (delay, weight) = (rng.below(9), rng.between(-3, 3))
  var drift = 0
  List.filled_by(slot_count, at => {
    drift += rng.between(-4, 4)
    match kind {
      :wandering => 50 * drift + rng.below(50)
      :follower => weight * leader[max(at - delay, 0)] + drift
      :twin => leader[at]
      :smooth => at * at * weight
      :stuck => 7 + at / 70
      :silent => 0
      :sawtooth => if at % 2 == 0 { i32.min_value() } else { i32.max_value() }
      :wild => i32.wrap(rng.next())
    }
  })
}

fn reading_of(edit rng: Rng, fault: Fault, at: Int, value: Int) -> i32? {
  match fault {
    :dropouts if rng.chance(0.05) => none
    :outage if 40 <= at < 70 => none
    :half_rate if at % 2 == 0 => none
    :spikes if rng.chance(0.02) => rng.choice([i32.min_value(), i32.max_value(), -9999])
    :huge_units => i32.wrap(value * 1_000_000)
    else => i32.wrap(value)
  }
}

// Leaves a gap in each slot in which the gauge wasn't read.
fn thin_out(edit rng: Rng, logger: Logger, edit readings: [i32?]) {
  if logger is :busy { return }
  var stride = 2 + rng.below(5), phase = rng.below(60)
  for at, edit reading in readings {
    if logger is :reprogrammed and rng.chance(0.01) {
      (stride, phase) = (1 + rng.below(6), rng.below(60))
    }

    is_checked = logger is :checked_by_hand and rng.chance(0.03)
    if (at + phase) % stride != 0 and not is_checked { reading = none }
  }
}

// The first gauge always wanders, so that there's something to follow.
fn series_of(dam: Dam, slot_count: Size, seed: Int) -> Series {
  var rng = random.new(seed), values = List<List<Int>>(), gauges = List<Gauge>()
  for (kind, fault, logger) in [(Kind.wandering, Fault.flawless, Logger.busy)] + dam {
    own = values_of(edit rng, kind, values, slot_count)
    var readings = List<i32?>.filled_by(slot_count, at => {
      if kind is :silent { none } else { reading_of(edit rng, fault, at, own[at]) }
    })

    thin_out(edit rng, logger, edit readings)
    gauges.push(Gauge { name: "G{gauges.size}", readings })
    values.push(own)
  }

  rng.shuffle(edit gauges)
  Series { start: Moment.epoch(), interval: 1h, gauges }
}

// Returns the gauges that are one link further from any of these.
fn leaders_of(summary: Summary, names: [Text]) -> List<Text> {
  summary.gauges
    .filter(gauge => names.has(gauge.name))
    .flat_map(gauge => gauge.leaders.map(leader => leader.name))
}

// Cuts a series wherever a slot is in another month than the one before it.
fn months_of(series: Series) -> List<Series> {
  slots = List.filled_by(series.gauges[0].readings.size, at => at)
  if slots.is_empty() { return [series] }
  slots.chunks_by(at => time.date(series.start + series.interval * at).year_month()).map(month => {
    gauges = series.gauges.map(gauge => {
      Gauge { name: gauge.name, readings: month.map(at => gauge.readings[at]) }
    })

    Series { start: series.start + series.interval * month[0], interval: series.interval, gauges }
  })
}

fn check_rules(series: Series, options: Options) {
  (blocks, months) = (lagged_gauge.compress(series, options), months_of(series))
  expect lagged_gauge.decompress(blocks) == series
  for gauge in series.gauges {
    expect lagged_gauge.read_gauge(blocks, gauge.name).readings == gauge.readings
  }

  expect blocks.size == months.size
  for at, month in months {
    check_block(blocks[at], month, options)

    // A month's block doesn't depend on the months around it.
    if months.size > 1 { expect lagged_gauge.compress(month, options) == [blocks[at]] }
  }
}

fn check_block(block: List<u8>, series: Series, options: Options) {
  expect lagged_gauge.decompress([block]) == series
  expect plain.read_block(block) == series.gauges.map(gauge => gauge.readings)
  striking.check_leaders_are_real(block)

  summary = lagged_gauge.describe(block)
  if summary.gauges.any(gauge => gauge.pace != series.interval) {
    expect block.size <= lagged_gauge.compress(series, Options { ..options, max_pace: 0s })[0].size
  }

  for at, gauge in summary.gauges {
    expect gauge.pace == series.interval or gauge.pace <= options.max_pace
    expect series.start <= gauge.first_due < series.start + gauge.pace
    expect gauge.leaders.size <= options.max_leaders
    expect gauge.leaders.all(leader => leader.delay <= options.max_delay)

    var reached = List<Text>(), frontier: List<Text> = [gauge.name]
    for _ in 0..min(options.max_chain, summary.gauges.size) {
      frontier = leaders_of(summary, frontier)
      reached.extend(frontier)
    }

    expect leaders_of(summary, frontier).is_empty() and not reached.has(gauge.name)
    expect Set.of(lagged_gauge.dependencies(block, gauge.name)) == Set.of(reached)

    // The gauge can still be read when every section that it doesn't depend on is ruined.
    var ruined = copy block, end = block.size
    for _, other in reverse summary.gauges {
      if other.name != gauge.name and not reached.has(other.name) {
        ruined[end - other.size..end].fill(0xaa)
      }

      end -= other.size
    }

    expect lagged_gauge.read_gauge([ruined], gauge.name).readings == series.gauges[at].readings
  }
}

test "the rules hold for any dam and any options" (
  dam: Dam,
  seed: u32,
  max_leaders: lagged_gauge.LeaderCount,
) {
  set_time_limit(120s)
  var rng = random.new(seed)
  options = Options {
    max_chain: rng.below(4),
    max_delay: 1h * rng.below(12),
    max_leaders,
    max_pace: 30m * rng.below(20),
  }

  check_rules(series_of(dam, rng.below(150), seed), options)
}

test "the rules hold for any dam over several months" (
  dam: Dam,
  seed: u32,
  max_leaders: lagged_gauge.LeaderCount,
) {
  set_time_limit(120s)
  var rng = random.new(seed)
  options = Options { max_chain: rng.below(4), max_delay: 1h * rng.below(100), max_leaders }
  start = Moment.epoch() + 1h * rng.between(-900_000, 900_000) + 1us * rng.below(2)
  interval = [1h, 3h, 7h + 1us, 24h][rng.below(4)]
  slot_count = 24h * rng.between(32, 70) / interval
  check_rules(Series { ..series_of(dam, slot_count, seed), start, interval }, options)
}

test "the rules hold for every kind of gauge over a long month, between two of one slot" {
  set_time_limit(120s)
  loggers = each<List<Logger>>([:busy], Logger.all)
  dam = List.filled_by(7, at => {
    (Kind.all[at + 1], Fault.all[(at + 1) % Fault.all.size], loggers[at % loggers.size])
  })

  start = time.parse("2028-01-31T23:45:00Z") else panic("the time is valid")
  series = Series { ..series_of(dam, 29 * 96 + 2, 1), start, interval: 15m }
  expect months_of(series).map(month => month.gauges[0].readings.size) == [1, 29 * 96, 1]
  check_rules(series, Options {})
}

test "the rules hold for a dam of followers, under each limit" {
  loggers = each<List<Logger>>([:busy], Logger.all)
  dam = List.filled_by(7, at => {
    (Kind.follower, Fault.all[at % Fault.all.size], loggers[at % loggers.size])
  })

  max_chain = each(0, 1, 2, 1 << 56)
  check_rules(series_of(dam, 300, 1), Options { max_chain, max_delay: 24h * 9999, max_leaders: 8 })
}

test "leaders never make a block larger" (dam: Dam, seed: u32) {
  set_time_limit(120s)
  series = series_of(dam, 100, seed)
  led = lagged_gauge.compress(series, Options { max_delay: 8h })
  expect led[0].size <= lagged_gauge.compress(series, Options { max_chain: 0 })[0].size
}
