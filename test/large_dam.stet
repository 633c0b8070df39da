// Compresses a wide dam, a long record at one minute, dams with slower paces, and one whose gauges
// change. bench/ runs larger ones, optimized.

import lagged_gauge { Gauge, History, Options, Series }
import ../demo/dam

fn main() {
  wide = dam.simulate(gauge_count: 200, days: 45, interval: 15m)
  (led, alone) = (checked_size(wide, Options {}), checked_size(wide, Options { max_chain: 0 }))
  if led * 10 > alone * 7 {
    panic("the leaders should save 30%, but {alone} bytes became {led}")
  }

  _ = checked_size(dam.simulate(gauge_count: 12, days: 31, interval: 1m), Options {})
  check_hourly_readings()
  check_mixed_paces()
  check_changing_gauges()
}

// January lacks the last ten gauges, and February lacks the pond.
fn check_changing_gauges() {
  var series = dam.simulate(gauge_count: 40, days: 90, interval: 15m)
  dam.mix_paces(edit series)
  (february, march, april) = (31 * 96, 59 * 96, 90 * 96)
  blocks = compress_stretch(series, series.gauges[..30], 0, february)
    + compress_stretch(series, series.gauges[1..], february, march)
    + compress_stretch(series, series.gauges, march, april)
  if blocks.size != 3 { panic("three months took {blocks.size} blocks") }

  for edit gauge in series.gauges[30..] { gauge.readings[..february].fill(none) }
  series.gauges[0].readings[february..march].fill(none)
  check_comes_back(blocks, series)
}

// Compresses just these gauges of the series, in just these slots.
fn compress_stretch(series: Series, gauges: [Gauge], first: Size, end: Size) -> List<List<u8>> {
  lagged_gauge.compress(Series {
    start: series.start + series.interval * first,
    interval: series.interval,
    gauges: gauges.map(gauge => Gauge { name: gauge.name, readings: gauge.readings[first..end] }),
  })
}

fn check_mixed_paces() {
  var mixed = dam.simulate(gauge_count: 40, days: 59, interval: 15m)
  dam.mix_paces(edit mixed)
  paced = checked_size(mixed, Options {})
  for options in [Options { max_pace: 0s }, Options { max_chain: 0 }] {
    without = checked_size(mixed, options)
    if paced * 5 > without * 4 {
      panic("paces and leaders together should save 20%, but {without} bytes became {paced}")
    }
  }

  // The pond and the barometer have a logger each, and so does each line of five.
  loggers = mixed.gauges[..2].chunks(1).list() + mixed.gauges[2..].chunks(5).list()
  split = loggers.sum(gauges => checked_size(Series { ..mixed, gauges: copy gauges }, Options {}))
  if paced * 10 > split * 9 {
    panic("one series should be 10% smaller than one for each logger, but took {paced} for {split}")
  }
}

// Hourly readings should cost about the same on a schedule of 15 minutes as on one of an hour.
fn check_hourly_readings() {
  var sparse = dam.simulate(gauge_count: 40, days: 90, interval: 15m)
  var hourly = Series { start: sparse.start, interval: 1h, gauges: [] }
  for edit gauge in sparse.gauges {
    readings = List<i32?>.filled_by(90 * 24, hour => gauge.readings[4 * hour])
    hourly.gauges.push(Gauge { name: gauge.name, readings })
    for at, edit reading in gauge.readings {
      if at % 4 != 0 { reading = none }
    }
  }

  (size, hourly_size) = (checked_size(sparse, Options {}), checked_size(hourly, Options {}))
  if size * 100 > hourly_size * 105 {
    panic("the gaps should cost at most 5%, but {hourly_size} bytes became {size}")
  }
}

// Returns the compressed size in bytes, once every reading has come back.
fn checked_size(series: Series, options: Options) -> Int {
  blocks = lagged_gauge.compress(series, options)
  check_comes_back(blocks, series)
  blocks.sum(block => block.size)
}

fn check_comes_back(blocks: [List<u8>], series: Series) {
  if lagged_gauge.decompress(blocks) != series { panic("the series didn't come back") }
  for gauge in series.gauges {
    history = History { start: series.start, interval: series.interval, readings: gauge.readings }
    if lagged_gauge.read_gauge(blocks, gauge.name) != history {
      panic("{gauge.name} didn't come back")
    }
  }
}
