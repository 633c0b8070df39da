// Makes January's gauges, and checks and describes their blocks, for several files of tests.

import lagged_gauge { Gauge, Options, Series }
import ./plain
import ./striking

pub const new_year = Moment.from_seconds(1_798_761_600)  // This is the start of 2027.

// Returns a gauge that's read through January, in the slots where `t % stride == first`.
pub fn logged(
  name: Str,
  interval: Duration,
  stride: Int,
  value: fn(Int) -> Int,
  first: Int = 0,
) -> Gauge {
  readings = List<i32?>.filled_by(24h * 31 / interval, t => {
    if t % stride == first { i32(value(t)) } else { none }
  })

  Gauge { name, readings }
}

// Returns the blocks, once every reading has come back from them, and each leader has proved real.
pub fn compressed(series: Series, options: Options = Options {}) -> List<List<u8>> {
  blocks = lagged_gauge.compress(series, options)
  check_comes_back(blocks, series)
  for block in blocks { striking.check_leaders_are_real(block) }
  blocks
}

// Reads the whole series, each gauge alone, and each block by the slow reader.
pub fn check_comes_back(blocks: [List<u8>], series: Series) {
  expect lagged_gauge.decompress(blocks) == series
  months = blocks.map(block => plain.read_block(block))
  for at, gauge in series.gauges {
    expect lagged_gauge.read_gauge(blocks, gauge.name).readings == gauge.readings
    expect months.flat_map(month => month[at]) == gauge.readings
  }
}

// Describes each leader in the block, with its weight to that many places.
pub fn links(block: [u8], places: Size = 3) -> List<Text> {
  lagged_gauge.describe(block).gauges.flat_map(gauge => gauge.leaders.map(leader => {
    "{gauge.name} = {leader.weight.to_fixed(places)} {leader.name} after {leader.delay / 1m}m"
  }))
}

// The toe is always the second gauge.
pub fn toe_size(block: [u8]) -> Size { lagged_gauge.describe(block).gauges[1].size }
