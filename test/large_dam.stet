// Compresses a wide dam, and a long record at one minute. bench/ runs larger ones, optimized.

import lagged_gauge { Options, Series }
import ../demo/dam

fn main() {
  wide = dam.simulate(gauge_count: 200, days: 45, interval: 15m)
  (led, alone) = (checked_size(wide, Options {}), checked_size(wide, Options { max_chain: 0 }))
  if led * 10 > alone * 7 {
    panic("the leaders should save 30%, but {alone} bytes became {led}")
  }

  _ = checked_size(dam.simulate(gauge_count: 12, days: 31, interval: 1m), Options {})
}

// Returns the compressed size in bytes, once every reading has come back.
fn checked_size(series: Series, options: Options) -> Int {
  blocks = lagged_gauge.compress(series, options)
  if lagged_gauge.decompress(blocks) != series { panic("the series didn't come back") }
  for gauge in series.gauges {
    if lagged_gauge.read_gauge(blocks, gauge.name).readings != gauge.readings {
      panic("{gauge.name} didn't come back")
    }
  }

  blocks.sum(block => block.size)
}
