// Compresses three months of a small dam's readings, shows what was found, and reads one gauge
// back.

import lagged_gauge { Options }
import time
import ./dam

fn main() {
  series = dam.simulate(gauge_count: 7, days: 90, interval: 1h)
  blocks = lagged_gauge.compress(series, Options { max_chain: 2, max_leaders: 2 })
  unled = lagged_gauge.compress(series, Options { max_chain: 0 })

  for at, block in blocks {
    summary = lagged_gauge.describe(block)
    month = time.date(summary.start).year_month()
    Console.print("{month}: {block.size} bytes, or {unled[at].size} with no leaders")
    for gauge in summary.gauges {
      terms = gauge.leaders.map(leader => {
        "{leader.weight.to_fixed(2)} x {leader.name} after {leader.delay / 1h}h"
      })

      prediction = if terms.is_empty() { "its own past" } else { terms.join(", ") }
      Console.print("  {gauge.name.pad_end(5)} {gauge.size} bytes, from {prediction}")
    }
  }

  wanted = series.gauges[4]
  needed = lagged_gauge.dependencies(blocks[0], wanted.name)
  Console.print("In the first month, reading {wanted.name} also decodes: {needed.join(", ")}")

  history = lagged_gauge.read_gauge(blocks, wanted.name)
  Console.print("{wanted.name} came back exactly: {history.readings == wanted.readings}")
  Console.print("The whole dam came back exactly: {lagged_gauge.decompress(blocks) == series}")
}
