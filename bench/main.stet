// Times the package on a simulated dam, and checks that every reading comes back.
//
// The arguments are the count of gauges, the days, and the minutes between slots. With `mixed`
// after them, most gauges are read less often than that.

import lagged_gauge { Options }
import ../demo/dam

fn main() -> u8 {
  var args = Env.args()
  is_mixed = args.last() is some(last) and last == "mixed"
  if is_mixed { _ = args.pop() }
  [gauge_count, days, minutes] = args.map(arg => arg.to_int() else 0) else return usage()
  if not (2 <= gauge_count <= u32.max_value() and 1 <= days <= u32.max_value() and minutes >= 1) {
    return usage()
  }

  var series = dam.simulate(gauge_count, days, 1m * minutes)
  if is_mixed { dam.mix_paces(edit series) }
  readings = series.gauges.sum(gauge => gauge.readings.count(reading => reading is not none))
  last = series.gauges[gauge_count - 1]
  Console.print("{readings.with_commas()} readings")

  for max_chain in [0, 1, Options {}.max_chain] {
    started = Clock.monotonic()
    blocks = lagged_gauge.compress(series, Options { max_chain })
    compressed = Clock.monotonic()
    all = lagged_gauge.decompress(blocks)
    decompressed = Clock.monotonic()
    one = lagged_gauge.read_gauge(blocks, last.name)
    finished = Clock.monotonic()

    if all != series or one.readings != last.readings {
      Log.line("the readings didn't come back")
      return 1
    }

    bits = 8.0 * F64(blocks.sum(block => block.size)) / F64(readings)
    Console.print(
      "max_chain {max_chain}: {bits.to_fixed(3)} bits a reading, "
        + "compress {(compressed - started).ms()} ms, "
        + "decompress {(decompressed - compressed).ms()} ms, "
        + "one gauge {(finished - decompressed).micros()} us"
    )
  }

  0
}

fn usage() -> u8 {
  Log.line("usage: bench GAUGES DAYS MINUTES [mixed], with at least 2 gauges, 1 day and 1 minute")
  2
}
