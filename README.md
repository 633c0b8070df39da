# lagged_gauge
A lossless compressor for dam instruments. Pressure gauges follow the pond and one another, often
hours late. For each month, this package finds each gauge's leaders and delays, fits small integer
weights, and stores only what they fail to predict. One gauge can be read back by decoding only the
gauges that it depends on.

## Using it
Add it to a Stet program with `stet add PATH/TO/THIS/FOLDER dams/lagged_gauge`.

```stet
import dams/lagged_gauge { Gauge, Options, Series }

fn main() {
  // Readings are 32-bit whole numbers, one for each slot, and none is a gap.
  series = Series {
    start: Moment.from_seconds(1_798_761_600),
    interval: 15m,
    gauges: [
      Gauge { name: "pond", readings: [12_004, 12_009, none, 12_031] },
      Gauge { name: "toe", readings: [88_310, 88_312, 88_340, -9999] },
    ],
  }

  blocks = lagged_gauge.compress(series, Options { max_chain: 2 })  // Save these: one a month.
  toe = lagged_gauge.read_gauge(blocks, "toe")
  Console.print("{toe.readings == series.gauges[1].readings}")
  Console.print("{lagged_gauge.decompress(blocks) == series}")
}
```

| Call | What it does |
|-|-|
| `compress(series, options)` | Returns a block of bytes for each calendar month, in UTC. |
| `decompress(blocks)` | Returns the whole series, from one block or from consecutive ones. |
| `read_gauge(blocks, name)` | Returns one gauge, and decodes only what that one depends on. |
| `describe(block)` | Lists each gauge's leaders, delays, weights and size. |
| `dependencies(block, name)` | Names the other gauges that `read_gauge` would decode. |

| Option | Default | Meaning |
|-|-|-|
| `max_chain` | 3 | The most links in a chain of dependencies. With 0, there are no leaders. |
| `max_delay` | 48h | The longest delay to look for. |
| `max_leaders` | 4 | The most leaders for one gauge, up to 8. Each delay of a leader counts as one. |

A few bytes can stand for a month of gaps, so pass `max_readings` to `decompress` and `read_gauge` if
the blocks come from someone else. [FORMAT.md](FORMAT.md) describes a block's bytes.

demo/main.stet compresses a simulated dam and prints the leaders that it found:

    stet build demo/main.stet -o tmp/demo && tmp/demo

## Size and speed
These are for the simulated dam in demo/dam.stet, on four cores, with the default options. No real
dam's readings have been tried.

| Gauges | Record | Bits a reading | With no leaders | Compress | Decompress | One gauge |
|-:|-|-:|-:|-:|-:|-:|
| 200 | A year, hourly | 5.0 | 7.8 | 0.3 s | 11 ms | 1 ms |
| 200 | A year at 15 minutes | 4.1 | 6.2 | 1.6 s | 40 ms | 2 ms |
| 200 | A year at one minute | 3.0 | 3.3 | 22 s | 540 ms | 8 ms |
| 2,000 | A month at 15 minutes | 4.0 | 6.2 | 6.5 s | 35 ms | 1 ms |

    stet build bench/main.stet -o tmp/bench && tmp/bench 200 365 15

The search compares every pair of gauges at every delay, so its time and memory grow with the square
of the number of gauges. It's greedy: a leader is kept only if it saves bytes, but some other choice
might save more. Leaders help least where a gauge's own noise is most of what changes between readings.

## What's proved
- Each block's leaders go through a check when it's written and when it's opened. In any that passes,
  no gauge depends on itself, and no chain is longer than the block's limit (proved.stet). That the
  search always passes it, and that the block's limit is the caller's, is only tested.
- The list of gauges to decode for one gauge has that gauge and all that it depends on, and no
  others. That only those are then decoded is tested, by ruining the rest of the block.
- No bytes can make the reader of a block's header panic.

## What's only tested
- Every reading and gap comes back. This is tried on generated dams with spikes, outages and the
  extremes of 32 bits, and against a slow reader that's written from FORMAT.md (tests/).
- A missing leader makes prediction fall back to the gauge's own past.
- Planted leaders, delays and weights are found, month by month.
- Damage is refused, by checksums that are checked on every read. Every single flipped bit of a
  sample block is tried. Forged sections with valid checksums are tried for panics.
