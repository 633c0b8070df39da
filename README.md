# lagged_gauge
This is a Stet package that compresses the readings of a dam's instruments, and loses none of them.

Pressure gauges inside a dam follow the pond and one another, often hours late. For each month, the
package finds which gauges *lead* each gauge, and by what delay. It then stores only what those leaders
fail to predict. One gauge can be read back by decoding only the gauges that it depends on.

## A first use
In your program's folder, run `stet add PATH/TO/THIS/FOLDER dams/lagged_gauge`. Then put this in
src/main.stet, and run it with `stet run`.

```stet
import dams/lagged_gauge { Gauge, Series }
import random

fn main() {
  // Make up January's hourly readings. The pond wanders, and the toe of the dam feels twice each of
  // its moves, 6 hours later.
  var rng = random.new(1), levels: List<Int> = [12_000]
  for hour in 0..750 { levels.push(levels[hour] + rng.between(-50, 50)) }
  pond = List<i32?>.filled_by(744, hour => i32(levels[hour + 6]))
  var toe = List<i32?>.filled_by(744, hour => i32(2 * levels[hour] + rng.between(-1, 1)))
  toe[100] = none  // The logger missed a reading.

  series = Series {
    start: Moment.from_seconds(1_798_761_600),  // This is midnight UTC on 1 January 2027.
    interval: 1h,
    gauges: [Gauge { name: "pond", readings: pond }, Gauge { name: "toe", readings: toe }],
  }

  blocks = lagged_gauge.compress(series)  // Save these. There's one for each month.
  for gauge in lagged_gauge.describe(blocks[0]).gauges {
    Console.print("{gauge.name} takes {gauge.size} bytes")
    for leader in gauge.leaders {
      weight = leader.weight.to_fixed(1)
      Console.print("  and follows {leader.name} by {leader.delay / 1h} hours, times {weight}")
    }
  }

  history = lagged_gauge.read_gauge(blocks, "toe")
  Console.print("The toe came back exactly: {history.readings == toe}")
  Console.print("So did the whole series: {lagged_gauge.decompress(blocks) == series}")
}
```

It prints this:

```text
pond takes 670 bytes
toe takes 226 bytes
  and follows pond by 6 hours, times 2.0
The toe came back exactly: true
So did the whole series: true
```

A *series* has a start, an interval and some gauges. A *slot* is one of the times that those give. Every
gauge has an item for each slot, which is a 32-bit whole number, or `none` for a *gap*. `compress` turns
a series into *blocks* of bytes, which are yours to save.

| Call | What it does |
|-|-|
| `compress(series, options)` | It returns a block for each calendar month, in UTC. |
| `decompress(blocks)` | It returns the whole series, from one block or from consecutive ones. |
| `read_gauge(blocks, name)` | It returns one gauge, and decodes only what that one depends on. |
| `describe(block)` | It lists each gauge's pace, first due time, leaders, delays, weights and size. The leaders' names are borrowed from the block. |
| `dependencies(block, name)` | It names the other gauges that `read_gauge` would decode. |

Two things can take far more memory than you'd expect:
- **A fine interval is slow and large to compress.** Read
  [The cost of a fine interval](#the-cost-of-a-fine-interval) before you choose one under a minute.
- **A few bytes can stand for a month of gaps.** If the blocks come from someone else, pass
  `max_readings` to `decompress` and `read_gauge`, as in `decompress(blocks, max_readings: 10_000_000)`.

For a larger example, demo/main.stet compresses a simulated dam and prints the leaders that it found.
Run it from this folder:

    stet build demo/main.stet -o tmp/demo && tmp/demo

## Going further

### Options
To change the search, import `Options`, and pass one such as `Options { max_chain: 2 }` to `compress`.

| Option | Default | Meaning |
|-|-|-|
| `max_chain` | 3 | This is the most links in a chain of dependencies. With 0, there are no leaders. |
| `max_delay` | 48h | This is the longest delay to look for. |
| `max_leaders` | 4 | This is the most leaders for one gauge, up to 8. Each delay of a leader counts as one. |
| `max_pace` | 24h | This is the slowest pace to look for, rounded down to whole slots. Under two slots turns paces off. |

### Loggers that don't keep step
Put the whole dam in one series, with an interval that fits every reading's time, and leave a gap
wherever a gauge wasn't read. A gauge's *pace* is the time between the readings that are *due* from it.
Any gauge can lead any other, whatever their paces, and a slower leader is taken to move in a straight
line between its due readings.

A gauge keeps one pace for a month, even if its logger is reprogrammed partway through. It's the pace
that suits the most readings. A reading that wasn't due, such as a check by hand, still comes back
exactly. But it neither leads nor follows, so it takes more bytes.

### Gauges that come and go
Compress each month with the gauges that it has. `decompress` returns every gauge that's in any of the
blocks, once, matched by its exact name. The first block's come first, and then each later block's new
ones, in that block's order. A gauge has gaps in the blocks that lack it, and `max_readings` counts
those too.

`read_gauge` gives the same readings, from the first block's start to the last one's end. It fails with
`no_such_gauge` only if none of the blocks has the name. `describe` and `dependencies` only know their
own block's gauges.

A month with no gauges has no slots, so an archive that spans it is refused as `not_consecutive`. Give
such a month one gauge that's all gaps.

### Damaged blocks
A block's header has a checksum, and so do each gauge's readings. `read_gauge` only checks the gauges
that it decodes, and `describe` and `dependencies` decode none, so use `decompress` to check a whole
block. [FORMAT.md](FORMAT.md) describes a block's bytes.

## Size and speed
These are for the simulated dam in demo/dam.stet, on four cores, with the default options. No real
dam's readings have been tried.

| Gauges | Record | Bits a reading | With no leaders | Compress | Decompress | One gauge |
|-:|-|-:|-:|-:|-:|-:|
| 200 | A year, hourly | 5.0 | 7.8 | 0.3 s | 11 ms | 1 ms |
| 200 | A year at 15 minutes | 4.1 | 6.2 | 1.8 s | 40 ms | 2 ms |
| 200 | A year at one minute | 3.0 | 3.3 | 32 s | 540 ms | 8 ms |
| 2,000 | A month at 15 minutes | 4.0 | 6.2 | 7.2 s | 40 ms | 1 ms |
| 200 | A year at 15 minutes, mixed paces | 5.7 | 7.9 | 2.8 s | 53 ms | 2 ms |

    stet build bench/main.stet -o tmp/bench && tmp/bench 200 365 15
    tmp/bench 200 365 15 mixed

In the dam of mixed paces, the pond is read at every slot, a quarter of the pressure gauges every six
hours, and the rest hourly, each logger at its own minute. The search's time goes by slots and not by
readings. A month with a slower pace is also compressed without paces, and the smaller block is kept.

The search compares every pair of gauges at every delay, so its time and memory grow with the square
of the number of gauges.

### The cost of a fine interval
`compress` takes time and memory for every slot, even a gap, and for every slot of `max_delay`. Hourly
loggers that keep their own seconds need an interval of one second, which is 2.7 million slots a month
for 744 readings. These were measured on four cores. The memory is the whole program's at its peak.

| Readings | Interval | Options | Compress | Memory |
|-|-|-|-:|-:|
| 4 hourly gauges, for a month | 1 s | The defaults | 5.4 s | 950 MB |
| The same | 1 s | `max_delay: 6h` | 2.8 s | 810 MB |
| The same | 1 s | `max_chain: 0` | 0.1 s | 380 MB |
| The same, filed by the minute | 1 min | The defaults | 0.1 s | 22 MB |
| 40 hourly gauges, for a month | 1 s | The defaults | 27 s | 6.7 GB |
| 2 gauges at 100 a second, for two hours | 10 ms | The defaults | 2.9 s | 810 MB |
| The same | 10 ms | `max_delay: 1m` | 0.5 s | 170 MB |
| 2 gauges at 100 a second, for a day | 10 ms | The defaults | 52 s | 13 GB |
| The same | 10 ms | `max_delay: 1m` | 7.1 s | 2.0 GB |

To bring it down:
- Use the coarsest interval that you can. If each logger keeps to its own second, file its readings
  under the minute, and note that second yourself, since the block then won't have it.
- Set `max_delay` to the longest delay that could be real. A longer one then isn't found.
- Compress fewer gauges in a series, or a shorter stretch in a call. Blocks that follow on still join,
  but gauges in different series can't lead one another.
- Set `max_chain` to 0, which skips the search, and finds no leaders.

## Where the search is weak
It's greedy: every leader saves bytes, but some other choice might save more. So a gauge with no leader
may still follow one, and a leader may be a gauge that only shares a cause with it.

- Leaders help least where a gauge's own noise is most of what changes between readings, or where a
  leader has many spikes or gaps.
- A leader's steady drift or strong cycle can hide it, if that's far larger than its other changes and
  the follower doesn't repeat it. So can the follower's own, mostly where either has a slower pace.
- A cycle that both gauges have is seen through if it's smooth, or repeats each day. Any other can put
  the delay out by a whole period. A strong one still hides a leader if over about 5% of the readings
  are missed, or the record has under about 70.
- If a cycle is all that two gauges share, they may be linked either way round, at any delay that fits
  it, and with either sign.
- A short record needs a close match: a day of hourly readings is enough for an exact copy, but not for
  a noisy one. It can be missed if its leader is far rougher just before or after it.
- A daily leader has only 31 readings in a month, so it's only found if it explains most of how its
  follower moves from day to day. With noise, a slow leader's delay can be a few slots out.
- If a delay is shorter than the leader's pace, the search may link the two the other way, or not at all.
- A higher `max_chain` needn't lengthen a chain, even where that would save bytes.

## What's proved
These hold for every input, unless memory runs out. They rest on the claims of Stet's own libraries.
Where only part of a promise is proved, it says which part is only tested.

- **Every reading and gap comes back,** in its own slot, whether or not it was due. Whatever blocks
  `compress` returns, `decompress` gives that very series, and `read_gauge` gives any one of its
  gauges, if `max_readings` allows for the whole series. A block that's read alone gives a stretch of
  the series, at its true times. The proof runs from the public calls down to the bits
  (proofs/lagged_gauge.stet).
- **Months with different gauges line up.** That's for any consecutive blocks that `compress` wrote,
  in one call or many, if `max_readings` allows for every gauge in every slot. `decompress` lists the
  gauges in the order above. Each stored reading comes back under its own gauge's name, at its own
  time, and every other slot is a gap. `read_gauge` gives the same readings, and calls a name unknown
  just when none of the blocks has it (proofs/lagged_gauge.stet and proofs/patchwork.stet).
- **Every leader has a weight, and saves bytes.** In each block from `compress`, no leader's weight is
  0, and striking out any one, with the levels, the other weights and the filters left as they are,
  would make the block larger (format/proofs/block.stet). That an unrelated gauge doesn't save a few
  bytes by luck, and so become a leader, is only tested.
- **No block is larger than it would be with paces turned off,** and the other options the same.
- **Paces keep the caller's limit.** In each block from `compress`, every pace that `describe` reports
  is one slot, or at most `max_pace`. That the right paces are found is only tested.
- **No gauge depends on itself, and chains keep the caller's limit.** Each block from `compress`
  records the caller's `max_chain`. A block is never accepted if a gauge depends on itself, or a chain
  is longer than the limit that it records (proved.stet).
- **Reading one gauge from a block decodes just that gauge and those that it depends on.** Changed
  bytes in any other gauge's readings don't stop it. That `read_gauge` asks each block for no other
  gauge is only tested.
- **A header is refused unless its checksum matches, and so are the readings of each gauge that's
  decoded.** That's proved of the steps that open and decode a block. That the public calls report the
  damage that those steps find, and don't return gaps for it, is only tested.
- **When a leader's reading is missing, a gauge is predicted from its own past alone.** NOTES.md says
  which readings a prediction needs. If the leaders have them all, and the gauge has its own last due
  reading, the leaders are used. That holds for any paces (proved.stet).
- **No bytes can make a reader panic or run forever.** That covers `decompress`, `read_gauge`,
  `describe` and `dependencies`. How much time and memory they take is only tested, and a forged block
  can fill the memory unless you pass `max_readings`.
- **Blocks are only joined if each starts where the one before it ends,** at the same interval.
- **`compress` refuses just the series that NOTES.md lists.** Its one possible panic is an overflow in
  search/levels.stet, which by our reckoning would take a billion gauges. That it finds good leaders,
  or any, is only tested.
- **A series' slots are cut at the ends of calendar months,** and elsewhere only where a block is
  full. That `compress` makes its blocks at those cuts is only tested.
- **No sum in a prediction wraps,** apart from the 32-bit result and the differences between
  readings, which FORMAT.md says do.

A program that adds the package redoes some of these proofs, which takes a few minutes the first
time. slow/import.sh checks that they pass there, and that the example above prints what's shown. It
also checks that Stet finds no loop in `compress` that may run forever, which no claim says.

## What's only tested
- The bytes are those of FORMAT.md, and saved blocks stay readable. The proofs show that the writer
  and the reader agree with each other, so a change to both could pass them. tests/ has a slow reader
  that's written from FORMAT.md, and a saved block in each version. The reader is tried on generated
  dams over several months, with mixed paces, extra readings, spikes, outages and the extremes of 32
  bits. It's what checks the straight line between a slower leader's readings.
- `compress` makes one block for each month, which is the same without the months around it.
- Planted paces, leaders, delays and weights are found, despite a few extra or missed readings, and
  leaders never make a block larger. Leaders are also found for records of a few days, behind strong
  cycles and at a daily pace, and unrelated gauges beside them are left out (tests/leaders.tests).
- Dropouts don't give a gauge a slower pace, and a month with no slower pace is written in version 1.
- `max_delay`, `max_leaders` and `max_readings` are kept. The search and the count are proved to keep
  the limits that they're given, and `decompress` to keep `max_readings` on blocks that `compress`
  wrote. Otherwise, passing them the right numbers is only tested.
- `describe` and `dependencies` report what a block holds. Of that, only the paces are proved.
- A reader's time and memory are in proportion to the header, apart from the slots that it decodes or
  returns. That's tried on forged headers with long chains, many followers and long names, and on
  thousands of blocks with no slots that each add a gauge.
- The words of each error are tested, and so is which fault is reported when there are several
  (tests/sample.tests).
- Damage changes a checksum. Every single flipped bit of a sample block is tried. A CRC-32 misses
  about one in four billion larger faults, and doesn't stop a forger.
