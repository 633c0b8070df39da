# Reviews

## 2027-01-07, at b2060be
No reading was lost, changed or put under the wrong name. There's one bug, which only costs bytes.

Tried, through a caller that isn't committed:
- Planted leaders, with delays up to the limit and one past it, weights from -1 to 20,000, drift,
  cycles, spikes, gaps, stuck and dying leaders, mixed paces and reprogrammed loggers.
- Up to 2,000 gauges that were identical, or in one line, with `max_chain` at 3 and at 100,000. None
  took over 1.5 s.
- The first and last dates, a leap day, intervals from 1 µs to the largest, the largest options, no
  slots, and odd names.
- Every change, loss or cut at one byte of two blocks with different gauges, and a byte put in at each
  place: 88,236 in all. `decompress` refused each, and `read_gauge` never gave a wrong reading.

### Bug: a strong regular cycle hides a leader, even from its exact copy
**Input.** Two gauges, read hourly through January 2027, with the default options. The pond swings
once a day, as a pumped one might, and wanders a little. The toe repeats it exactly, 3 hours later.

```stet
var rng = random.new(1), level = 0, x = List<i32?>()
for t in 0..747 {
  level += rng.below(5) - 2
  x.push(i32(level + (10_000.0 * (tau * F64(t) / 24.0).sin()).round().to_int_clamped()))
}

gauges: List<Gauge> = [
  Gauge { name: "pond", readings: x[3..] },
  Gauge { name: "toe", readings: x[..744] },
]
```

**Right answer.** The toe follows the pond by 3 hours, with a weight of 1, and takes about 20 bytes.
SPEC.md has the package search for each gauge's best leaders and delays, and README.md says that
planted ones are found. There's only one leader to choose, and cycles aren't among the weak spots
that README.md lists. With a swing of 3,000, that leader is found, and the toe takes 16 bytes.

**What it did.** `describe` lists no leaders. The toe takes 649 bytes and the block 1,273, just as with
`max_chain: 0`. With `max_delay: 3h`, it reports a delay of 2 hours, and the toe takes 423 bytes.

It isn't one unlucky input. Here the pond wanders by normal steps, and each row is for 20 seeds:

| Interval | Period | Swing | Step | The toe | No leader found |
|-|-|-:|-:|-|-:|
| 1 h | 24 h | 10,000 | 1 | An exact copy | 14 |
| 1 h | 24 h | 10,000 | 3 | 0.8 of the pond, and both have noise of 0.5 | 18 |
| 1 h | 12.42 h | 1,000 | 3 | An exact copy | 19 |
| 15 min | 24 h | 10,000 | 3 | An exact copy | 20 |

### For the owner to decide
README.md or NOTES.md names each of these limits, so they aren't counted as bugs.

1. **Loggers that keep their own seconds are costly.** README.md says to use an interval that fits
   every reading's time, which is then 1 s. One month of 40 hourly gauges, under 30,000 readings, took
   40 s to compress, and the caller's run peaked at 5.8 GB. Ten gauges took 12 s and 1.6 GB. At that
   rate, 200 would need over 25 GB. Should the README warn of this, or the cost go by readings?
2. **Raising `max_chain` may not lengthen a chain.** Take five hourly gauges, each an exact copy of the
   one before it, 30 hours later. With `max_chain: 100`, the third gets no leader, though linking it
   would break no rule. The block takes 1,761 bytes, as it does with a limit of 3, where about 1,050
   would do. Eight such gauges take 2,661 bytes, where about 1,250 would do. Is that greedy enough to
   mend?
3. **`max_readings` has no default.** A forged block of 30 bytes made `decompress` take 1.9 GB, and
   could have asked for ten times that. With `max_readings` set, it was refused.
4. **A leader's own steady drift hides it.** With steps of about 30 and a drift of 300 a slot, a gauge
   that repeats just the steps gets no leader, and takes 2,653 bytes. With a drift of 100, it takes 61.

## 2027-01-07, a second review, at 9c0b9e4
No reading was changed or put under the wrong name. There are three bugs, all in the choice of
leaders. The first makes a gauge unreadable when an unrelated one is damaged, and the others only
cost bytes. The code hasn't changed since the first review, so its bug is still open.

Tried, through callers that aren't committed:
- 30 pairs of paces, with 20 planted delays each, and planted pairs among ten unrelated gauges.
- Sums of up to eight leaders, one leader at four delays, smooth and stepped ponds, readings of -9999
  for faults, and gauges that start partway through a month.
- 1,500 random records against a model of NOTES.md's rule for paces. Each got that pace or a pace of
  one slot, and no block was larger than with paces turned off.
- 2,000 gauges with many ties, in seven shapes, with and without paces. None took over 5 s.
- 60,000 forged blocks whose checksums were made to match, under `max_readings`. Of those, 16,786 were
  accepted, and `read_gauge` agreed with `decompress` on each.
- slow/import.sh, which passes.

Each input below starts on 1 January 2027, has the default options, and uses these helpers:

```stet
fn walk(edit rng: random.Rng, size: Size) -> List<Int> {
  var level = 0, x = List<Int>()
  for _ in 0..size {
    level += rng.below(201) - 100
    x.push(level)
  }

  x
}

// January at 15 minutes, with a reading in each pace.
fn slots(pace: Int, reading: fn(Int) -> Int) -> List<i32?> {
  List<i32?>.filled_by(2976, t => if t % pace == 0 { i32(reading(t)) } else { none })
}

// The straight line between readings that are a pace apart, rounded.
fn between(x: [Int], t: Int, pace: Int) -> Int {
  (from, to) = (x[t / pace], x[t / pace + 1])
  (F64(from) + F64((to - from) * (t % pace)) / F64(pace)).round().to_int_clamped()
}
```

### Bug 1: an unrelated gauge is kept as a leader, with a weight of 0
**Input.** The interval is 15 minutes. The toe repeats an hourly pond 12 hours later. The weir has
nothing to do with either.

```stet
var rng = random.new(85)
x = walk(edit rng, 800)
y = walk(edit rng, 744)
gauges: List<Gauge> = [
  Gauge { name: "pond", readings: slots(4, t => x[t / 4 + 12]) },
  Gauge { name: "toe", readings: slots(1, t => between(x, t, 4)) },
  Gauge { name: "weir", readings: slots(4, t => y[t / 4]) },
]
```

**Right answer.** The toe depends on the pond alone, and can be read when the weir is damaged.
README.md says that "a leader is kept only if it saves bytes", and one with a weight of 0 predicts
nothing. With that leader struck out, and the weights and filters left as they are, the block takes
1,763 bytes and gives the same readings.

**What it did.** The block takes 1,828 bytes. `describe` says that the toe follows the pond by 12
hours, and also the weir by 38 hours 15 minutes, with a weight of exactly 0. `dependencies` lists
both. With one bit of the block's last byte flipped, which is the weir's, `read_gauge` refuses the toe:
"block 0: the readings of weir are damaged".

Of the seeds 0 to 99, 59 give the toe a leader with a weight of 0, which is mostly the pond again. In
11, the weir leads it. With ten unrelated gauges, one of them leads it in 35. Noise doesn't stop it:
a toe at 0.8 of the pond, with noise of 0.5, followed one of ten unrelated gauges in 6 of 20 runs, by
a weight such as 0.0004. It wasn't seen where every gauge is read at every slot, and a year of the
demo's mixed dam has no weight of 0.

### Bug 2: a daily leader is often missed by a faster follower
**Input.** The interval is 15 minutes. The pond is read daily, and the toe repeats the straight line
between its readings, 36 hours later.

```stet
var rng = random.new(0)
x = walk(edit rng, 747)
gauges: List<Gauge> = [
  Gauge { name: "pond", readings: slots(96, t => x[t / 96 + 2]) },
  Gauge { name: "toe", readings: slots(1, t => between(x, t + 48, 96)) },
]
```

**Right answer.** The toe follows the pond by 36 hours, with a weight of about 1. README.md says that
any gauge can lead any other, whatever their paces, and only warns of a delay that's shorter than the
leader's pace. With the seed 1, that leader is found, and the toe takes 291 bytes.

**What it did.** The toe gets no leader, and takes 483 bytes. That happens for 9 of the seeds 0 to 19,
where it takes 423 to 513 bytes. For the other 11, it takes 272 to 339.

### Bug 3: a gauge that's installed in a month's last week gets no leader
**Input.** The interval is an hour. The toe starts on 25 January, and repeats the pond exactly, 3 hours
later.

```stet
var rng = random.new(0)
x = walk(edit rng, 747)
gauges: List<Gauge> = [
  Gauge { name: "pond", readings: List<i32?>.filled_by(744, t => i32(x[t + 3])) },
  Gauge { name: "toe", readings: List<i32?>.filled_by(744, t => if t < 576 { none } else { i32(x[t]) }) },
]
```

**Right answer.** The toe follows the pond by 3 hours, with a weight of 1, and takes about 11 bytes. It
does if just that last week is compressed, or if it starts two days earlier. Gauges may come and go,
and a short record isn't among the weak spots that README.md lists.

**What it did.** The toe gets no leader, and takes 182 bytes. The seeds 0 to 19 all miss it. At 15
minutes, an exact copy is missed with up to four days of readings, and at one minute, with one day.

### For the owner to decide
1. **A fine interval makes the default `max_delay` very costly, even for two gauges.** A day of two
   gauges at 100 readings a second, which is 140 MB of input, took 91 s and 12.3 GB. With
   `max_delay: 60s`, it took 7 s and 1.8 GB, and the block was the same size. README.md only warns of
   the number of gauges. Should it warn of this too?
2. **A month with no gauges breaks an archive.** README.md says to compress each month with the gauges
   that it has. If February has none, its series has no slots, so January to March is refused as not
   consecutive, though every month's block is there. The caller has to pass a gauge that's all gaps.
   Should README.md say so?
