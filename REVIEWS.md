# Reviews

## 2027-01-07, at b2060be
No reading was lost, changed or put under the wrong name. There's one bug, which only costs bytes.

Tried, through a caller that isn't committed:
- Planted leaders, with delays up to the limit and one past it, weights from -1 to 20,000, drift,
  cycles, spikes, gaps, stuck and dying leaders, mixed paces and reprogrammed loggers.
- Up to 2,000 gauges that were identical, or in one line, with `max_chain` at 3 and at 100,000. None
  took over 1.5 s.
- The first and last dates, a leap day, intervals from 1 µs to the largest, the largest options, no
  slots, and odd names.
- Every change, loss or cut at one byte of two blocks with different gauges, and a byte put in at each
  place: 88,236 in all. `decompress` refused each, and `read_gauge` never gave a wrong reading.

### Bug: a strong regular cycle hides a leader, even from its exact copy
**Input.** Two gauges, read hourly through January 2027, with the default options. The pond swings
once a day, as a pumped one might, and wanders a little. The toe repeats it exactly, 3 hours later.

```stet
var rng = random.new(1), level = 0, x = List<i32?>()
for t in 0..747 {
  level += rng.below(5) - 2
  x.push(i32(level + (10_000.0 * (tau * F64(t) / 24.0).sin()).round().to_int_clamped()))
}

gauges: List<Gauge> = [
  Gauge { name: "pond", readings: x[3..] },
  Gauge { name: "toe", readings: x[..744] },
]
```

**Right answer.** The toe follows the pond by 3 hours, with a weight of 1, and takes about 20 bytes.
SPEC.md has the package search for each gauge's best leaders and delays, and README.md says that
planted ones are found. There's only one leader to choose, and cycles aren't among the weak spots
that README.md lists. With a swing of 3,000, that leader is found, and the toe takes 16 bytes.

**What it did.** `describe` lists no leaders. The toe takes 649 bytes and the block 1,273, just as with
`max_chain: 0`. With `max_delay: 3h`, it reports a delay of 2 hours, and the toe takes 423 bytes.

It isn't one unlucky input. Here the pond wanders by normal steps, and each row is for 20 seeds:

| Interval | Period | Swing | Step | The toe | No leader found |
|-|-|-:|-:|-|-:|
| 1 h | 24 h | 10,000 | 1 | An exact copy | 14 |
| 1 h | 24 h | 10,000 | 3 | 0.8 of the pond, and both have noise of 0.5 | 18 |
| 1 h | 12.42 h | 1,000 | 3 | An exact copy | 19 |
| 15 min | 24 h | 10,000 | 3 | An exact copy | 20 |

### For the owner to decide
README.md or NOTES.md names each of these limits, so they aren't counted as bugs.

1. **Loggers that keep their own seconds are costly.** README.md says to use an interval that fits
   every reading's time, which is then 1 s. One month of 40 hourly gauges, under 30,000 readings, took
   40 s to compress, and the caller's run peaked at 5.8 GB. Ten gauges took 12 s and 1.6 GB. At that
   rate, 200 would need over 25 GB. Should the README warn of this, or the cost go by readings?
2. **Raising `max_chain` may not lengthen a chain.** Take five hourly gauges, each an exact copy of the
   one before it, 30 hours later. With `max_chain: 100`, the third gets no leader, though linking it
   would break no rule. The block takes 1,761 bytes, as it does with a limit of 3, where about 1,050
   would do. Eight such gauges take 2,661 bytes, where about 1,250 would do. Is that greedy enough to
   mend?
3. **`max_readings` has no default.** A forged block of 30 bytes made `decompress` take 1.9 GB, and
   could have asked for ten times that. With `max_readings` set, it was refused.
4. **A leader's own steady drift hides it.** With steps of about 30 and a drift of 300 a slot, a gauge
   that repeats just the steps gets no leader, and takes 2,653 bytes. With a drift of 100, it takes 61.
