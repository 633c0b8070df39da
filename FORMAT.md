# The block format, version 2
Version 1 is the same, except that it has no paces. A block in which every gauge has a pace of one
slot is written in version 1.

A *number* is an unsigned LEB128. A *signed* number is first given its zigzag code, which turns
0, -1, 1, -2… into 0, 1, 2, 3…. A *checksum* is a CRC-32 in four bytes, lowest first.

## Block
1. The letters `LGC`, and the version (byte).
2. The header's size in bytes (number), and the header.
3. The checksum of all of the above.
4. Each gauge's section, in the header's order, with nothing after the last.

## Header
1. The first slot's time in microseconds since 1970 (signed).
2. The interval in microseconds, the count of slots, the limit on chains and the count of gauges
   (numbers).
3. For each gauge:
   - Its name's size (number), and its name in UTF-8. No two names are the same.
   - Twice its level, plus 1 if its pace is more than one slot (number). In version 1, this is just
     the level. The level is at most the limit on chains.
   - If its pace is more than one slot, the pace in slots, which is less than the count of slots, and
     its first due slot, which is less than the pace (numbers).
   - Its *own* filter.
   - Its count of leaders (byte, at most 8). If that isn't 0:
     - For each leader, its position in the header and its delay in slots (numbers), and its weight
       (signed, at most 8191 either way). It's on a lower level, and its delay is less than the
       count of slots.
     - A shift (byte, at most 24), and the *led* filter.
   - Its section's size (number), and its section's checksum.

A filter is a limit's exponent (byte, at most 30), a count of weights (byte, at most 8), and those
weights (signed, at most 511 either way).

## Section
Slots count from 0. A gauge is *due* in its first due slot, and once in each pace after that. With a
pace of one slot, every slot is due, and the section is one part. Otherwise it has:

1. The size of the next item in bytes (number), which is 0 if there are no extra readings.
2. A part with the readings that weren't due. It's that of a gauge with a pace of one slot, no leaders
   and a filter with no weights. It has gaps in the due slots, which a reader ignores.
3. A part with the readings that were due.

## Part
A part only covers the due slots. A *step* is one that has a reading, as does the due slot before it.
Its *change* is the difference between the two. Any other with a reading is a *restart*. Readings,
changes and predictions are 32-bit integers whose sums and differences wrap.

1. A count of runs (number), and a list of that many. Runs of readings and of gaps alternate,
   starting with readings, and one more run fills the remaining due slots. Only the first may be empty.
   From the third on, the list holds a run's length less that of the run two before it.
2. A list with each restart's reading, less the gauge's last due reading before it, or less 0.
3. A list of the errors of the steps that aren't led.
4. A list of the errors of the steps that are led.

A leader's *level* in slot `u` is a reading and an amount *beyond* it, in 64ths. If the leader is due
in `u`, that's its reading there, and 0. Otherwise it's the reading in its last due slot, `s` slots
before `u`, and `64 * c * s / its pace`, where `c` is the change in its next due slot. It has no level
if one of those readings is a gap, or is outside the block.

The step in slot `t`, of a gauge whose pace is `p`, is *led* if the gauge has leaders, and each has a
level in slots `t - p - delay` and `t - delay`. A leader's *movement* is 64 times the difference
between those levels' readings, plus the difference between their amounts beyond. So where both paces
are one slot, it's 64 times the leader's change in slot `t - delay`.

A step's change is its error plus its prediction. Here `/` and `>>` round down:

    lead(t)       = (sum of weight * the leader's movement) >> shift
    prediction(t) = (64 * lead(t) + 2048 + sum of the filter's k-th weight * leftover(t - k * p)) >> 12
    leftover(u)   = 64 * change(u) - lead(u), held to within 2^exponent of 0

`k` counts from 1. A led step uses the led filter, and takes the leftover of any slot that isn't led
to be 0. Any other step uses the own filter, takes every `lead` to be 0, and takes the leftover of
any slot that isn't a step to be 0.

## List
A list holds 32-bit integers as their zigzag codes, in groups of 64, of which the last may be short.
Its bits and its fields go lowest first, and it's padded to a whole byte. A group starts with a 5-bit
mode.

- In modes 0 to 30, each code follows as a Rice code whose parameter is the mode.
- In mode 31, only the codes that aren't 0 follow, in order. Each is a 1, its position in 6 bits, and
  the code less 1 as a Rice code with the parameter 0. A 0 ends the group.

A Rice code with the parameter `p` is `code >> p` zeros, a 1, and the code's low `p` bits. Where that
would be 12 zeros or more, it's 12 zeros, the code's width less 1 in 5 bits, and the code in that
width.
