# Notes

## Open questions about the spec
None.

## Rules that must always hold
1. Every reading and every gap comes back exactly, in its own slot, however unusual a spike is, and
   whether or not it was due. Nothing is filled in.
2. No gauge depends on itself, directly or through others.
3. No chain of dependencies is longer than the caller's limit.
4. Reading one gauge decodes only that gauge and the gauges that it depends on.
5. When a prediction needs a leader's reading that was due and isn't there, the gauge is predicted
   from its own past, at its own pace. The slots between due readings aren't missing.
6. Each month is fitted by itself, paces too, and its block can be read without any other.
7. A damaged block is refused. It doesn't give wrong readings or crash the reader.
8. A reader's time and memory are in proportion to the blocks' size and the slots that it decodes,
   whoever wrote the blocks. The gaps that it returns where a block lacks a gauge count as decoded.
9. No block is larger than it would be with paces turned off.
10. No pace of more than one slot is slower than the caller's limit.
11. When blocks are read together, every stored reading comes back under its own gauge's name, at its
    own time, and every other slot is a gap. Blocks may have different gauges, in any order.
12. An archive that could be read before gives the same answer, under the same `max_readings`.
13. No block that's written has a leader with a weight of 0.
14. Every leader that's written saves bytes: striking out any one, with the other weights and the
    filters left as they are, would make the block larger.

## Other rules that a user would notice
- A gauge's pace is the one, within `max_pace`, at which the most readings come one pace after
  another. One slot is tried, and the three commonest longer distances between its readings. A tie
  goes to the faster. A pace of more than one slot needs at least two such readings, and a quarter of
  all the gauge's.
- A pace's first due slot is within one pace of the block's start, whether or not it has a reading.
- If paces would make a month's block larger, every gauge in it has a pace of one slot.
- A leader is taken to move in a straight line from each due reading to the next. Its extra readings
  are never used.
- A prediction needs the leader's level at two times: a delay before the follower's slot, and a delay
  before its last due slot. Each takes the leader's reading if one is due then, or else the due
  readings on either side. Those in between aren't needed.
- A reading outside the month counts as missing. So a follower falls back at the start of a month,
  until the delay has passed, and at the end if it has outrun a slower leader's last reading.
- A gauge only becomes a leader if it matches better than chance would, even if it would save a few
  bytes. A slower leader's match is judged by its own readings, and not by the slots between them.
- If any one of a gauge's leaders is missing, none of them is used for that slot.
- The first due reading after a missed one is predicted to equal the last due reading before it.
- A delay may be 0, and is a whole number of the series' slots, whatever the paces. `max_delay` is
  rounded down to one.
- `max_readings` has no default, so that no honest archive is refused. It counts every slot, due or
  not, and a gauge's gaps in a block that lacks it. Unless the caller sets it, a forged block of
  about 40 bytes can ask for over 16 GB.
- `compress` refuses gauges with the same name or different lengths, an interval that isn't
  positive, and slots outside the years 0 to 9999.
- A series with no slots gets one block. A month with 2^31 slots or more gets several.
- Blocks are only joined if each starts where the one before it ends, at the same interval.
  Their gauges, their paces and their versions of the format may differ.
- A block with no slots still adds its gauges to an archive.
- Blocks that don't join are refused as such, even if none of them has the gauge that was asked for.
- `read_gauge` doesn't notice damage to the readings of a gauge that it doesn't need, and `describe`
  and `dependencies` need none. All three refuse a block whose header is damaged, or that's been cut
  short.
- Blocks in versions 1 and 2 of the format have to stay readable. In version 1, every gauge has a
  pace of one slot, and a month in which they all do is still written in it.
