# Notes

## Open questions about the spec
None.

## Rules that must always hold
1. Every reading and every gap comes back exactly, under its own gauge's name and at its own time,
   however unusual a spike is, and whether or not it was due. Blocks that are read together may have
   different gauges, in any order. Nothing is filled in, so every other slot is a gap.
2. No gauge depends on itself, directly or through others, and no chain of dependencies is longer
   than the caller's limit.
3. Reading one gauge decodes only that gauge and the gauges that it depends on.
4. When a prediction needs a leader's reading that was due and isn't there, the gauge is predicted
   from its own past, at its own pace. The slots between due readings aren't missing.
5. Each month is fitted by itself, paces too, and its block can be read without any other.
6. A damaged block is refused. It doesn't give wrong readings or crash the reader.
7. A reader's time and memory are in proportion to the blocks' size and the slots that it decodes,
   whoever wrote the blocks. The gaps that it returns where a block lacks a gauge count as decoded.
8. No block is larger than it would be with paces turned off.
9. No pace of more than one slot is slower than the caller's limit.
10. Every leader that's written has a weight other than 0, and saves bytes: striking out any one,
    with the other weights and the filters left as they are, would make the block larger.
11. Blocks in versions 1 and 2 of the format stay readable.

## Other rules that a user would notice
- A gauge's pace is the one, within `max_pace`, at which the most readings come one pace after
  another. One slot is tried, and the three commonest longer distances between its readings. A tie
  goes to the faster. A pace of more than one slot needs at least two such readings, and a quarter of
  all the gauge's.
- A pace's first due slot is within one pace of the block's start, whether or not it has a reading.
  In a block in version 1, every gauge has a pace of one slot.
- A prediction needs the leader's level at two times: a delay before the follower's slot, and a delay
  before its last due slot. Each takes the leader's reading if one is due then, or else the due
  readings on either side. Those in between aren't needed. If any one of a gauge's leaders is
  missing, none of them is used for that slot.
- A reading outside the month counts as missing. So a follower falls back at the start of a month,
  until the delay has passed, and at the end if it has outrun a slower leader's last reading.
- The first due reading after a missed one is predicted to equal the last due reading before it.
- A gauge only becomes a leader if it matches better than chance would, even if it would save a few
  bytes. A slower leader's match is judged by its own readings, and not by the slots between them.
- A delay may be 0, and is a whole number of the series' slots, whatever the paces. `max_delay` is
  rounded down to one.
- `max_readings` has no default, so that no honest archive is refused. It counts every slot, due or
  not. Unless the caller sets it, a forged block of about 40 bytes can ask for over 16 GB.
- `compress` refuses gauges with the same name or different lengths, an interval that isn't
  positive, and slots outside the years 0 to 9999.
- A series with no slots gets one block, which still adds its gauges to an archive. A month with 2^31
  slots or more gets several.
- Blocks that are joined may differ in their paces and their versions of the format. Blocks that
  don't join are refused as such, even if none of them has the gauge that was asked for.
- `read_gauge`, `describe` and `dependencies` all refuse a block that's been cut short.
