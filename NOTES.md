# Notes

## Open questions about the spec
- **What is a reading?** The spec doesn't say. Here it's a signed 32-bit whole number in the
  instrument's own unit, such as counts or pascals. A caller with decimals scales them first.
- **When are readings taken?** Here all gauges share one schedule, a start and a fixed interval, and
  a slot with no reading is a gap. A reading's own timestamp, if it's off that schedule, isn't kept.
- **What is a month?** Here it's a calendar month in UTC.
- **How is a chain measured?** Here it's counted in links, so a limit of 0 allows no leaders, and a
  limit of 1 allows only leaders that have none themselves.
- **Should a gauge that's read less often than the others be able to lead?** Here it can't, so a pond
  that's read hourly saves nothing for gauges that are read every 15 minutes. Letting it lead would
  need a new version of the format.
- **Should `max_readings` have a default?** Here it has none, so that no honest archive is refused.
  Unless the caller sets it, a forged block of about 40 bytes can ask for 2^31 slots, or over 16 GB.

## Rules that must always hold
1. Every reading and every gap comes back exactly, however unusual a spike is.
2. No gauge depends on itself, directly or through others.
3. No chain of dependencies is longer than the caller's limit.
4. Reading one gauge decodes only that gauge and the gauges that it depends on.
5. When a leader's reading is missing, the gauge is predicted from its own past.
6. Each month is fitted by itself, and its block can be read without any other.
7. A damaged block is refused. It doesn't give wrong readings or crash the reader.
8. A reader's time and memory are in proportion to the blocks' size and the readings that it decodes,
   whoever wrote the blocks.

## Other rules that a user would notice
- A leader's change needs two readings in a row, so one missing reading makes its followers fall back
  for two slots. So do the slots at the start of a month, until the delay has passed.
- If any one of a gauge's leaders is missing, none of them is used for that slot.
- The first reading after a gap is predicted to equal the last one before it. So a gauge that's read
  less often than every slot neither leads nor follows. Give such gauges a series of their own.
- A delay may be 0, and is a whole number of slots. `max_delay` is rounded down to one.
- `compress` refuses gauges with the same name or different lengths, an interval that isn't
  positive, and slots outside the years 0 to 9999.
- A series with no slots gets one block. A month with 2^31 slots or more gets several.
- Blocks are only joined if each starts where the one before it ends, at the same interval.
  `decompress` also needs the same gauges in the same order, but `read_gauge` doesn't.
- `read_gauge` doesn't notice damage to the readings of a gauge that it doesn't need, and `describe`
  and `dependencies` need none. All three refuse a block whose header is damaged, or that's been cut
  short.
- Blocks in version 1 of the format have to stay readable.
