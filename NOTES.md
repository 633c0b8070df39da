# Notes

## Open questions about the spec
- **What is a reading?** The spec doesn't say. Here it's a signed 32-bit whole number in the
  instrument's own unit, such as counts or pascals. A caller with decimals scales them first.
- **When are readings taken?** Here all gauges share one schedule, a start and a fixed interval, and
  a slot with no reading is a gap. A reading's own timestamp, if it's off that schedule, isn't kept.
- **What is a month?** Here it's a calendar month in UTC.
- **How is a chain measured?** Here it's counted in links, so a limit of 0 allows no leaders, and a
  limit of 1 allows only leaders that have none themselves.

## Rules that must always hold
1. Every reading and every gap comes back exactly, however unusual a spike is.
2. No gauge depends on itself, directly or through others.
3. No chain of dependencies is longer than the caller's limit.
4. Reading one gauge decodes only that gauge and the gauges that it depends on.
5. When a leader's reading is missing, the gauge is predicted from its own past.
6. Each month is fitted by itself, and its block can be read without any other.
7. A damaged block is refused. It doesn't give wrong readings or crash the reader.
