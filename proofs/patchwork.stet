// Says what stored blocks hold, and what should be read from them. Every claim on `compress` and
// the readers describes blocks in this one way, whether or not they're all from one series.

part of lagged_gauge

// ## What blocks hold

// What one block holds, which is some slots of every gauge of a series.
spec data Patch { series: Series, first: Size, times: Schedule, max_chain: Size }

// Consecutive blocks, which may all have come from different calls of `compress`.
spec data Patchwork { patches: List<Patch> }

spec fn Patch.is_valid(self) -> Bool { @series.is_valid() and @series.has_part(@first, @times) }

spec fn Patchwork.is_valid(self) -> Bool {
  @patches.size > 0
    and (every patch in @patches { patch.is_valid() })
    and every at in 1..@patches.size { @patches[at - 1].times.leads_into(@patches[at].times) }
}

spec fn Patchwork.is_in(self, blocks: [List<u8>]) -> Bool {
  @is_valid() and blocks.size == @patches.size and every at, patch in @patches {
    is_written(blocks[at], patch.series, patch.first, patch.times, patch.max_chain)
  }
}

spec fn Series.names(self) -> List<Text> { @gauges.map(gauge => gauge.name) }

// A gauge's readings in some slots, if it has them.
spec fn Series.slice(self, gauge: Int, first: Int, end: Int) -> List<i32?> {
  is_there = 0 <= gauge < @gauges.size and 0 <= first <= end <= @gauges[gauge].readings.size
  if is_there { @gauges[gauge].readings[first..end] } else { [] }
}

spec fn Series.has_part(self, first: Size, times: Schedule) -> Bool {
  first + times.slot_count <= @slot_count()
    and times.slot_count <= track.max_slots
    and times.interval == @interval
    and times.start.micros() == @start.micros() + @interval.micros() * first
}

spec fn Series.has_month(self, first: Size, times: Schedule, month: Month) -> Bool {
  month.schedule == times
    and month.names == @names()
    and month.tracks.size == @gauges.size
    and every gauge, track in month.tracks {
      track.is_of(@slice(gauge, first, first + times.slot_count))
    }
}

spec fn is_written(
  bytes: [u8],
  series: Series,
  first: Size,
  times: Schedule,
  max_chain: Size,
) -> Bool {
  any month: Month {
    series.has_month(first, times, month)
      and month.max_chain == max_chain
      and block.is_block_of(bytes, month)
  }
}

// ## What should be read from them

spec fn gaps(count: Int) -> List<i32?> {
  claim result.size == max(count, 0), every reading in result { reading is none }

  if count <= 0 { [] } else { gaps(count - 1) + [none] }
}

spec fn Patch.position(self, name: Str) -> Int? {
  @series.gauges.find_where(gauge => gauge.name == name)
}

spec fn Patch.readings_at(self, position: Int?) -> List<i32?> {
  gauge = position else return gaps(@times.slot_count)
  @series.slice(gauge, @first, @first + @times.slot_count)
}

// Each patch adds the gauges that are new, in its own order.
spec fn Patchwork.names_before(self, end: Int) -> List<Text> {
  decreases end

  if not 0 < end <= @patches.size { return [] }
  known = @names_before(end - 1)
  known + @patches[end - 1].series.names().filter(name => not known.has(name))
}

spec fn Patchwork.slots_before(self, end: Int) -> Int {
  claim result >= 0
  decreases end

  if 0 < end <= @patches.size {
    @slots_before(end - 1) + @patches[end - 1].times.slot_count
  } else {
    0
  }
}

spec fn Patchwork.readings_before(self, name: Str, end: Int) -> List<i32?> {
  decreases end

  if not 0 < end <= @patches.size { return [] }
  patch = @patches[end - 1]
  @readings_before(name, end - 1) + patch.readings_at(patch.position(name))
}

spec fn Patchwork.names(self) -> List<Text> { @names_before(@patches.size) }
spec fn Patchwork.slot_count(self) -> Int { @slots_before(@patches.size) }

spec fn Patchwork.readings(self, name: Str) -> List<i32?> { @readings_before(name, @patches.size) }

spec fn Patchwork.fits(self, max_readings: Size) -> Bool {
  @names().size * @slot_count() <= max_readings
}

spec fn Patchwork.has_times(self, start: Moment, interval: Duration) -> Bool {
  @patches.size > 0 and start == @patches[0].times.start and interval == @patches[0].times.interval
}

spec fn Patchwork.has_gauges(self, gauges: [Gauge]) -> Bool {
  gauges.size == @names().size and every at, gauge in gauges {
    gauge.name == @names()[at] and gauge.readings == @readings(gauge.name)
  }
}

spec fn Patchwork.is_read_as(self, found: Series) -> Bool {
  @has_times(found.start, found.interval) and @has_gauges(found.gauges)
}

spec fn Patchwork.has_history(self, name: Str, found: History) -> Bool {
  @has_times(found.start, found.interval) and found.readings == @readings(name)
}

// ## Blocks from one series

// What `compress` claims of its blocks.
spec fn is_compressed(blocks: [List<u8>], series: Series, max_chain: Size) -> Bool {
  any work: Patchwork {
    work.is_in(blocks)
      and work.is_all_of(series)
      and every patch in work.patches { patch.max_chain == max_chain }
  }
}

// The number of the slot after the patch's last.
spec fn Patch.end(self) -> Int { @first + @times.slot_count }

// Whether each patch has the series' next slots.
spec fn Patchwork.is_cut_from(self, series: Series) -> Bool {
  (every patch in @patches { identical(patch.series, series) })
    and every at in 1..@patches.size { @patches[at].first == @patches[at - 1].end() }
}

spec fn Patchwork.is_all_of(self, series: Series) -> Bool {
  @is_cut_from(series)
    and @patches.size > 0
    and @patches[0].first == 0
    and @patches[@patches.size - 1].end() == series.slot_count()
}

// What should be read from all of a series' patches is that very series.
proof fn whole_series_is_read(series: Series) {
  claim every work: Patchwork {
    if work.is_valid() and work.is_all_of(series) {
      work.names() == series.names()
        and work.slot_count() == series.slot_count()
        and work.has_times(series.start, series.interval)
        and every gauge in series.gauges { work.readings(gauge.name) == gauge.readings }
    }
  } by {
    patches_of_one_series(work, series, work.patches.size)
  }
}

spec fn Patchwork.only(self, at: Int) -> Patchwork {
  require 0 <= at < @patches.size

  Patchwork { patches: [@patches[at]] }
}

// Whether it can be read within `max_readings`, and what should be read is a stretch of the series.
spec fn Patchwork.is_stretch_of(self, series: Series, max_readings: Size) -> Bool {
  @fits(max_readings) and every found: Series {
    if @is_read_as(found) { series.has_stretch(found) }
  }
}

proof fn one_patch_is_a_stretch(work: Patchwork, series: Series, at: Size, max_readings: Size) {
  require work.is_valid(), work.is_cut_from(series), at < work.patches.size
  require series.gauges.size * series.slot_count() <= max_readings
  claim work.only(at).is_stretch_of(series, max_readings)

  patches_of_one_series(work.only(at), series, 1)
  prove every found: Series {
    if work.only(at).is_read_as(found) {
      series.has_stretch_at(work.patches[at].first, work.patches[at].end(), found)
    }
  }
}

proof fn patches_of_one_series(work: Patchwork, series: Series, count: Int) {
  require work.is_valid(), work.is_cut_from(series), 0 < count <= work.patches.size
  decreases count

  spec (first, end) = (work.patches[0].first, work.patches[count - 1].end())
  claim first <= end <= series.slot_count(), work.slots_before(count) == end - first
  claim work.names_before(count) == series.names()
  claim every at, gauge in series.gauges {
    work.readings_before(gauge.name, count) == series.slice(at, first, end)
  }

  if count > 1 { patches_of_one_series(work, series, count - 1) }
}
