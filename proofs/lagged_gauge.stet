// Says how a series is spread over its blocks, and proves that it comes back from them.

part of lagged_gauge

// ## What's promised

// Every reading and gap comes back, with the names and the times.
pub proof fn a_series_comes_back(series: Series, options: Options, max_readings: Size) {
  require series.gauges.size * series.slot_count() <= max_readings
  claim if compress(series, options) returns blocks { decompress(blocks, max_readings) == series }

  archives_are_patchworks()
}

pub proof fn one_gauge_comes_back(
  series: Series,
  options: Options,
  gauge: Gauge,
  max_readings: Size,
) {
  require series.gauges.has(gauge), series.gauges.size * series.slot_count() <= max_readings
  claim if compress(series, options) returns blocks {
    read_gauge(blocks, gauge.name, max_readings)
      == History { start: series.start, interval: series.interval, readings: gauge.readings }
  }

  archives_are_patchworks()
}

// Each block can be opened, and has the caller's limit on chains.
pub proof fn blocks_keep_the_limit(series: Series, options: Options) {
  claim if compress(series, options) returns blocks {
    every bytes in blocks { Block.open(bytes).network.max_chain == options.max_chain }
  }
}

// No pace of more than one slot is slower than the caller's limit.
pub proof fn paces_keep_the_limit(series: Series, options: Options) {
  claim if compress(series, options) returns blocks {
    every bytes in blocks { describe(bytes).keeps_to(series.interval, options.max_pace) }
  }

  prove every summary: Summary {
    every month: Month {
      if series.interval > 0s
          and summary.has_paces_of(month)
          and has_strides_within(
            month,
            series.interval,
            options.max_pace.micros() / series.interval.micros(),
          ) {
        summary.keeps_to(series.interval, options.max_pace)
      }
    }
  }
}

spec fn Summary.keeps_to(self, interval: Duration, max_pace: Duration) -> Bool {
  every gauge in @gauges { gauge.pace == interval or gauge.pace <= max_pace }
}

// No block is larger than it would be with paces turned off.
pub proof fn paces_never_cost_bytes(series: Series, options: Options, off: PaceLimit) {
  require off.micros() < 2 * series.interval.micros()
  claim if compress(series, options) returns blocks {
    if compress(series, Options { ..options, max_pace: off }) returns unpaced {
      blocks.size == unpaced.size and every at, bytes in blocks { bytes.size <= unpaced[at].size }
    }
  }
}

// A block can be read without the others, and gives a stretch of the series, at its true times.
// `compress` claims that its blocks meet the first condition.
pub proof fn a_block_is_read_alone(
  series: Series,
  options: Options,
  blocks: [List<u8>],
  at: Size,
  max_readings: Size,
) {
  require is_compressed(blocks, series, options.max_chain)
  require at < blocks.size, series.gauges.size * series.slot_count() <= max_readings
  claim series.has_stretch(decompress([blocks[at]], max_readings))

  one_part_is_an_archive(series, blocks, at, max_readings)
  archives_are_patchworks()
}

spec fn Series.has_stretch(self, found: Series) -> Bool {
  any archive: Archive {
    identical(archive.series, self) and archive.is_valid() and archive.is_read_as(found)
  }
}

// ## A series in blocks

// Some consecutive months of a series. Each part has the number of its first slot, and its times.
spec data Archive { series: Series, max_chain: Size, parts: List<(Size, Schedule)> }

spec fn is_compressed(blocks: [List<u8>], series: Series, max_chain: Size) -> Bool {
  any archive: Archive {
    identical(archive.series, series)
      and archive.max_chain == max_chain
      and archive.is_in(blocks)
      and archive.is_whole()
  }
}

spec fn Series.names(self) -> List<Text> { @gauges.map(gauge => gauge.name) }

// A gauge's readings in some slots, if it has them.
spec fn Series.slice(self, gauge: Int, first: Int, end: Int) -> List<i32?> {
  is_there = 0 <= gauge < @gauges.size and 0 <= first <= end <= @gauges[gauge].readings.size
  if is_there { @gauges[gauge].readings[first..end] } else { [] }
}

spec fn Series.has_part(self, first: Size, times: Schedule) -> Bool {
  first + times.slot_count <= @slot_count()
    and times.slot_count <= track.max_slots
    and times.interval == @interval
    and times.start.micros() == @start.micros() + @interval.micros() * first
}

spec fn Series.has_month(self, first: Size, times: Schedule, month: Month) -> Bool {
  month.schedule == times
    and month.names == @names()
    and month.tracks.size == @gauges.size
    and every gauge, track in month.tracks {
      track.is_of(@slice(gauge, first, first + times.slot_count))
    }
}

spec fn is_written(
  bytes: [u8],
  series: Series,
  first: Size,
  times: Schedule,
  max_chain: Size,
) -> Bool {
  any month: Month {
    series.has_month(first, times, month)
      and month.max_chain == max_chain
      and block.is_block_of(bytes, month)
  }
}

spec fn has_paces_within(bytes: [u8], interval: Duration, max_stride: Int) -> Bool {
  any month: Month {
    block.is_block_of(bytes, month) and has_strides_within(month, interval, max_stride)
  }
}

spec fn has_strides_within(month: Month, interval: Duration, max_stride: Int) -> Bool {
  month.schedule.interval == interval
    and every track in month.tracks { track.pace.stride <= max(max_stride, 1) }
}

spec fn Summary.has_paces_of(self, month: Month) -> Bool {
  @gauges.size == month.tracks.size and every at, gauge in @gauges {
    gauge.pace == month.schedule.interval * month.tracks[at].pace.stride
  }
}

// With paces turned off, it's the very same block.
spec fn is_no_larger(bytes: [u8], unpaced: [u8], max_stride: Int) -> Bool {
  bytes.size <= unpaced.size and (max_stride >= 2 or bytes == unpaced)
}

// The number of a part's first slot, or of the slot after the last part.
spec fn Archive.start_of(self, at: Int) -> Int {
  if 0 <= at < @parts.size { @parts[at].0 } else { schedule.slots_in(@parts) }
}

spec fn Archive.is_valid(self) -> Bool {
  @series.is_valid()
    and @parts.size > 0
    and (every at, (first, times) in @parts {
      @series.has_part(first, times) and @start_of(at + 1) == first + times.slot_count
    })
    and every at in 1..@parts.size { @parts[at - 1].1.leads_into(@parts[at].1) }
}

spec fn Archive.only(self, at: Int) -> Archive {
  require 0 <= at < @parts.size

  Archive { ..self, parts: [@parts[at]] }
}

spec fn Archive.is_whole(self) -> Bool {
  @start_of(0) == 0 and @start_of(@parts.size) == @series.slot_count()
}

spec fn Archive.fits(self, max_readings: Size) -> Bool {
  @series.gauges.size * (@start_of(@parts.size) - @start_of(0)) <= max_readings
}

spec fn Archive.is_in(self, blocks: [List<u8>]) -> Bool {
  @is_valid() and blocks.size == @parts.size and every at, (first, times) in @parts {
    is_written(blocks[at], @series, first, times, @max_chain)
  }
}

// ## Reading it back

// A gauge's readings in all the parts.
spec fn Archive.readings(self, gauge: Int) -> List<i32?> {
  @series.slice(gauge, @start_of(0), @start_of(@parts.size))
}

spec fn Archive.has_times(self, start: Moment, interval: Duration) -> Bool {
  interval == @series.interval
    and start.micros() == @series.start.micros() + interval.micros() * @start_of(0)
}

spec fn Archive.is_read_as(self, found: Series) -> Bool {
  @has_times(found.start, found.interval)
    and found.gauges.size == @series.gauges.size
    and every at, gauge in found.gauges {
      gauge.name == @series.gauges[at].name and gauge.readings == @readings(at)
    }
}

spec fn Archive.patchwork(self) -> Patchwork {
  Patchwork {
    patches: @parts.map(((first, times)) => {
      Patch { series: @series, first, times, max_chain: @max_chain }
    }),
  }
}

// Whether reading the patchwork gives the archive's stretch of its series.
spec fn Archive.is_like(self, work: Patchwork) -> Bool {
  work.names() == @series.names()
    and work.slot_count() == @start_of(@parts.size) - @start_of(0)
    and work.patches.size > 0
    and @has_times(work.patches[0].times.start, work.patches[0].times.interval)
    and every at, gauge in @series.gauges { work.readings(gauge.name) == @readings(at) }
}

// The readers' claims are about patchworks, and an archive is one whose patches share a series.
proof fn archives_are_patchworks() {
  claim every archive: Archive {
    every blocks: List<List<u8>> {
      if archive.is_in(blocks) {
        archive.patchwork().is_in(blocks) and archive.is_like(archive.patchwork())
      }
    }
  }

  prove every archive: Archive {
    if archive.is_valid() { archive.is_like(archive.patchwork()) }
  } by {
    patches_of_one_series(archive, archive.parts.size)
  }
}

proof fn patches_of_one_series(archive: Archive, count: Int) {
  require archive.is_valid(), 0 <= count <= archive.parts.size
  decreases count

  spec work = archive.patchwork()
  spec (first, end) = (archive.start_of(0), archive.start_of(count))
  claim first <= end <= archive.series.slot_count(), work.slots_before(count) == end - first
  claim if count > 0 { work.names_before(count) == archive.series.names() }
  claim every at, gauge in archive.series.gauges {
    work.readings_before(gauge.name, count) == archive.series.slice(at, first, end)
  }

  if count > 0 { patches_of_one_series(archive, count - 1) }
}

proof fn one_part_is_an_archive(series: Series, blocks: [List<u8>], at: Size, max_readings: Size) {
  require at < blocks.size, series.gauges.size * series.slot_count() <= max_readings
  claim every archive: Archive {
    if identical(archive.series, series) and archive.is_in(blocks) {
      archive.only(at).is_in([blocks[at]]) and archive.only(at).fits(max_readings)
    }
  }
}
