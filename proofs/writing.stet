// Says what the writer claims of paces, and proves that a series' months make a patchwork.

part of lagged_gauge

spec fn has_paces_within(bytes: [u8], interval: Duration, max_stride: Int) -> Bool {
  any month: Month {
    block.is_block_of(bytes, month) and has_strides_within(month, interval, max_stride)
  }
}

spec fn has_strides_within(month: Month, interval: Duration, max_stride: Int) -> Bool {
  month.schedule.interval == interval
    and every track in month.tracks { track.pace.stride <= max(max_stride, 1) }
}

spec fn Summary.has_paces_of(self, month: Month) -> Bool {
  @gauges.size == month.tracks.size and every at, gauge in @gauges {
    gauge.pace == month.schedule.interval * month.tracks[at].pace.stride
  }
}

// With paces turned off, it's the very same block.
spec fn is_no_larger(bytes: [u8], unpaced: [u8], max_stride: Int) -> Bool {
  bytes.size <= unpaced.size and (max_stride >= 2 or bytes == unpaced)
}

proof fn months_make_a_patchwork(
  series: Series,
  whole: Schedule,
  months: [(Size, Schedule)],
  blocks: [List<u8>],
  max_chain: Size,
) {
  require series.is_valid(), series.has_schedule(whole), whole.is_cut_into(months)
  require blocks.size == months.size,
    every at, (first, times) in months { is_written(blocks[at], series, first, times, max_chain) }
  claim is_compressed(blocks, series, max_chain)

  work = Patchwork {
    patches: months.map(((first, times)) => Patch { series, first, times, max_chain }),
  }

  prove work.is_in(blocks), work.is_all_of(series)
}
