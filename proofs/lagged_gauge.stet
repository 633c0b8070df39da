// States what's promised of the public calls. patchwork.stet says what stored blocks hold.

part of lagged_gauge

// ## The round trip

// Every reading and gap comes back, with the names and the times.
pub proof fn a_series_comes_back(series: Series, options: Options, max_readings: Size) {
  require series.gauges.size * series.slot_count() <= max_readings
  claim if compress(series, options) returns blocks { decompress(blocks, max_readings) == series }

  whole_series_is_read(series)
}

pub proof fn one_gauge_comes_back(
  series: Series,
  options: Options,
  gauge: Gauge,
  max_readings: Size,
) {
  require series.gauges.has(gauge), series.gauges.size * series.slot_count() <= max_readings
  claim if compress(series, options) returns blocks {
    read_gauge(blocks, gauge.name, max_readings)
      == History { start: series.start, interval: series.interval, readings: gauge.readings }
  }

  whole_series_is_read(series)
}

// A block can be read without the others, and gives a stretch of the series, at its true times.
// `compress` claims that its blocks meet the first condition.
pub proof fn a_block_is_read_alone(
  series: Series,
  options: Options,
  blocks: [List<u8>],
  at: Size,
  max_readings: Size,
) {
  require is_compressed(blocks, series, options.max_chain)
  require at < blocks.size, series.gauges.size * series.slot_count() <= max_readings
  claim series.has_stretch(decompress([blocks[at]], max_readings))

  prove every work: Patchwork {
    if work.is_in(blocks) and work.is_all_of(series) {
      work.only(at).is_in([blocks[at]]) and work.only(at).is_stretch_of(series, max_readings)
    }
  } by {
    one_patch_is_a_stretch(work, series, at, max_readings)
  }
}

// Whether what's found has each of the series' gauges, in some run of its slots.
spec fn Series.has_stretch(self, found: Series) -> Bool {
  any first: Int {
    any end: Int { @has_stretch_at(first, end, found) }
  }
}

spec fn Series.has_stretch_at(self, first: Int, end: Int, found: Series) -> Bool {
  0 <= first <= end <= @slot_count()
    and found.interval == @interval
    and found.start.micros() == @start.micros() + @interval.micros() * first
    and found.gauges.size == @gauges.size
    and every at, gauge in found.gauges {
      gauge.name == @gauges[at].name and gauge.readings == @slice(at, first, end)
    }
}

// No reading is lost, made up, moved to another time or put under another name. `compress` claims
// that each of its blocks is written from a patch.
pub proof fn readings_keep_their_names_and_times(
  blocks: [List<u8>],
  max_readings: Size,
  name: Text,
  time: Moment,
  value: i32,
) {
  claim every work: Patchwork {
    if work.is_in(blocks) and work.fits(max_readings) {
      decompress(blocks, max_readings).has_reading(name, time, value)
        == any patch in work.patches { patch.has_reading(name, time, value) }
    }
  }

  prove every work: Patchwork {
    every found: Series {
      if work.is_valid() and work.is_read_as(found) {
        found.has_reading(name, time, value)
          == any patch in work.patches { patch.has_reading(name, time, value) }
      }
    }
  } by {
    read_as_stored(work, found, name, time, value)
  }
}

spec fn Series.has_reading(self, name: Str, time: Moment, value: i32) -> Bool {
  any gauge in @gauges {
    gauge.name == name and has_reading_at(gauge.readings, @start, @interval, time, value)
  }
}

spec fn Patch.has_reading(self, name: Str, time: Moment, value: i32) -> Bool {
  any at, gauge in @series.gauges {
    gauge.name == name
      and has_reading_at(@readings_at(at), @times.start, @times.interval, time, value)
  }
}

spec fn has_reading_at(
  readings: [i32?],
  start: Moment,
  interval: Duration,
  time: Moment,
  value: i32,
) -> Bool {
  any slot, reading in readings {
    reading == some(value) and time.micros() == start.micros() + interval.micros() * slot
  }
}

// ## The caller's limits

// Each block can be opened, and has the caller's limit on chains.
pub proof fn blocks_keep_the_limit(series: Series, options: Options) {
  claim if compress(series, options) returns blocks {
    every bytes in blocks { Block.open(bytes).network.max_chain == options.max_chain }
  }
}

// No pace of more than one slot is slower than the caller's limit.
pub proof fn paces_keep_the_limit(series: Series, options: Options) {
  claim if compress(series, options) returns blocks {
    every bytes in blocks { describe(bytes).keeps_to(series.interval, options.max_pace) }
  }

  prove every summary: Summary {
    every month: Month {
      if series.interval > 0s
          and summary.has_paces_of(month)
          and has_strides_within(
            month,
            series.interval,
            options.max_pace.micros() / series.interval.micros(),
          ) {
        summary.keeps_to(series.interval, options.max_pace)
      }
    }
  }
}

spec fn Summary.keeps_to(self, interval: Duration, max_pace: Duration) -> Bool {
  every gauge in @gauges { gauge.pace == interval or gauge.pace <= max_pace }
}

// No block is larger than it would be with paces turned off.
pub proof fn paces_never_cost_bytes(series: Series, options: Options, off: PaceLimit) {
  require off.micros() < 2 * series.interval.micros()
  claim if compress(series, options) returns blocks {
    if compress(series, Options { ..options, max_pace: off }) returns unpaced {
      blocks.size == unpaced.size and every at, bytes in blocks { bytes.size <= unpaced[at].size }
    }
  }

  if series.is_valid() {
    limits = limits_for(options, series.interval)
    without = limits_for(Options { ..options, max_pace: off }, series.interval)
    prove without.max_stride < 2, identical(without.unpaced(), limits.unpaced())
  }
}
