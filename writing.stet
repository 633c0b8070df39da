// Checks a series, and writes each of its months as a block.

part of lagged_gauge

fn checked_schedule(series: Series) -> Schedule fails InvalidSeries {
  claim succeeds == series.is_valid()
  claim if succeeds { series.has_schedule(result) }

  slot_count = series.gauges.first()?.readings.size else 0
  var names = Set<Text>()
  for at, gauge in series.gauges {
    invariant every name: Text {
      names.has(name) == any k in 0..at { series.gauges[k].name == name }
    }

    if names.has(gauge.name) { fail :repeated_name(gauge.name) }
    if gauge.readings.size != slot_count { fail :uneven_length(gauge.name) }
    names.add(gauge.name)
  }

  if series.interval <= 0s { fail :bad_interval }
  Schedule.of(series.start, series.interval, slot_count) else fail :bad_dates
}

// Returns the options in slots.
fn limits_for(options: Options, interval: Duration) -> plan.Limits {
  require interval > 0s

  plan.Limits {
    max_chain: options.max_chain,
    max_leaders: options.max_leaders,
    max_delay: min(options.max_delay / interval, track.max_slots),
    max_stride: min(options.max_pace / interval, track.max_slots),
    day: if 24h.micros() % interval.micros() == 0 { 24h / interval } else { 0 },
  }
}

// Each month comes after the number of its first slot. With `parallel.map` here, a program that
// imports the package couldn't prove `compress_month`'s conditions. slow/import.sh tries that.
fn compress_months(
  series: Series,
  months: [(Size, Schedule)],
  limits: plan.Limits,
) -> List<List<u8>> {
  proved require series.is_valid(), every (first, times) in months { series.has_part(first, times) }
  claim result.size == months.size
  claim every at, (first, times) in months {
    is_written(result[at], series, first, times, limits.max_chain)
  }

  claim every bytes in result { block.has_real_leaders(bytes) }
  claim every bytes in result { has_paces_within(bytes, series.interval, limits.max_stride) }
  claim every at, (first, times) in months {
    is_no_larger(
      result[at],
      without_paces(series, first, times, limits.unpaced()),
      limits.max_stride,
    )
  }

  parallel.filled_by(months.size, at => compress_month(series, months[at].0, months[at].1, limits))
}

// The search is greedy, so only writing the month both ways makes sure that paces cost nothing.
fn compress_month(series: Series, first: Size, times: Schedule, limits: plan.Limits) -> List<u8> {
  proved require series.is_valid(), series.has_part(first, times)
  claim is_written(result, series, first, times, limits.max_chain), block.has_real_leaders(result)
  claim has_paces_within(result, series.interval, limits.max_stride)
  claim is_no_larger(
    result,
    without_paces(series, first, times, limits.unpaced()),
    limits.max_stride,
  )

  unpaced = without_paces(series, first, times, limits.unpaced())
  found = parallel.map(series.gauges, gauge => {
    paces.find(gauge.readings[first..first + times.slot_count], limits.max_stride)
  })

  if found.all(pace => pace.stride == 1) { return unpaced }
  paced = write_month(series, first, times, found, limits)
  if paced.size <= unpaced.size { paced } else { unpaced }
}

fn without_paces(series: Series, first: Size, times: Schedule, limits: plan.Limits) -> List<u8> {
  proved require series.is_valid(), series.has_part(first, times)
  claim is_written(result, series, first, times, limits.max_chain), block.has_real_leaders(result)
  claim has_paces_within(result, series.interval, 1)

  write_month(series, first, times, List.filled(series.gauges.size, Pace {}), limits)
}

fn write_month(
  series: Series,
  first: Size,
  times: Schedule,
  gauge_paces: [Pace],
  limits: plan.Limits,
) -> List<u8> {
  proved require series.is_valid(), series.has_part(first, times)
  proved require gauge_paces.size == series.gauges.size,
    every pace in gauge_paces { pace.fits(times.slot_count) }
  claim is_written(result, series, first, times, limits.max_chain), block.has_real_leaders(result)
  claim every max_stride: Size {
    if every pace in gauge_paces { pace.stride <= max(max_stride, 1) } {
      has_paces_within(result, series.interval, max_stride)
    }
  }

  names = series.gauges.map(gauge => gauge.name[..])
  tracks = parallel.filled_by(names.size, at => {
    Track.at_pace(series.gauges[at].readings[first..first + times.slot_count], gauge_paces[at])
  })

  // This is the month that the claims say the block is of.
  spec month = Month { schedule: times, max_chain: limits.max_chain, names, tracks }
  prove month.is_valid(), series.has_month(first, times, month)
  block.encode(times, names, plan.search(tracks, times.slot_count, limits), tracks)
}
