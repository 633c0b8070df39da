// Says what the readers hold at each stage, and proves that they end with what the blocks hold.

part of lagged_gauge

// ## Opening and decoding blocks

spec fn Patch.is_opened_as(self, opened: Block) -> Bool {
  opaque

  claim if result {
    opened.schedule == @times
      and opened.entries.size == @series.gauges.size
      and every gauge, entry in opened.entries { entry.name == @series.gauges[gauge].name }
  }

  any month: Month {
    @series.has_month(@first, @times, month) and opened.is_of(month)
  }
}

spec fn Patchwork.is_opened_as(self, opened: [Block]) -> Bool {
  @is_valid()
    and opened.size == @patches.size
    and every at, month in opened { @patches[at].is_opened_as(month) }
}

spec fn Patch.is_decoded_as(self, gauges: [List<i32?>]) -> Bool {
  gauges.size == @series.gauges.size
    and every gauge, readings in gauges { readings == @readings_at(gauge) }
}

spec fn Patchwork.is_decoded_as(self, decoded: [List<List<i32?>>]) -> Bool {
  decoded.size == @patches.size
    and every at, gauges in decoded { @patches[at].is_decoded_as(gauges) }
}

spec fn are_positions_in(positions: [Size?], opened: [Block]) -> Bool {
  positions.size == opened.size and every at, position in positions {
    if position is some(gauge) { gauge < opened[at].entries.size }
  }
}

spec fn Patchwork.has_positions(self, name: Str, positions: [Size?]) -> Bool {
  positions.size == @patches.size
    and every at, position in positions { position == @patches[at].position(name) }
}

proof fn names_are_the_patches(work: Patchwork, end: Int) {
  require 0 <= end <= work.patches.size
  decreases end
  claim every name: Text {
    work.names_before(end).has(name)
      == any at in 0..end { work.patches[at].position(name) is not none }
  }

  if end > 0 { names_are_the_patches(work, end - 1) }
}

proof fn no_patch_is_wider(work: Patchwork) {
  require work.is_valid()
  claim every patch in work.patches { patch.series.gauges.size <= work.names().size }

  names_are_the_patches(work, work.patches.size)
  prove every patch in work.patches { patch.series.gauges.size <= work.names().size } by {
    pigeonhole(patch.series.gauges, gauge => gauge.name, work.names())
  }
}

proof fn readings_are_bounded(
  work: Patchwork,
  opened: [Block],
  gauge_counts: [Size],
  most: Int,
  end: Int,
) {
  require work.is_opened_as(opened), 0 <= end <= opened.size, gauge_counts.size == opened.size
  require every count in gauge_counts { count <= most }
  decreases end
  claim readings_in(opened, gauge_counts, end) <= most * work.slots_before(end)
  claim if every count in gauge_counts { count == most } {
    readings_in(opened, gauge_counts, end) == most * work.slots_before(end)
  }

  if end > 0 {
    readings_are_bounded(work, opened, gauge_counts, most, end - 1)
  }
}

proof fn parts_join(work: Patchwork, name: Str, parts: [List<i32?>], count: Int) {
  require 0 <= count <= parts.size, parts.size == work.patches.size
  require every at, patch in work.patches { parts[at] == patch.readings_at(patch.position(name)) }
  decreases count
  claim parts[..count].flat_map(part => part) == work.readings_before(name, count)

  if count > 0 { parts_join(work, name, parts, count - 1) }
}

proof fn patches_keep_time(work: Patchwork, at: Int) {
  require work.is_valid(), 0 <= at < work.patches.size
  decreases at

  spec (first, times) = (work.patches[0].times, work.patches[at].times)
  claim times.interval == first.interval
  claim times.start.micros()
    == first.start.micros() + first.interval.micros() * work.slots_before(at)

  if at > 0 { patches_keep_time(work, at - 1) }
}

// ## Each gauge's places

spec fn are_in(places: [Place], opened: [Block]) -> Bool {
  every place in places {
    place.month < opened.size and place.gauge < opened[place.month].entries.size
  }
}

// Has the gauge's place in one patch, if it's among that patch's first `count` gauges.
spec fn Patchwork.place_in(self, name: Str, at: Int, count: Int) -> List<Place> {
  if not 0 <= at < @patches.size { return [] }
  gauge = @patches[at].position(name) else return []
  if gauge < count and at <= Size.largest() and gauge <= Size.largest() {
    [Place { month: at, gauge }]
  } else {
    []
  }
}

spec fn Patchwork.places_before(self, name: Str, end: Int) -> List<Place> {
  decreases end

  if not 0 < end <= @patches.size { return [] }
  @places_before(name, end - 1) + @place_in(name, end - 1, @patches[end - 1].series.gauges.size)
}

spec fn places_of(places: Map<Text, List<Place>>, name: Str) -> List<Place> {
  places.get(name) else []
}

spec fn Patchwork.has_places_before(self, places: Map<Text, List<Place>>, end: Int) -> Bool {
  places.keys() == @names_before(end)
    and every name: Text { places_of(places, name) == @places_before(name, end) }
}

spec fn Patchwork.has_places(self, places: Map<Text, List<Place>>) -> Bool {
  @has_places_before(places, @patches.size)
}

// The same, with the first `count` gauges of one more patch.
spec fn Patchwork.has_places_within(
  self,
  places: Map<Text, List<Place>>,
  at: Int,
  count: Int,
) -> Bool {
  places.keys() == @names_within(at, count) and every name: Text {
    places_of(places, name) == @places_before(name, at) + @place_in(name, at, count)
  }
}

spec fn Patchwork.names_within(self, at: Int, count: Int) -> List<Text> {
  if not (0 <= at < @patches.size and 0 <= count <= @patches[at].series.gauges.size) { return [] }
  known = @names_before(at)
  known + @patches[at].series.names()[..count].filter(name => not known.has(name))
}

proof fn one_more_name(work: Patchwork, at: Int, count: Int) {
  require work.is_valid(), 0 <= at < work.patches.size
  require 0 <= count < work.patches[at].series.gauges.size

  spec (known, name) = (work.names_within(at, count), work.patches[at].series.gauges[count].name)
  claim work.names_within(at, count + 1) == known + if known.has(name) { [] } else { [name] }
}

spec fn padded(readings: [i32?], size: Int) -> List<i32?> { readings + gaps(size - readings.size) }

// The readings in each place, after as many gaps as bring them to their patch's first slot.
spec fn Patchwork.laid_out(self, places: [Place]) -> List<i32?> {
  last = places.last() else return []
  if last.month >= @patches.size { return [] }
  padded(@laid_out(places[..places.size - 1]), @slots_before(last.month))
    + @patches[last.month].readings_at(last.gauge)
}

proof fn places_have_the_readings(work: Patchwork, name: Str, end: Size) {
  require work.is_valid(), end <= work.patches.size
  decreases end

  spec laid_out = work.laid_out(work.places_before(name, end))
  claim laid_out.size <= work.slots_before(end)
  claim padded(laid_out, work.slots_before(end)) == work.readings_before(name, end)

  if end > 0 { places_have_the_readings(work, name, end - 1) }
}

// ## Names and times

proof fn read_as_stored(work: Patchwork, found: Series, name: Text, time: Moment, value: i32) {
  require work.is_valid(), work.is_read_as(found)
  claim found.has_reading(name, time, value)
    == any patch in work.patches { patch.has_reading(name, time, value) }

  names_are_the_patches(work, work.patches.size)
  joined_as_stored(work, name, time, value, work.patches.size)
  prove found.has_reading(name, time, value)
    == (work.names().has(name)
      and has_reading_at(work.readings(name), found.start, found.interval, time, value))
}

proof fn joined_as_stored(work: Patchwork, name: Text, time: Moment, value: i32, end: Int) {
  require work.is_valid(), 0 <= end <= work.patches.size
  decreases end

  spec (readings, times) = (work.readings_before(name, end), work.patches[0].times)
  claim readings.size == work.slots_before(end)
  claim has_reading_at(readings, times.start, times.interval, time, value)
    == any at in 0..end { work.patches[at].has_reading(name, time, value) }

  if end > 0 {
    joined_as_stored(work, name, time, value, end - 1)
    patches_keep_time(work, end - 1)
    patch = work.patches[end - 1]
    last = patch.readings_at(patch.position(name))
    prove patch.has_reading(name, time, value)
      == has_reading_at(last, patch.times.start, times.interval, time, value)
  }
}
