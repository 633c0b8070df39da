// Compresses the readings of gauges that follow one another after a delay, and loses nothing.
//
// `compress` returns a block for each month. `decompress` gives every gauge back, and `read_gauge`
// gives one, by decoding only the gauges that it depends on.

pub module

must only panic explicitly

part proofs/lagged_gauge, proofs/patchwork

import parallel
import system
import ./format/block { Block, Month }
import ./format/model
import ./format/pace { Pace }
import ./format/schedule { Schedule }
import ./format/section
import ./format/track { Track }
import ./search/paces
import ./search/plan

// There's an item for each slot, which is none for a gap.
pub data Gauge { name: Text, readings: List<i32?> }

// Slot n is at `start + interval * n`, for every gauge.
pub data Series { start: Moment, interval: Duration, gauges: List<Gauge> }

spec fn Series.slot_count(self) -> Int {
  if @gauges.size == 0 { 0 } else { @gauges[0].readings.size }
}

// Whether `compress` accepts the series.
pub spec fn Series.is_valid(self) -> Bool {
  @gauges.all_distinct(gauge => gauge.name)
    and (every gauge in @gauges { gauge.readings.size == @slot_count() })
    and @interval > 0s
    and schedule.has_dates(@start, @interval, @slot_count())
}

spec fn Series.has_schedule(self, times: Schedule) -> Bool {
  times.start == @start and times.interval == @interval and times.slot_count == @slot_count()
}

// One gauge's readings, with their times.
pub data History { start: Moment, interval: Duration, readings: List<i32?> }

pub data Options {
  // The most links in any chain of dependencies. With 0, each gauge is coded by itself.
  max_chain: Size = 3,

  // The longest delay to look for.
  max_delay: Delay = 48h,

  // The most leaders for one gauge. A leader that's used at two delays counts twice.
  max_leaders: LeaderCount = 4,

  // The slowest pace to look for, rounded down to whole slots. Under two slots turns paces off.
  max_pace: PaceLimit = 24h,
}

pub type Delay = Duration where it >= 0s
pub type PaceLimit = Duration where it >= 0s
pub type LeaderCount = model.LeaderCount

// What a block's header says.
pub data Summary { start: Moment, interval: Duration, slot_count: Size, gauges: List<GaugeSummary> }

// The size is in bytes, and leaves out the gauge's part of the header. A reading is due at
// `first_due`, and once in each `pace` after that.
pub data GaugeSummary {
  name: Text,
  size: Size,
  leaders: List<Leader>,
  pace: Duration,
  first_due: Moment,
}

// The follower is predicted to move by `weight` times what this gauge did, `delay` earlier. The
// name is borrowed from the block, since a copy for each follower could dwarf the block itself.
pub data Leader { name: Str, delay: Duration, weight: F64 }

pub type InvalidSeries = bad_interval | bad_dates | repeated_name(Text) | uneven_length(Text)

InvalidSeries is Shown {
  fn text(self) -> Text {
    match self {
      :bad_interval => "the interval has to be more than 0"
      :bad_dates => "every slot has to be in the years 0 to 9999"
      :repeated_name(name) => "two gauges are named {name}"
      :uneven_length(name) => "{name} doesn't have as many slots as the first gauge"
    }
  }
}

pub type Damage = block.Damage

// Each Size is the position of a block among those that were passed.
pub type ReadError =
  | no_blocks
  | damaged(Size, Damage)
  | not_consecutive(Size)
  | no_such_gauge(Text)
  | too_large

ReadError is Shown {
  fn text(self) -> Text {
    match self {
      :no_blocks => "there are no blocks to read"
      :damaged(at, damage) => "block {at}: {damage}"
      :not_consecutive(at) => "block {at} doesn't carry on the schedule of the one before it"
      :no_such_gauge(name) => "there's no gauge named {name}"
      :too_large => "the blocks have more slots to decode than max_readings allows"
    }
  }
}

// Returns a block for each calendar month (UTC) that has a slot, or one block if none has. Each
// month's paces, leaders, delays and weights are found afresh.
pub fn compress(series: Series, options: Options = Options {}) -> List<List<u8>>
    fails InvalidSeries {
  claim succeeds == series.is_valid()
  claim if succeeds { is_compressed(result, series, options.max_chain) }
  claim if succeeds {
    every bytes in result { block.has_real_leaders(bytes) }
  }

  claim if succeeds {
    every bytes in result {
      has_paces_within(bytes, series.interval, options.max_pace.micros() / series.interval.micros())
    }
  }

  times = checked_schedule(series)
  months = times.months()
  limits = plan.Limits {
    max_chain: options.max_chain,
    max_delay: min(options.max_delay / series.interval, track.max_slots),
    max_leaders: options.max_leaders,
    day: if 24h.micros() % series.interval.micros() == 0 { 24h / series.interval } else { 0 },
  }

  max_stride = min(options.max_pace / series.interval, track.max_slots)
  blocks = compress_months(series, months, limits, max_stride)
  spec archive = Archive { series, max_chain: options.max_chain, parts: months }
  prove archive.is_whole(), archive.is_in(blocks)
  blocks
}

// Returns the series in one block, or in several consecutive ones. It has each gauge that's in any
// of them, in the order that they first appear, with gaps in the blocks that lack it.
//
// A few bytes can stand for a month of gaps, so set `max_readings` if the blocks come from someone
// else. It limits the slots of all the gauges that would be returned.
pub fn decompress(blocks: [List<u8>], max_readings: Size = system.default_decode_limit) -> Series
    fails ReadError {
  claim never panics
  claim terminates
  claim if succeeds { open_consecutive(blocks) succeeds }
  claim every work: Patchwork {
    if work.is_in(blocks) {
      if work.fits(max_readings) { succeeds and work.is_read_as(result) } else { fails }
    }
  }

  months = open_consecutive(blocks)
  places = find_places(months)
  gauge_counts = List<Size>.filled(months.size, places.size)
  prove every work: Patchwork {
    if work.is_opened_as(months) {
      readings_in(months, gauge_counts, months.size) == places.size * work.slot_count()
    }
  } by {
    readings_are_bounded(work, months, gauge_counts, places.size, months.size)
  }

  reading_count = count_readings(months, gauge_counts, max_readings)
  decoded = results(parallel.map(months, month => try_all_gauges(month)))
  prove every at, month in decoded { month.size == months[at].entries.size }
  prove every work: Patchwork {
    if work.is_opened_as(months) { work.is_decoded_as(decoded) }
  }

  prove every work: Patchwork {
    every name, found in places {
      if work.is_opened_as(months) {
        padded(work.laid_out(found), work.slot_count()) == work.readings(name)
      }
    }
  } by {
    places_have_the_readings(work, name, months.size)
  }

  gauges = parallel.filled_by(places.size, at => Gauge {
    name: places.key_at(at),
    readings: joined(months, decoded, places.value_at(at), reading_count / places.size),
  })

  Series { start: months[0].schedule.start, interval: months[0].schedule.interval, gauges }
}

// Returns one gauge from consecutive blocks, with gaps in any that lack it. It doesn't look at the
// readings of a gauge that this one doesn't depend on, so those may even be damaged.
pub fn read_gauge(
  blocks: [List<u8>],
  name: Str,
  max_readings: Size = system.default_decode_limit,
) -> History fails ReadError {
  claim never panics
  claim terminates
  claim if succeeds { open_consecutive(blocks) succeeds }
  claim every work: Patchwork {
    if work.is_in(blocks) and work.names().has(name) and work.fits(max_readings) {
      succeeds and work.has_history(name, result)
    }
  }

  claim every work: Patchwork {
    if work.is_in(blocks) {
      (fails :no_such_gauge(unknown) and unknown == name) == not work.names().has(name)
    }
  }

  // `Block.read_one` claims that it decodes only what its gauge depends on.
  claim never uses section.decode except [Block.read_one]

  months = open_consecutive(blocks)
  positions = months.map(month => month.find(name))
  prove every work: Patchwork {
    if work.is_opened_as(months) {
      every at, position in positions { position == work.patches[at].position(name) }
    }
  }

  prove every work: Patchwork {
    if work.is_opened_as(months) {
      work.names().has(name) == any position in positions { position is not none }
    }
  } by {
    names_are_the_patches(work, months.size)
  }

  if positions.all(position => position is none) { fail :no_such_gauge(name) }

  // Where a block lacks the gauge, its gaps take as much memory as one gauge's readings.
  gauge_counts = List<Size>.filled_by(months.size, at => {
    if positions[at] is some(gauge) { months[at].network.needed_for(gauge).size } else { 1 }
  })

  prove every work: Patchwork {
    if work.is_opened_as(months) and work.fits(max_readings) {
      readings_in(months, gauge_counts, months.size) <= max_readings
    }
  } by {
    no_patch_is_wider(work)
    readings_are_bounded(work, months, gauge_counts, work.names().size, months.size)
  }

  _ = count_readings(months, gauge_counts, max_readings)
  parts = results(parallel.filled_by(months.size, at => try_one_gauge(months[at], positions[at])))
  readings = parts.flatten()
  prove every work: Patchwork {
    if work.is_opened_as(months) { readings == work.readings(name) }
  } by {
    parts_join(work, name, parts, months.size)
  }

  History { start: months[0].schedule.start, interval: months[0].schedule.interval, readings }
}

// Says which paces and leaders were found for a block's month, without decoding any readings.
pub fn describe(bytes: [u8]) -> Summary fails ReadError {
  claim never panics
  claim terminates
  claim every written: Month {
    if block.is_block_of(bytes, written) { succeeds and result.has_paces_of(written) }
  }

  month = open(bytes, 0)
  times = month.schedule
  gauges = List.filled_by(month.entries.size, gauge => {
    fitted = month.network.nodes[gauge].model
    leaders = fitted.leaders.map(leader => Leader {
      name: month.entries[leader.gauge].name,
      delay: times.interval * leader.delay,
      weight: fitted.real_weight(leader),
    })

    entry = month.entries[gauge]
    GaugeSummary {
      name: entry.name,
      size: entry.section.size,
      leaders,
      pace: times.interval * entry.pace.stride,
      first_due: times.start + times.interval * entry.pace.first,
    }
  })

  Summary { start: times.start, interval: times.interval, slot_count: times.slot_count, gauges }
}

// Names the other gauges that `read_gauge` has to decode in this block, nearest first.
pub fn dependencies(bytes: [u8], name: Str) -> List<Text> fails ReadError {
  claim never panics
  claim terminates

  month = open(bytes, 0)
  needed = month.network.needed_for(month.find(name) else fail :no_such_gauge(name))
  needed[1..].map(gauge => "{month.entries[gauge].name}")
}

// Each month comes after the number of its first slot. With `parallel.map` here, a program that
// imports the package couldn't prove `compress_month`'s conditions. slow/import.sh tries that.
fn compress_months(
  series: Series,
  months: [(Size, Schedule)],
  limits: plan.Limits,
  max_stride: Size,
) -> List<List<u8>> {
  proved require series.is_valid(), every (first, times) in months { series.has_part(first, times) }
  claim result.size == months.size
  claim every at, (first, times) in months {
    is_written(result[at], series, first, times, limits.max_chain)
  }

  claim every bytes in result { block.has_real_leaders(bytes) }
  claim every bytes in result { has_paces_within(bytes, series.interval, max_stride) }
  claim every at, (first, times) in months {
    is_no_larger(result[at], without_paces(series, first, times, limits), max_stride)
  }

  parallel.filled_by(
    months.size,
    at => compress_month(series, months[at].0, months[at].1, limits, max_stride),
  )
}

// The search is greedy, so only writing the month both ways makes sure that paces cost nothing.
fn compress_month(
  series: Series,
  first: Size,
  times: Schedule,
  limits: plan.Limits,
  max_stride: Size,
) -> List<u8> {
  proved require series.is_valid(), series.has_part(first, times)
  claim is_written(result, series, first, times, limits.max_chain), block.has_real_leaders(result)
  claim has_paces_within(result, series.interval, max_stride)
  claim is_no_larger(result, without_paces(series, first, times, limits), max_stride)

  unpaced = without_paces(series, first, times, limits)
  found = parallel.map(series.gauges, gauge => {
    paces.find(gauge.readings[first..first + times.slot_count], max_stride)
  })

  if found.all(pace => pace.stride == 1) { return unpaced }
  paced = write_month(series, first, times, found, limits)
  if paced.size <= unpaced.size { paced } else { unpaced }
}

fn without_paces(series: Series, first: Size, times: Schedule, limits: plan.Limits) -> List<u8> {
  proved require series.is_valid(), series.has_part(first, times)
  claim is_written(result, series, first, times, limits.max_chain), block.has_real_leaders(result)
  claim has_paces_within(result, series.interval, 1)

  write_month(series, first, times, List.filled(series.gauges.size, Pace {}), limits)
}

fn write_month(
  series: Series,
  first: Size,
  times: Schedule,
  gauge_paces: [Pace],
  limits: plan.Limits,
) -> List<u8> {
  proved require series.is_valid(), series.has_part(first, times)
  proved require gauge_paces.size == series.gauges.size,
    every pace in gauge_paces { pace.fits(times.slot_count) }
  claim is_written(result, series, first, times, limits.max_chain), block.has_real_leaders(result)
  claim every max_stride: Size {
    if every pace in gauge_paces { pace.stride <= max(max_stride, 1) } {
      has_paces_within(result, series.interval, max_stride)
    }
  }

  names = series.gauges.map(gauge => gauge.name[..])
  tracks = parallel.filled_by(names.size, at => {
    Track.at_pace(series.gauges[at].readings[first..first + times.slot_count], gauge_paces[at])
  })

  spec month = Month { schedule: times, max_chain: limits.max_chain, names, tracks }
  prove month.is_valid(), series.has_month(first, times, month)
  block.encode(times, names, plan.search(tracks, times.slot_count, limits), tracks)
}

fn checked_schedule(series: Series) -> Schedule fails InvalidSeries {
  claim succeeds == series.is_valid()
  claim if succeeds { series.has_schedule(result) }

  slot_count = series.gauges.first()?.readings.size else 0
  var names = Set<Text>()
  for at, gauge in series.gauges {
    invariant every name: Text {
      names.has(name) == any k in 0..at { series.gauges[k].name == name }
    }

    if names.has(gauge.name) { fail :repeated_name(gauge.name) }
    if gauge.readings.size != slot_count { fail :uneven_length(gauge.name) }
    names.add(gauge.name)
  }

  if series.interval <= 0s { fail :bad_interval }
  Schedule.of(series.start, series.interval, slot_count) else fail :bad_dates
}

fn open(bytes: [u8], at: Size) -> Block fails ReadError {
  claim every month: Month {
    if block.is_block_of(bytes, month) { succeeds and result.is_of(month) }
  }

  Block.open(bytes) catch damage { fail :damaged(at, damage) }
}

// Joining months that don't meet would put readings at the wrong times.
fn open_consecutive(blocks: [List<u8>]) -> List<Block> fails ReadError {
  claim if succeeds { result.size == blocks.size > 0 }
  claim if succeeds {
    every at in 1..result.size { result[at - 1].schedule.leads_into(result[at].schedule) }
  }

  claim every work: Patchwork {
    if work.is_in(blocks) { succeeds and work.is_opened_as(result) }
  }

  if blocks.is_empty() { fail :no_blocks }
  var months = List<Block>()
  for at, bytes in blocks {
    invariant months.size == at
    invariant every work: Patchwork {
      if work.is_in(blocks) {
        every k in 0..at { work.patches[k].is_opened_as(months[k]) }
      }
    }

    month = open(bytes, at)

    if months.last() is some(before) and not before.schedule.leads_into(month.schedule) {
      fail :not_consecutive(at)
    }

    months.push(month)
  }

  months
}

// What came of reading one month.
type Attempt<T> = done(T) | failed(Damage)

fn try_all_gauges(month: Block) -> Attempt<List<List<i32?>>> {
  claim if result is :done(gauges) { gauges.size == month.entries.size }
  claim every patch: Patch {
    if patch.is_opened_as(month) { result is :done(gauges) and patch.is_decoded_as(gauges) }
  }

  :done(month.read_all() catch damage { return :failed(damage) })
}

// The position is none if the month lacks the gauge.
fn try_one_gauge(month: Block, position: Size?) -> Attempt<List<i32?>> {
  require if position is some(gauge) { gauge < month.entries.size }
  claim every patch: Patch {
    if patch.is_opened_as(month) {
      result is :done(readings) and readings == patch.readings_at(position)
    }
  }

  gauge = position else return :done(List.filled(month.schedule.slot_count, none))
  :done(month.read_one(gauge) catch damage { return :failed(damage) })
}

// Fails with the first month that's damaged.
fn results<T: Owned>(take attempts: List<Attempt<T>>) -> List<T> fails ReadError {
  claim succeeds == every attempt in attempts { attempt is :done(_) }
  claim if succeeds {
    result.size == attempts.size
      and every at, attempt in attempts { attempt is :done(value) and identical(result[at], value) }
  }

  var values = List<T>()
  for at, attempt in take attempts {
    match take attempt {
      :done(value) => values.push(value)
      :failed(damage) => fail :damaged(at, damage)
    }
  }

  values
}

// Where some of a gauge's readings are: a month's position, and the gauge's in that month.
data Place { month: Size, gauge: Size }

// Lists each gauge's places by its name. Looking for every gauge in every month would take far
// longer, if there were many blocks with no slots.
fn find_places(months: [Block]) -> Map<Text, List<Place>> {
  claim every _, found in result { are_in(found, months) }
  claim every work: Patchwork {
    if work.is_opened_as(months) { work.has_places(result) }
  }

  var places = Map<Text, List<Place>>()
  for at, month in months {
    invariant every _, found in places { are_in(found, months) }
    invariant every work: Patchwork {
      if work.is_opened_as(months) { work.has_places_before(places, at) }
    }

    for gauge, entry in month.entries {
      invariant every _, found in places { are_in(found, months) }
      invariant every work: Patchwork {
        if work.is_opened_as(months) { work.has_places_within(places, at, gauge) }
      }

      spec earlier = places
      places.get_or_insert(entry.name, []).push(Place { month: at, gauge })
      prove places.keys()
        == earlier.keys() + if earlier.has(entry.name) { [] } else { [entry.name] }
      prove every work: Patchwork {
        if work.is_opened_as(months) { places.keys() == work.names_within(at, gauge + 1) }
      } by {
        one_more_name(work, at, gauge)
      }
    }
  }

  places
}

// Returns one gauge's readings from each of its places, with gaps everywhere else.
// allow(slow-guard): it goes through the places anyway.
fn joined(
  months: [Block],
  decoded: [List<List<i32?>>],
  places: [Place],
  slot_count: Size,
) -> List<i32?> {
  require decoded.size == months.size
  require places.all(
    place => place.month < decoded.size and place.gauge < decoded[place.month].size
  )
  claim every work: Patchwork {
    if work.is_opened_as(months) and work.is_decoded_as(decoded) {
      result == padded(work.laid_out(places), slot_count)
    }
  }

  var readings = List<i32?>()
  readings.reserve(slot_count)
  for i, place in places {
    invariant every work: Patchwork {
      if work.is_opened_as(months) and work.is_decoded_as(decoded) {
        readings == work.laid_out(places[..i])
      }
    }

    times = months[place.month].schedule
    first = (times.start - months[0].schedule.start) / times.interval
    prove every work: Patchwork {
      if work.is_opened_as(months) { first == work.slots_before(place.month) }
    } by {
      patches_keep_time(work, place.month)
    }

    readings.grow_to(first, none)
    readings.extend(decoded[place.month][place.gauge])
  }

  readings.grow_to(slot_count, none)
  readings
}

// Returns how many slots would be decoded, given how many gauges would be in each month.
fn count_readings(months: [Block], gauge_counts: [Size], max_readings: Size) -> Size
    fails ReadError {
  spec exact = readings_in(months, gauge_counts, months.size)
  require gauge_counts.size == months.size
  claim if exact <= max_readings { succeeds and result == exact } else { fails }

  var total: Size = 0
  for at, month in months {
    invariant total == readings_in(months, gauge_counts, at), total <= max_readings

    more = i128(month.schedule.slot_count) * gauge_counts[at]
    if more > max_readings - total { fail :too_large }
    total += Int(more)
  }

  total
}

spec fn readings_in(months: [Block], gauge_counts: [Size], end: Int) -> Int {
  range_list(0, end).sum(at => if 0 <= at < min(months.size, gauge_counts.size) {
    months[at].schedule.slot_count * gauge_counts[at]
  } else {
    0
  })
}
