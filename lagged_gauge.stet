// Compresses the readings of gauges that follow one another after a delay, and loses nothing.
//
// `compress` returns a block for each month. `decompress` gives every gauge back, and `read_gauge`
// gives one, by decoding only the gauges that it depends on.

pub module

must only panic explicitly

import parallel
import system
import ./format/block { Block }
import ./format/model
import ./format/schedule { Schedule }
import ./format/track { Track }
import ./search/plan

// There's an item for each slot, which is none for a gap.
pub data Gauge { name: Text, readings: List<i32?> }

// Slot n is at `start + interval * n`, for every gauge.
pub data Series { start: Moment, interval: Duration, gauges: List<Gauge> }

spec fn Series.slot_count(self) -> Int {
  if @gauges.size == 0 { 0 } else { @gauges[0].readings.size }
}

// Whether `compress` accepts the series.
pub spec fn Series.is_valid(self) -> Bool {
  @gauges.all_distinct(gauge => gauge.name)
    and (every gauge in @gauges { gauge.readings.size == @slot_count() })
    and @interval > 0s
    and schedule.has_dates(@start, @interval, @slot_count())
}

spec fn Series.has_schedule(self, times: Schedule) -> Bool {
  times.start == @start and times.interval == @interval and times.slot_count == @slot_count()
}

// One gauge's readings, with their times.
pub data History { start: Moment, interval: Duration, readings: List<i32?> }

pub data Options {
  // The most links in any chain of dependencies. With 0, each gauge is coded by itself.
  max_chain: Size = 3,

  // The longest delay to look for.
  max_delay: Delay = 48h,

  // The most leaders for one gauge. A leader that's used at two delays counts twice.
  max_leaders: LeaderCount = 4,
}

pub type Delay = Duration where it >= 0s
pub type LeaderCount = model.LeaderCount

// What a block's header says.
pub data Summary { start: Moment, interval: Duration, slot_count: Size, gauges: List<GaugeSummary> }

// The size is in bytes, and leaves out the gauge's part of the header.
pub data GaugeSummary { name: Text, size: Size, leaders: List<Leader> }

// The follower is predicted to change by `weight` times what this gauge did, `delay` earlier.
pub data Leader { name: Text, delay: Duration, weight: F64 }

pub type InvalidSeries = bad_interval | bad_dates | repeated_name(Text) | uneven_length(Text)

InvalidSeries is Shown {
  fn text(self) -> Text {
    match self {
      :bad_interval => "the interval has to be more than 0"
      :bad_dates => "every slot has to be in the years 0 to 9999"
      :repeated_name(name) => "two gauges are named {name}"
      :uneven_length(name) => "{name} doesn't have as many slots as the first gauge"
    }
  }
}

pub type Damage = block.Damage

// Each Size is the position of a block among those that were passed.
pub type ReadError =
  | no_blocks
  | damaged(Size, Damage)
  | not_consecutive(Size)
  | different_gauges(Size)
  | no_such_gauge(Size, Text)
  | too_large

ReadError is Shown {
  fn text(self) -> Text {
    match self {
      :no_blocks => "there are no blocks to read"
      :damaged(at, damage) => "block {at}: {damage}"
      :not_consecutive(at) => "block {at} doesn't carry on the schedule of the one before it"
      :different_gauges(at) => "block {at} doesn't have the same gauges as the first"
      :no_such_gauge(at, name) => "block {at} has no gauge named {name}"
      :too_large => "the blocks have more slots to decode than max_readings allows"
    }
  }
}

// Returns a block for each calendar month (UTC) that has a slot, or one block if none has. Each
// month's leaders, delays and weights are found afresh.
pub fn compress(series: Series, options: Options = Options {}) -> List<List<u8>>
    fails InvalidSeries {
  claim succeeds == series.is_valid()

  months = checked_schedule(series).months()
  names = series.gauges.map(gauge => gauge.name[..])
  limits = plan.Limits {
    max_chain: options.max_chain,
    max_delay: min(options.max_delay / series.interval, track.max_slots),
    max_leaders: options.max_leaders,
  }

  parallel.map(months, ((first, month)) => {
    tracks =
      parallel.map(series.gauges, gauge => Track.of(gauge.readings[first..][..month.slot_count]))
    block.encode(month, names, plan.search(tracks, month.slot_count, limits), tracks)
  })
}

// Returns the series in one block, or in several consecutive ones that have the same gauges.
//
// A few bytes can stand for a month of gaps, so set `max_readings` if the blocks come from someone
// else. It limits the slots of all the gauges that would be decoded.
pub fn decompress(blocks: [List<u8>], max_readings: Size = system.default_decode_limit) -> Series
    fails ReadError {
  claim never panics
  claim terminates

  months = open_consecutive(blocks)
  names = months[0].entries.map(entry => entry.name)
  for at, month in months {
    invariant every k in 0..at { months[k].entries.map(entry => entry.name) == names }

    if month.entries.map(entry => entry.name) != names { fail :different_gauges(at) }
  }

  reading_count = count_readings(months, List.filled(months.size, names.size), max_readings)
  decoded = read_months(months)
  prove every at, month in decoded {
    month.size == months[at].entries.size and month.size == names.size
  }

  gauges = parallel.filled_by(names.size, gauge => {
    Gauge { name: names[gauge], readings: joined(decoded, gauge, reading_count / names.size) }
  })

  Series { start: months[0].schedule.start, interval: months[0].schedule.interval, gauges }
}

// Returns one gauge from consecutive blocks, whose other gauges may differ. It doesn't look at the
// readings of a gauge that this one doesn't depend on, so those may even be damaged.
pub fn read_gauge(
  blocks: [List<u8>],
  name: Str,
  max_readings: Size = system.default_decode_limit,
) -> History fails ReadError {
  claim never panics
  claim terminates

  months = open_consecutive(blocks)
  positions = List.filled_by(months.size, at => find_gauge(months[at], at, name))
  gauge_counts =
    List<Size>.filled_by(months.size, at => months[at].network.needed_for(positions[at]).size)
  _ = count_readings(months, gauge_counts, max_readings)
  readings = parallel
    .filled_by(months.size, at => {
      months[at].read_one(positions[at]) catch damage { fail ReadError.damaged(at, damage) }
    })
    .flatten()

  History { start: months[0].schedule.start, interval: months[0].schedule.interval, readings }
}

// Says which leaders were found for a block's month, without decoding any readings.
pub fn describe(bytes: [u8]) -> Summary fails ReadError {
  claim never panics
  claim terminates

  month = open(bytes, 0)
  times = month.schedule
  gauges = List.filled_by(month.entries.size, gauge => {
    fitted = month.network.nodes[gauge].model
    leaders = fitted.leaders.map(leader => Leader {
      name: month.entries[leader.gauge].name,
      delay: times.interval * leader.delay,
      weight: fitted.real_weight(leader),
    })

    entry = month.entries[gauge]
    GaugeSummary { name: entry.name, size: entry.section.size, leaders }
  })

  Summary { start: times.start, interval: times.interval, slot_count: times.slot_count, gauges }
}

// Names the other gauges that `read_gauge` has to decode in this block, nearest first.
pub fn dependencies(bytes: [u8], name: Str) -> List<Text> fails ReadError {
  claim never panics
  claim terminates

  month = open(bytes, 0)
  needed = month.network.needed_for(find_gauge(month, 0, name))
  needed[1..].map(gauge => "{month.entries[gauge].name}")
}

fn checked_schedule(series: Series) -> Schedule fails InvalidSeries {
  claim succeeds == series.is_valid()
  claim if succeeds { series.has_schedule(result) }

  slot_count = series.gauges.first()?.readings.size else 0
  var names = Set<Text>()
  for at, gauge in series.gauges {
    invariant every name: Text {
      names.has(name) == any k in 0..at { series.gauges[k].name == name }
    }

    invariant series.gauges[..at].all_distinct(earlier => earlier.name)

    if names.has(gauge.name) { fail :repeated_name(gauge.name) }
    if gauge.readings.size != slot_count { fail :uneven_length(gauge.name) }
    names.add(gauge.name)
  }

  if series.interval <= 0s { fail :bad_interval }
  Schedule.of(series.start, series.interval, slot_count) else fail :bad_dates
}

fn open(bytes: [u8], at: Size) -> Block fails ReadError {
  Block.open(bytes) catch damage { fail :damaged(at, damage) }
}

// Joining months that don't meet would put readings at the wrong times.
fn open_consecutive(blocks: [List<u8>]) -> List<Block> fails ReadError {
  claim if succeeds { result.size == blocks.size > 0 }

  if blocks.is_empty() { fail :no_blocks }
  var months = List<Block>()
  for at, bytes in blocks {
    month = open(bytes, at)
    if months.last() is some(before) and not before.schedule.leads_into(month.schedule) {
      fail :not_consecutive(at)
    }

    months.push(month)
  }

  months
}

fn read_months(months: [Block]) -> List<List<List<i32?>>> fails ReadError {
  claim never panics
  claim terminates
  claim if succeeds {
    result.size == months.size
      and every at, month in months { result[at].size == month.entries.size }
  }

  parallel.map(List<Size>.filled_by(months.size, at => at), at => read_month(months[at], at))
}

fn read_month(month: Block, at: Size) -> List<List<i32?>> fails ReadError {
  claim if succeeds { result.size == month.entries.size }

  month.read_all() catch damage { fail :damaged(at, damage) }
}

// Returns one gauge's readings from every month.
fn joined(months: [List<List<i32?>>], gauge: Size, slot_count: Size) -> List<i32?> {
  proved require every month in months { gauge < month.size }
  claim result == months.flat_map(month => month[gauge])
  claim never panics

  var readings = List<i32?>()
  readings.reserve(slot_count)
  for month in months { readings.extend(month[gauge]) }
  readings
}

fn find_gauge(month: Block, at: Size, name: Str) -> Size fails ReadError {
  claim succeeds == (month.find(name) is not none)
  claim if succeeds {
    result < month.entries.size and month.entries[result].name == name
  }

  month.find(name) else fail :no_such_gauge(at, name)
}

// Returns how many slots would be decoded, given how many gauges would be in each month.
fn count_readings(months: [Block], gauge_counts: [Size], max_readings: Size) -> Size
    fails ReadError {
  spec exact = readings_in(months, gauge_counts, months.size)
  require gauge_counts.size == months.size
  claim if exact <= max_readings { succeeds and result == exact } else { fails }

  var total: Size = 0
  for at, month in months {
    invariant total == readings_in(months, gauge_counts, at), total <= max_readings

    more = i128(month.schedule.slot_count) * gauge_counts[at]
    if more > max_readings - total { fail :too_large }
    total += Int(more)
  }

  total
}

spec fn readings_in(months: [Block], gauge_counts: [Size], end: Int) -> Int {
  range_list(0, end).sum(at => if 0 <= at < min(months.size, gauge_counts.size) {
    months[at].schedule.slot_count * gauge_counts[at]
  } else {
    0
  })
}
