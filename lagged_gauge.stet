// Compresses the readings of gauges that follow one another after a delay, and loses nothing.
//
// `compress` returns a block for each month. `decompress` gives every gauge back, and `read_gauge`
// gives one, by decoding only the gauges that it depends on. The work behind these calls is in
// writing.stet and reading.stet.

pub module

must only panic explicitly

part writing, reading, proofs/lagged_gauge, proofs/patchwork, proofs/writing, proofs/reading

import parallel
import system
import ./format/block { Block, Month }
import ./format/model
import ./format/pace { Pace }
import ./format/schedule { Schedule }
import ./format/section
import ./format/track { Track }
import ./search/paces
import ./search/plan

// There's an item for each slot, which is none for a gap.
pub data Gauge { name: Text, readings: List<i32?> }

// Slot n is at `start + interval * n`, for every gauge.
pub data Series { start: Moment, interval: Duration, gauges: List<Gauge> }

spec fn Series.slot_count(self) -> Int {
  if @gauges.size == 0 { 0 } else { @gauges[0].readings.size }
}

// Whether `compress` accepts the series.
pub spec fn Series.is_valid(self) -> Bool {
  @gauges.all_distinct(gauge => gauge.name)
    and (every gauge in @gauges { gauge.readings.size == @slot_count() })
    and @interval > 0s
    and schedule.has_dates(@start, @interval, @slot_count())
}

spec fn Series.has_schedule(self, times: Schedule) -> Bool {
  times.start == @start and times.interval == @interval and times.slot_count == @slot_count()
}

// One gauge's readings, with their times.
pub data History { start: Moment, interval: Duration, readings: List<i32?> }

pub data Options {
  // The most links in any chain of dependencies. With 0, each gauge is coded by itself.
  max_chain: Size = 3,

  // The longest delay to look for.
  max_delay: Delay = 48h,

  // The most leaders for one gauge. A leader that's used at two delays counts twice.
  max_leaders: LeaderCount = 4,

  // The slowest pace to look for, rounded down to whole slots. Under two slots turns paces off.
  max_pace: PaceLimit = 24h,
}

pub type Delay = Duration where it >= 0s
pub type PaceLimit = Duration where it >= 0s
pub type LeaderCount = model.LeaderCount

// What a block's header says.
pub data Summary { start: Moment, interval: Duration, slot_count: Size, gauges: List<GaugeSummary> }

// The size is in bytes, and leaves out the gauge's part of the header. A reading is due at
// `first_due`, and once in each `pace` after that.
pub data GaugeSummary {
  name: Text,
  size: Size,
  leaders: List<Leader>,
  pace: Duration,
  first_due: Moment,
}

// The follower is predicted to move by `weight` times what this gauge did, `delay` earlier. The
// name is borrowed from the block, since a copy for each follower could dwarf the block itself.
pub data Leader { name: Str, delay: Duration, weight: F64 }

pub type InvalidSeries = bad_interval | bad_dates | repeated_name(Text) | uneven_length(Text)

InvalidSeries is Shown {
  fn text(self) -> Text {
    match self {
      :bad_interval => "the interval has to be more than 0"
      :bad_dates => "every slot has to be in the years 0 to 9999"
      :repeated_name(name) => "two gauges are named {name}"
      :uneven_length(name) => "{name} doesn't have as many slots as the first gauge"
    }
  }
}

pub type Damage = block.Damage

// Each Size is the position of a block among those that were passed.
pub type ReadError =
  | no_blocks
  | damaged(Size, Damage)
  | not_consecutive(Size)
  | no_such_gauge(Text)
  | too_large

ReadError is Shown {
  fn text(self) -> Text {
    match self {
      :no_blocks => "there are no blocks to read"
      :damaged(at, damage) => "block {at}: {damage}"
      :not_consecutive(at) => "block {at} doesn't carry on the schedule of the one before it"
      :no_such_gauge(name) => "there's no gauge named {name}"
      :too_large => "the blocks have more slots to decode than max_readings allows"
    }
  }
}

// Returns a block for each calendar month (UTC) that has a slot, or one block if none has. Each
// month's paces, leaders, delays and weights are found afresh.
pub fn compress(series: Series, options: Options = Options {}) -> List<List<u8>>
    fails InvalidSeries {
  claim succeeds == series.is_valid()
  claim if succeeds { is_compressed(result, series, options.max_chain) }
  claim if succeeds {
    every bytes in result { block.has_real_leaders(bytes) }
  }

  claim if succeeds {
    every bytes in result {
      has_paces_within(bytes, series.interval, options.max_pace.micros() / series.interval.micros())
    }
  }

  times = checked_schedule(series)
  months = times.months()
  blocks = compress_months(series, months, limits_for(options, series.interval))
  proof months_make_a_patchwork(series, times, months, blocks, options.max_chain)
  blocks
}

// Returns the series in one block, or in several consecutive ones. It has each gauge that's in any
// of them, in the order that they first appear, with gaps in the blocks that lack it.
//
// A few bytes can stand for a month of gaps, so set `max_readings` if the blocks come from someone
// else. It limits the slots of all the gauges that would be returned.
pub fn decompress(blocks: [List<u8>], max_readings: Size = system.default_decode_limit) -> Series
    fails ReadError {
  claim never panics
  claim terminates
  claim if succeeds { open_consecutive(blocks) succeeds }
  claim every work: Patchwork {
    if work.is_in(blocks) {
      if work.fits(max_readings) { succeeds and work.is_read_as(result) } else { fails }
    }
  }

  opened = open_consecutive(blocks)
  places = find_places(opened)
  reading_count = count_all_gauges(opened, places.size, max_readings)
  gauges = joined_gauges(opened, decode_all_gauges(opened), places, reading_count)
  Series { start: opened[0].schedule.start, interval: opened[0].schedule.interval, gauges }
}

// Returns one gauge from consecutive blocks, with gaps in any that lack it. It doesn't look at the
// readings of a gauge that this one doesn't depend on, so those may even be damaged.
pub fn read_gauge(
  blocks: [List<u8>],
  name: Str,
  max_readings: Size = system.default_decode_limit,
) -> History fails ReadError {
  claim never panics
  claim terminates
  claim if succeeds { open_consecutive(blocks) succeeds }
  claim every work: Patchwork {
    if work.is_in(blocks) and work.names().has(name) and work.fits(max_readings) {
      succeeds and work.has_history(name, result)
    }
  }

  claim every work: Patchwork {
    if work.is_in(blocks) {
      (fails :no_such_gauge(unknown) and unknown == name) == not work.names().has(name)
    }
  }

  // `Block.read_one` claims that it decodes only what its gauge depends on.
  claim never uses section.decode except [Block.read_one]

  opened = open_consecutive(blocks)
  positions = find_positions(opened, name)
  check_one_gauge_fits(opened, positions, max_readings)
  readings = decode_one_gauge(opened, positions, proof_only(name))
  History { start: opened[0].schedule.start, interval: opened[0].schedule.interval, readings }
}

// Says which paces and leaders were found for a block's month, without decoding any readings.
pub fn describe(bytes: [u8]) -> Summary fails ReadError {
  claim never panics
  claim terminates
  claim every written: Month {
    if block.is_block_of(bytes, written) { succeeds and result.has_paces_of(written) }
  }

  opened = open(bytes, 0)
  times = opened.schedule
  gauges = List.filled_by(opened.entries.size, gauge => {
    fitted = opened.network.nodes[gauge].model
    leaders = fitted.leaders.map(leader => Leader {
      name: opened.entries[leader.gauge].name,
      delay: times.interval * leader.delay,
      weight: fitted.real_weight(leader),
    })

    entry = opened.entries[gauge]
    GaugeSummary {
      name: entry.name,
      size: entry.section.size,
      leaders,
      pace: times.interval * entry.pace.stride,
      first_due: times.start + times.interval * entry.pace.first,
    }
  })

  Summary { start: times.start, interval: times.interval, slot_count: times.slot_count, gauges }
}

// Names the other gauges that `read_gauge` has to decode in this block, nearest first.
pub fn dependencies(bytes: [u8], name: Str) -> List<Text> fails ReadError {
  claim never panics
  claim terminates

  opened = open(bytes, 0)
  needed = opened.network.needed_for(opened.find(name) else fail :no_such_gauge(name))
  needed[1..].map(gauge => "{opened.entries[gauge].name}")
}
