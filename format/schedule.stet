// Says when a run of readings was taken, and cuts it into calendar months.

must not panic

part proofs/schedule

import time
import ./track { max_slots }

// Every slot is in the years 0 to 9999, which are the ones that have dates.
pub type Schedule {
  pub readonly start: Moment,
  pub readonly interval: Duration,
  pub readonly slot_count: Size,
} where interval > 0s
  claim has_dates(@start, @interval, @slot_count)

type BlockSlots = Int where 1 <= it <= max_slots

const earliest = Moment.from_ms(time.min_millis)
const latest = Moment.from_ms(time.max_millis) + 999us

// Whether every slot is in the years 0 to 9999.
pub spec fn has_dates(start: Moment, interval: Duration, slot_count: Int) -> Bool {
  earliest <= start <= latest
    and start.micros() + interval.micros() * (slot_count - 1) <= latest.micros()
}

pub fn Schedule.of(start: Moment, interval: Duration, slot_count: Size) -> Schedule? {
  claim (result is not none) == (interval > 0s and has_dates(start, interval, slot_count))
  claim if result is some(made) {
    made.start == start and made.interval == interval and made.slot_count == slot_count
  }

  if interval <= 0s or not earliest <= start <= latest { return none }
  if slot_count - 1 > (latest - start) / interval { return none }
  Schedule { start, interval, slot_count }
}

// Returns the time of the slot after the last.
pub fn Schedule.end(self) -> Moment { @start + @interval * @slot_count }

pub fn Schedule.leads_into(self, next: Schedule) -> Bool {
  spec end = @start.micros() + @interval.micros() * @slot_count
  claim result == (next.start.micros() == end and next.interval == @interval)

  next.start == @end() and next.interval == @interval
}

// Whether the parts have each of this schedule's slots once, in order, and each fits in a block.
pub spec fn Schedule.is_cut_into(self, parts: [(Size, Schedule)]) -> Bool {
  parts.size > 0
    and parts[0].1.start == @start
    and @begins_with(parts)
    and slots_in(parts) == @slot_count
}

pub spec fn Schedule.begins_with(self, parts: [(Size, Schedule)]) -> Bool {
  (every i, (first, part) in parts {
    first == slots_in(parts[..i])
      and first + part.slot_count <= @slot_count
      and part.slot_count <= max_slots
      and part.interval == @interval
      and part.start.micros() == @start.micros() + @interval.micros() * first
  }) and every i in 1..parts.size { parts[i - 1].1.leads_into(parts[i].1) }
}

// The number of the slot after the last part.
pub spec fn slots_in(parts: [(Size, Schedule)]) -> Int {
  if parts.last() is some((first, part)) { first + part.slot_count } else { 0 }
}

// Returns the part that's in each month, in UTC, after the number of its first slot. A schedule
// with no slots has one empty part, and a month with too many for one block has several.
pub fn Schedule.months(self) -> List<(Size, Schedule)> {
  claim @is_cut_into(result)
  claim every (_, part) in result { part.is_in_one_month() }
  claim every i in 0..result.size - 1 { result[i].1.is_whole() }
  claim terminates

  var months = List<(Size, Schedule)>(), first: Size = 0, start = @start
  loop {
    invariant @begins_with(months), first == slots_in(months), first < @slot_count or first == 0
    invariant start.micros() == @start.micros() + @interval.micros() * first
    invariant if months.is_empty() {
      start == @start
    } else {
      months[0].1.start == @start and months[months.size - 1].1.end() == start
    }

    invariant every (_, part) in months { part.is_in_one_month() and part.is_whole() }
    decreases @slot_count - first

    slot_count = min(slots_left_in_month(start, @interval), @slot_count - first)
    month = Schedule { start, interval: @interval, slot_count }
    proof if slot_count > 0 { month_ends(start, start + @interval * (slot_count - 1)) }
    months.push((first, month))
    first += slot_count
    if first >= @slot_count { return months }
    prove month.end().micros() == start.micros() + @interval.micros() * slot_count
    proof month_ends(start, month.end())
    start = month.end()
  }
}

// Counts no more than a block can hold.
fn slots_left_in_month(start: Moment, interval: Duration) -> BlockSlots {
  require interval > 0s, earliest <= start <= latest
  spec left = end_of_month(start).micros() - start.micros()
  claim interval.micros() * (result - 1) < left
  claim result == max_slots or interval.micros() * result >= left

  min((end_of_month(start) - start).micros().ceil_div(interval.micros()), max_slots)
}

fn end_of_month(moment: Moment) -> Moment {
  require earliest <= moment <= latest
  claim result > moment
  claim result.micros() == (time.epoch_day(month_of(moment).last_day()) + 1) * day_micros

  last_day = time.date(moment).year_month().last_day()
  last_day.start_of_day() + 24h
}
