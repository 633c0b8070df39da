// Says when a run of readings was taken, and cuts it into calendar months.

import time
import ./track { max_slots }

// Every slot is in the years 0 to 9999, which are the ones that have dates.
pub type Schedule {
  pub readonly start: Moment,
  pub readonly interval: Duration,
  pub readonly slot_count: Size,
} where interval > 0s

const earliest = Moment.from_ms(time.min_millis)
const latest = Moment.from_ms(time.max_millis) + 999us

pub fn Schedule.of(start: Moment, interval: Duration, slot_count: Size) -> Schedule? {
  if interval <= 0s or not earliest <= start <= latest { return none }
  if slot_count - 1 > (latest - start) / interval { return none }
  Schedule { start, interval, slot_count }
}

// Returns the time of the slot after the last.
pub fn Schedule.end(self) -> Moment { @start + @interval * @slot_count }

pub fn Schedule.leads_into(self, next: Schedule) -> Bool {
  next.start == @end() and next.interval == @interval
}

// Returns the part that's in each month, in UTC, after the number of its first slot. A schedule
// with no slots has one empty part, and a month with too many for one block has several.
pub fn Schedule.months(self) -> List<(Size, Schedule)> {
  var months = List<(Size, Schedule)>(), first: Size = 0
  loop {
    start = @start + @interval * first
    month_end = time.date(start).year_month().last_day().start_of_day() + 24h
    in_month = (month_end - start).micros().ceil_div(@interval.micros())
    slot_count = min(min(in_month, max_slots), @slot_count - first)
    months.push((first, Schedule { start, interval: @interval, slot_count }))
    first += slot_count
    if first == @slot_count { return months }
  }
}
