// Says what it means for slots to share a month, and proves where a month ends.

part of schedule

const day_micros = 24h.micros()

spec fn month_of(moment: Moment) -> time.YearMonth {
  opaque
  time.YearMonth { year: time.date_of(moment).year, month: time.date_of(moment).month }
}

spec fn Schedule.is_in_one_month(self) -> Bool {
  @slot_count == 0 or month_of(@start + @interval * (@slot_count - 1)) == month_of(@start)
}

// No more slots could have been added to this part.
spec fn Schedule.is_whole(self) -> Bool {
  @slot_count == max_slots or month_of(@end()) != month_of(@start)
}

proof fn month_ends(start: Moment, later: Moment) {
  require earliest <= start <= later <= latest
  claim (month_of(later) == month_of(start)) == (later < end_of_month(start))
}
