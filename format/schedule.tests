fn at(text: Str) -> Moment { time.parse(text) else panic("a test's time is valid") }

fn month_sizes(start: Str, interval: Duration, slot_count: Size) -> List<Int> {
  schedule = Schedule.of(at(start), interval, slot_count) else panic("a test's schedule is valid")
  schedule.months().map(((_, month)) => Int(month.slot_count))
}

test month_sizes {
  "2028-01-01T00:00:00Z", 24h, 100           => [31, 29, 31, 9]
  "2026-12-31T22:30:00Z", 1h, 5              => [2, 3]
  "2026-12-31T23:00:00Z", 1h, 1              => [1]
  "1969-12-31T23:00:00Z", 1h, 2              => [1, 1]
  "9999-12-31T22:00:00Z", 1h, 2              => [2]
  "2026-01-01T00:00:00Z", 2400h, 3           => [1, 1, 1]
  "2026-01-01T00:00:00Z", 1h, 0              => [0]
  "2026-01-01T00:00:00Z", 1ms, 2_678_400_001 => [2_147_483_647, 530_916_353, 1]
}

test "times without dates, and intervals that aren't positive, are refused" {
  expect Schedule.of(at("9999-12-31T22:00:00Z"), 1h, 3) is none
  expect Schedule.of(at("0000-01-01T00:00:00Z") - 1us, 1h, 1) is none
  expect Schedule.of(Moment.epoch(), each(0s, -1h), 1) is none
}

test "the months cover every slot in order, each with a month of its own" (
  seconds: i32,
  minutes: u16,
  slot_count: u8,
) {
  schedule = try Schedule.of(Moment.from_seconds(seconds), 1m * Int(minutes) + 1us, slot_count)
  var next = 0, seen = List<time.YearMonth>()
  for (first, month) in schedule.months() {
    expect first == next and month.start == schedule.start + schedule.interval * first
    name = time.date(month.start).year_month()
    expect not seen.has(name)
    expect slot_count == 0 or time.date(month.end() - month.interval).year_month() == name
    seen.push(name)
    next += month.slot_count
  }

  expect next == slot_count
}
