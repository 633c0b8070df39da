const every_third = Pace { stride: 3, first: 1 }

test "readings are split into those that were due and those that weren't" {
  readings: List<i32?> = [none, 10, none, 11, none, none, none, 14]
  expect every_third.due_readings(readings) == [10, none, 14]
  expect every_third.extra_readings(readings) == [none, none, none, 11, none, none, none, none]
  expect every_third.extra_readings(readings[..3]) == []
}

test "a month can end before any slot is due" {
  expect [0, 1, 2, 4, 5].map(slot_count => every_third.due_count(slot_count)) == [0, 0, 1, 1, 2]
}
