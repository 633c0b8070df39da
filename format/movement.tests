// Returns a track that has these readings in its due slots, in a month of 12.
fn paced(stride: pace.Stride, first: Size, due: [i32?]) -> Track {
  pace = Pace { stride, first }
  Track.at_pace(pace.join(due, [], 12), pace)
}

fn silent(stride: pace.Stride, first: Size) -> Track {
  Track.at_pace(List<i32?>.filled(12, none), Pace { stride, first })
}

test "at the same pace, a delay that makes up for the other minute gives the leader's changes" {
  leader = paced(3, 0, [10, 13, 7, 8])
  expect movements(leader, 1, silent(3, 1)) == [none, 3 * 64, -6 * 64, 64]
  expect movements(leader, 4, silent(3, 1)) == [none, none, 3 * 64, -6 * 64]
}

test "a slower leader's change is shared evenly among its slots" {
  expect movements(paced(4, 1, [10, 11, 3]), 0, silent(1, 0))
    == [none, none, 16, 16, 16, 16, -128, -128, -128, -128, none, none]
}

test "a faster leader's readings are only needed at the two ends" {
  leader = paced(1, 0, [1, none, 9, 9, 4, none, none, 9, none, 9, 9, 9])
  expect movements(leader, 0, silent(4, 0)) == [none, 3 * 64, none]
}

test "a slower leader's missing reading is needed on both sides of it" {
  leader = paced(2, 0, [0, 2, none, 6, 8, 10])
  expect movements(leader, 0, silent(1, 0))
    == [none, 64, 64, none, none, none, none, 64, 64, 64, 64, none]
}
