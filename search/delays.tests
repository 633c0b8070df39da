import random
import ../format/pace { Pace }
import ./spikes

fn noise(edit rng: random.Rng, count: Size, slot_count: Size) -> List<Signal> {
  List.filled_by(count, _ => {
    Signal.new(List.filled_by(slot_count, _ => F32(rng.normal())), List.filled(slot_count, F32(1)))
  })
}

fn plain_strength(follower: [F32], leader: [F32], delay: Size) -> F64 {
  var sum = 0.0
  for at in delay..follower.size { sum += F64(follower[at]) * F64(leader[at - delay]) }
  sum.abs()
}

test "the matches are those that trying every delay finds" {
  (leader_count, follower_count, slot_count, max_delay) = each(
    (1, 1, 1, 0),
    (9, 18, 150, 5),
    (5, 2, 129, 0),
    (2, 3, 100, 32),
    (2, 3, 200, 33),
    (3, 2, 70, 69),
  )

  var rng = random.new(1)
  leaders = noise(edit rng, leader_count, slot_count)
  followers = noise(edit rng, follower_count, slot_count)
  matches = Leaders.new(leaders, slot_count, max_delay).best_matches(followers)
  expect matches.size == follower_count and matches.all(row => row.size == leader_count)

  for i, follower in followers {
    for j, leader in leaders {
      strengths = List.filled_by(
        max_delay + 1,
        delay => plain_strength(follower.values, leader.values, delay),
      )
      delay = try strengths.find_max_by(strength => strength)
      expect Int(matches[i][j].delay) == delay
      expect (F64(matches[i][j].strength) - strengths[delay]).abs() < 0.001
    }
  }
}

// The signal repeats the values after a delay, but is only known in some slots.
fn part_of(values: [F32], delay: Size, first: Size, end: Size) -> Signal {
  mask = List.filled_by(values.size, at => F32(Int(first <= at < end)))
  Signal.new(
    List.filled_by(values.size, at => if mask[at] > 0.0 { values[at - delay] } else { 0.0 }),
    mask,
  )
}

test "a short copy matches perfectly, in the share of its slots that the leader has" {
  var rng = random.new(2)
  values = noise(edit rng, 1, 2000)[0].values
  leaders: List<Signal> = [
    part_of(values, 0, 0, 2000),
    part_of(values, 0, 0, 1193),
    part_of(values, 0, 0, 100),
  ]

  row = Leaders.new(leaders, 2000, 20).best_matches([part_of(values, 7, 900, 1500)])[0]
  expect row.map(found => found.coverage) == [1.0, 0.5, 0.0] and row[2].strength == 0.0
  expect row[..2].all(found => found.delay == 7 and (found.strength - 1.0).abs() < 0.001)
}

test "a slow copy matches a fast leader perfectly, whether that's rough or smooth" {
  var rng = random.new(3)
  (draws, run) = (noise(edit rng, 1, 401)[0].values, each(1, 20))
  fast = spikes.tamed(List.filled_by(401, at => draws[at / run]))
  slow = spikes.tamed(List.filled_by(401, at => {
    due = at.round_up(4)
    if due < 4 { F32(0) } else { fast[due - 3] + fast[due - 2] + fast[due - 1] + fast[due] }
  }))

  mask = List.filled(401, F32(1))
  follower = Signal.new(slow, mask, Pace { stride: 4 })
  found = Leaders.new([Signal.new(fast, mask)], 401, 0).best_matches([follower])[0][0]
  expect (found.strength - 1.0).abs() < 0.01
}
