import random

fn noise(edit rng: random.Rng, count: Size, slot_count: Size) -> List<List<F32>> {
  List.filled_by(count, _ => List.filled_by(slot_count, _ => F32(rng.normal())))
}

fn plain_strength(follower: [F32], leader: [F32], delay: Size) -> F64 {
  var sum = 0.0
  for at in delay..follower.size { sum += F64(follower[at]) * F64(leader[at - delay]) }
  sum.abs()
}

test "the matches are those that trying every delay finds" {
  (leader_count, follower_count, slot_count, max_delay) = each(
    (1, 1, 1, 0),
    (9, 18, 150, 5),
    (5, 2, 129, 0),
    (2, 3, 100, 32),
    (2, 3, 200, 33),
    (3, 2, 70, 69),
  )

  var rng = random.new(1)
  leaders = noise(edit rng, leader_count, slot_count)
  followers = noise(edit rng, follower_count, slot_count)
  matches = Leaders.new(leaders, slot_count, max_delay).best_matches(followers)
  expect matches.size == follower_count and matches.all(row => row.size == leader_count)

  for i, follower in followers {
    for j, leader in leaders {
      strengths = List.filled_by(max_delay + 1, delay => plain_strength(follower, leader, delay))
      delay = try strengths.find_max_by(strength => strength)
      expect Int(matches[i][j].delay) == delay
      expect (F64(matches[i][j].strength) - strengths[delay]).abs() < 0.001
    }
  }
}
