// Says how far a leader moved between a follower's due slots, whatever their paces are.
//
// A leader is taken to move in a straight line from each due reading to the next.

must not panic

import ./model { scale }
import ./pace { Pace, Stride }
import ./track { Track }

// A movement is a change and up to two parts of one, in 64ths.
const max_change = scale << 31
pub const max_movement = 3 * max_change

// Where a gauge stands in some slot: its last due reading, and how many 64ths it has moved since.
data Level { reading: i32, beyond: Int } where -max_change <= beyond <= max_change

// Returns, for each of the follower's due slots, how far the leader moved over the follower's
// pace, a delay earlier. It's none where that needs a reading that's missing.
pub fn movements(leader: Track, delay: Size, follower: Track) -> List<Int?> {
  claim result.size == follower.slots.size
  claim every number, moved in result { moved == movement(leader, delay, follower.pace, number) }

  readings = leader.due_readings()
  var found = List<Int?>.filled(follower.slots.size, none), before: Level? = none
  for number in 0..found.size {
    invariant before == exact_level(leader, follower.pace.slot(number - 1) - delay)

    at = follower.pace.first + number * follower.pace.stride - delay
    now = level(readings, leader.pace, at, proof_only(leader))
    found[number] = distance(before, now)
    before = now
  }

  found
}

pub spec fn movement(leader: Track, delay: Int, pace: Pace, number: Int) -> Int? {
  opaque

  claim if result is some(moved) { moved.abs() <= max_movement }
  claim (result is not none)
    == (has_level(leader, pace.slot(number) - delay)
      and has_level(leader, pace.slot(number) - delay - pace.stride))

  end = pace.slot(number) - delay
  distance(exact_level(leader, end - pace.stride), exact_level(leader, end))
}

pub spec fn has_level(leader: Track, at: Int) -> Bool { exact_level(leader, at) is not none }

inline fn distance(start: Level?, end: Level?) -> Int? {
  (from, to) = (try start, try end)
  Int(to.reading -% from.reading) * scale + to.beyond - from.beyond
}

inline fn level(readings: [i32?], pace: Pace, at: Int, leader: ProofOnly<Track>) -> Level? {
  proved require pace == leader.pace, leader.are_due_readings(readings)
  claim result == exact_level(leader, at)

  if at < pace.first { return none }
  (number, since) = ((at - pace.first) / pace.stride, (at - pace.first) % pace.stride)
  reading = try try readings.get(number)
  if since == 0 { return Level { reading, beyond: 0 } }
  change = (try try readings.get(number + 1)) -% reading
  Level { reading, beyond: share(change, since, pace.stride) }
}

// Returns how much of a change has happened after some of its slots, in 64ths.
inline fn share(change: i32, since: Int, stride: Stride) -> Int {
  require 0 <= since < stride
  claim result == exact_share(change, since, stride), -max_change <= result <= max_change

  (Int(change) * scale).mul_div(since, stride, :floor) else never
}

spec fn exact_level(leader: Track, at: Int) -> Level? {
  pace = leader.pace
  if at < pace.first { return none }
  (number, since) = ((at - pace.first) / pace.stride, (at - pace.first) % pace.stride)
  reading = try leader.due_reading(number)
  if since == 0 { return Level { reading, beyond: 0 } }
  change = (try leader.due_reading(number + 1)) -% reading
  Level { reading, beyond: exact_share(change, since, pace.stride) }
}

spec fn exact_share(change: i32, since: Int, stride: Int) -> Int {
  opaque

  require 0 <= since < stride
  claim -max_change <= result <= max_change
  claim result * stride <= change * scale * since < (result + 1) * stride

  (change * scale * since).floor_div(stride)
}
