// This file is only here for its proofs, which are about rules that span several calls.

import ./format/model { Leader, Model }
import ./format/movement
import ./format/network { Network }
import ./format/pace { Pace }
import ./format/section
import ./format/track { Track }

// ## Chains

// A chain is a list of gauges, each of which follows the next.
spec fn is_chain(network: Network, chain: [Int]) -> Bool {
  every i in 1..chain.size { network.follows(chain[i - 1], chain[i]) }
}

pub proof fn no_gauge_depends_on_itself(network: Network, chain: [Int]) {
  require chain.size >= 2, is_chain(network, chain)
  claim chain[0] != chain[chain.size - 1]

  levels_fall(network, chain, chain.size - 1)
}

pub proof fn no_chain_is_too_long(network: Network, chain: [Int]) {
  require is_chain(network, chain)
  claim chain.size - 1 <= network.max_chain

  if chain.size >= 2 { levels_fall(network, chain, chain.size - 1) }
}

proof fn levels_fall(network: Network, chain: [Int], links: Int) {
  require 1 <= links < chain.size, is_chain(network, chain)
  claim 0 <= chain[0] < network.nodes.size and 0 <= chain[links] < network.nodes.size
  claim network.nodes[chain[links]].level + links <= network.nodes[chain[0]].level

  if links > 1 { levels_fall(network, chain, links - 1) }
}

// ## Falling back to a gauge's own past

spec fn is_read(readings: [i32?], slot: Int) -> Bool {
  0 <= slot < readings.size and readings[slot] is not none
}

// A gauge's level in a slot needs its reading there if one is due, or else those on either side.
spec fn lacks_level(readings: [i32?], pace: Pace, slot: Int) -> Bool {
  last_due = slot - (slot - pace.first).floor_mod(pace.stride)
  not is_read(readings, last_due)
    or last_due < slot and not is_read(readings, last_due + pace.stride)
}

// A follower needs its leader's level a delay before this due slot, and a delay before its last.
spec fn is_missing(readings: [i32?], pace: Pace, delay: Int, follower: Pace, at: Int) -> Bool {
  lacks_level(readings, pace, follower.slot(at) - delay)
    or lacks_level(readings, pace, follower.slot(at) - follower.stride - delay)
}

// What's stored for such a due slot is just what would be if the gauge had no leaders.
pub proof fn a_missing_leader_leaves_own_past(
  model: Model,
  follower: Track,
  tracks: [Track],
  leader: Leader,
  readings: [i32?],
  at: Int,
) {
  require 0 <= at < follower.slots.size, section.has_leaders(model, follower.slot_count, tracks)
  require model.leaders.has(leader), tracks[leader.gauge].is_of(readings)
  require is_missing(readings, tracks[leader.gauge].pace, leader.delay, follower.pace, at)

  spec stored = section.errors(model, follower, tracks)
  spec alone = section.errors(Model { own: model.own }, follower, [])
  claim stored.bases[at] == alone.bases[at], stored.values[at] == alone.values[at]
  claim if follower.slots[at] is :step { stored.bases[at] is :own_past }

  moves_unless_missing(leader, follower.pace, tracks, readings, at)
  section.own_past_ignores_leaders(model, follower, tracks, at)
}

// It doesn't fall back anywhere else, so the slots between due readings aren't missing.
pub proof fn present_leaders_are_used(
  model: Model,
  follower: Track,
  tracks: [Track],
  readings: [List<i32?>],
  at: Int,
) {
  require 0 <= at < follower.slots.size, section.has_leaders(model, follower.slot_count, tracks)
  require follower.slots[at] is :step, model.leaders.size > 0, readings.size == tracks.size
  require every leader in model.leaders {
    tracks[leader.gauge].is_of(readings[leader.gauge])
      and not is_missing(
        readings[leader.gauge],
        tracks[leader.gauge].pace,
        leader.delay,
        follower.pace,
        at,
      )
  }

  claim section.errors(model, follower, tracks).bases[at] is :leaders

  prove every leader in model.leaders { section.has_moved(leader, follower.pace, tracks, at) } by {
    moves_unless_missing(leader, follower.pace, tracks, readings[leader.gauge], at)
  }
}

proof fn moves_unless_missing(
  leader: Leader,
  follower: Pace,
  tracks: [Track],
  readings: [i32?],
  at: Int,
) {
  require leader.gauge < tracks.size, tracks[leader.gauge].is_of(readings)

  spec source = tracks[leader.gauge]
  claim section.has_moved(leader, follower, tracks, at)
    == not is_missing(readings, source.pace, leader.delay, follower, at)

  // A movement needs a level at each of its ends.
  end = follower.slot(at) - leader.delay
  level_needs_due_readings(source, readings, end)
  level_needs_due_readings(source, readings, end - follower.stride)
}

proof fn level_needs_due_readings(track: Track, readings: [i32?], slot: Int) {
  require track.is_of(readings)
  claim movement.has_level(track, slot) == not lacks_level(readings, track.pace, slot)

  // These are the due slots on either side.
  if slot >= track.pace.first {
    number = (slot - track.pace.first) / track.pace.stride
    due_slot_is_read(track, readings, number)
    due_slot_is_read(track, readings, number + 1)
  }
}

proof fn due_slot_is_read(track: Track, readings: [i32?], number: Int) {
  require track.is_of(readings), number >= 0
  claim (track.due_reading(number) is not none) == is_read(readings, track.pace.slot(number))
}
