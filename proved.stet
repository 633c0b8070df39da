// This file is only here for its proofs, which are about rules that span several calls.

import ./format/model { Leader, Model }
import ./format/network { Network }
import ./format/section
import ./format/track { Track }

// ## Chains

// A chain is a list of gauges, each of which follows the next.
spec fn is_chain(network: Network, chain: [Int]) -> Bool {
  every i in 1..chain.size { network.follows(chain[i - 1], chain[i]) }
}

pub proof fn no_gauge_depends_on_itself(network: Network, chain: [Int]) {
  require chain.size >= 2, is_chain(network, chain)
  claim chain[0] != chain[chain.size - 1]

  levels_fall(network, chain, chain.size - 1)
}

pub proof fn no_chain_is_too_long(network: Network, chain: [Int]) {
  require is_chain(network, chain)
  claim chain.size - 1 <= network.max_chain

  if chain.size >= 2 { levels_fall(network, chain, chain.size - 1) }
}

proof fn levels_fall(network: Network, chain: [Int], links: Int) {
  require 1 <= links < chain.size, is_chain(network, chain)
  claim 0 <= chain[0] < network.nodes.size and 0 <= chain[links] < network.nodes.size
  claim network.nodes[chain[links]].level + links <= network.nodes[chain[0]].level

  if links > 1 { levels_fall(network, chain, links - 1) }
}

// ## Falling back to a gauge's own past

// A leader's change needs its reading at the delay, and the one before that.
spec fn is_missing(readings: [i32?], delay: Int, at: Int) -> Bool {
  not 1 <= at - delay < readings.size
    or readings[at - delay] is none
    or readings[at - delay - 1] is none
}

// What's stored for such a slot is just what would be if the gauge had no leaders.
pub proof fn a_missing_leader_leaves_own_past(
  model: Model,
  follower: Track,
  tracks: [Track],
  leader: Leader,
  readings: [i32?],
  at: Int,
) {
  require 0 <= at < follower.slots.size, section.has_leaders(model, follower.slots.size, tracks)
  require model.leaders.has(leader), tracks[leader.gauge] == Track.of(readings)
  require is_missing(readings, leader.delay, at)

  spec stored = section.errors(model, follower, tracks)
  spec alone = section.errors(Model { own: model.own }, follower, [])
  claim stored.bases[at] == alone.bases[at], stored.values[at] == alone.values[at]
  claim if follower.slots[at] is :step { stored.bases[at] is :own_past }

  section.own_past_ignores_leaders(model, follower, tracks, at)
}

// It doesn't fall back anywhere else.
pub proof fn present_leaders_are_used(
  model: Model,
  follower: Track,
  tracks: [Track],
  readings: [List<i32?>],
  at: Int,
) {
  require 0 <= at < follower.slots.size, section.has_leaders(model, follower.slots.size, tracks)
  require follower.slots[at] is :step, model.leaders.size > 0, readings.size == tracks.size
  require every leader in model.leaders {
    tracks[leader.gauge].is_of(readings[leader.gauge])
      and not is_missing(readings[leader.gauge], leader.delay, at)
  }

  claim section.errors(model, follower, tracks).bases[at] is :leaders
}
