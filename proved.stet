// This file is only here for its proofs, which say what a Network's levels guarantee.

import ./format/network { Network }

// A chain is a list of gauges, each of which follows the next.
spec fn is_chain(network: Network, chain: [Int]) -> Bool {
  every i in 1..chain.size { network.follows(chain[i - 1], chain[i]) }
}

pub proof fn no_gauge_depends_on_itself(network: Network, chain: [Int]) {
  require chain.size >= 2, is_chain(network, chain)
  claim chain[0] != chain[chain.size - 1]

  levels_fall(network, chain, chain.size - 1)
}

pub proof fn no_chain_is_too_long(network: Network, chain: [Int]) {
  require is_chain(network, chain)
  claim chain.size - 1 <= network.max_chain

  if chain.size >= 2 { levels_fall(network, chain, chain.size - 1) }
}

proof fn levels_fall(network: Network, chain: [Int], links: Int) {
  require 1 <= links < chain.size, is_chain(network, chain)
  claim 0 <= chain[0] < network.nodes.size and 0 <= chain[links] < network.nodes.size
  claim network.nodes[chain[links]].level + links <= network.nodes[chain[0]].level

  if links > 1 { levels_fall(network, chain, links - 1) }
}
