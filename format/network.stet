// Holds the models of a month's gauges, and the rules on who may follow whom.
//
// Each gauge has a level, and may only follow gauges on lower ones. That rules out cycles, and no
// chain can have more links than the top level's number. proved.stet proves both.

must not panic

import ./model { Model }

pub data Node { level: Size, model: Model }

// The nodes are indexed by gauge. Blocks are only ever written from a Network, and read into one.
pub type Network { pub readonly max_chain: Size, pub readonly nodes: List<Node> }
  claim is_layered(@nodes, @max_chain)

pub spec fn is_layered(nodes: [Node], max_chain: Int) -> Bool {
  every node in nodes {
    node.level <= max_chain and every leader in node.model.leaders {
      leader.gauge < nodes.size and nodes[leader.gauge].level < node.level
    }
  }
}

pub fn Network.of(take nodes: List<Node>, max_chain: Size) -> Network? {
  claim (result is not none) == is_layered(nodes, max_chain)
  claim if result is some(network) { network.max_chain == max_chain and network.nodes == nodes }

  for node in nodes {
    if node.level > max_chain { return none }
    for leader in node.model.leaders {
      if leader.gauge >= nodes.size or nodes[leader.gauge].level >= node.level { return none }
    }
  }

  Network { max_chain, nodes }
}

pub spec fn Network.follows(self, follower: Int, leader: Int) -> Bool {
  0 <= follower < @nodes.size
    and any each in @nodes[follower].model.leaders { each.gauge == leader }
}

// Lists the gauge, and then each gauge that it depends on, once.
pub fn Network.needed_for(self, gauge: Size) -> List<Size> {
  require gauge < @nodes.size
  claim result.size > 0 and result[0] == gauge
  claim every needed in result { needed < @nodes.size }

  // Nothing is left out.
  claim every needed in result {
    every leader in @nodes[needed].model.leaders { result.has(leader.gauge) }
  }

  // Nothing is listed unless a gauge before it in the list follows it.
  claim every i in 1..result.size {
    any j in 0..i { @follows(result[j], result[i]) }
  }

  // The leaders of the first `done` gauges are already in the list.
  var found: List<Size> = [gauge], done: Size = 0
  while done < found.size {
    for leader in @nodes[found[done]].model.leaders {
      if not found.has(leader.gauge) { found.push(leader.gauge) }
    }

    done += 1
  }

  found
}

// Groups gauges by level, lowest first. A group's gauges can be decoded side by side.
pub fn Network.in_layers(self, gauges: [Size]) -> List<List<Size>> {
  require every gauge in gauges { gauge < @nodes.size }

  var by_level = Map<Size, List<Size>>()
  for gauge in gauges { by_level.get_or_insert(@nodes[gauge].level, []).push(gauge) }
  by_level.entry_list().sorted_by(entry => entry.key).map(entry => entry.value)
}
