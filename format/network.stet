// Holds the models of a month's gauges, and the rules on who may follow whom.
//
// Each gauge has a level, and may only follow gauges on lower ones. That rules out cycles, and no
// chain can have more links than the top level's number. proved.stet proves both.

must not panic

import ./model { Model }

pub data Node { level: Size, model: Model }

// The nodes are indexed by gauge. Blocks are only ever written from a Network, and read into one.
pub type Network { pub readonly max_chain: Size, pub readonly nodes: List<Node> }
  claim is_layered(@nodes, @max_chain)

pub spec fn is_layered(nodes: [Node], max_chain: Int) -> Bool {
  every node in nodes {
    node.level <= max_chain and every leader in node.model.leaders {
      leader.gauge < nodes.size and nodes[leader.gauge].level < node.level
    }
  }
}

pub fn Network.of(take nodes: List<Node>, max_chain: Size) -> Network? {
  claim (result is not none) == is_layered(nodes, max_chain)
  claim if result is some(network) { network.max_chain == max_chain and network.nodes == nodes }

  for node in nodes {
    if node.level > max_chain { return none }
    for leader in node.model.leaders {
      if leader.gauge >= nodes.size or nodes[leader.gauge].level >= node.level { return none }
    }
  }

  Network { max_chain, nodes }
}

pub spec fn Network.follows(self, follower: Int, leader: Int) -> Bool {
  0 <= follower < @nodes.size
    and any each in @nodes[follower].model.leaders { each.gauge == leader }
}

// Whether the list has the leaders of every gauge in it.
pub spec fn Network.is_closed(self, gauges: [Size]) -> Bool {
  every gauge in gauges {
    gauge < @nodes.size and every leader in @nodes[gauge].model.leaders { gauges.has(leader.gauge) }
  }
}

// Lists the gauge, and then each gauge that it depends on, once.
pub fn Network.needed_for(self, gauge: Size) -> List<Size> {
  require gauge < @nodes.size
  claim result.size > 0 and result[0] == gauge
  claim every needed in result { needed < @nodes.size }
  claim result.all_distinct(needed => needed), result.size <= @nodes.size
  claim terminates

  // Nothing is left out.
  claim @is_closed(result)

  // Nothing is listed unless a gauge before it in the list follows it.
  claim every i in 1..result.size {
    any j in 0..i { @follows(result[j], result[i]) }
  }

  var found: List<Size> = [gauge]
  var is_found = List.filled_by(@nodes.size, other => other == gauge)
  for done in 0..@nodes.size {
    invariant done <= found.size, @is_search_from(gauge, found, done)
    invariant @marks(is_found, found)

    if done == found.size { break }
    follower = found[done]
    for i, leader in @nodes[follower].model.leaders {
      invariant done < found.size, found[done] == follower, @is_search_from(gauge, found, done)
      invariant every k in 0..i { found.has(@nodes[follower].model.leaders[k].gauge) }
      invariant @marks(is_found, found)

      if is_found[leader.gauge] { continue }
      is_found[leader.gauge] = true
      found.push(leader.gauge)
    }
  }

  proof pigeonhole_in_range(found, needed => needed, 0, @nodes.size)
  found
}

spec fn Network.marks(self, is_found: [Bool], found: [Size]) -> Bool {
  is_found.size == @nodes.size
    and every gauge, is_marked in is_found { is_marked == found.has(gauge) }
}

// The leaders of the first `done` gauges are already in the list, and nothing needless is.
spec fn Network.is_search_from(self, gauge: Size, found: [Size], done: Int) -> Bool {
  found.size > 0
    and found[0] == gauge
    and 0 <= done <= found.size
    and found.all_distinct(needed => needed)
    and (every needed in found { needed < @nodes.size })
    and (every i in 0..done {
      every leader in @nodes[found[i]].model.leaders { found.has(leader.gauge) }
    })
    and every i in 1..found.size {
      any j in 0..i { @follows(found[j], found[i]) }
    }
}

// Groups gauges by level, lowest first. A group's gauges can be decoded side by side.
pub fn Network.in_layers(self, gauges: [Size]) -> List<List<Size>> {
  proved require every gauge in gauges { gauge < @nodes.size }

  // The layers have just these gauges, and none more often than the list does.
  claim every layer in result {
    every gauge in layer { gauges.has(gauge) }
  }

  claim every gauge in gauges {
    any layer in result { layer.has(gauge) }
  }

  claim every layer in result {
    every gauge in layer { layer.count_of(gauge) == gauges.count_of(gauge) }
  }

  claim every i, layer in result {
    every j in 0..i {
      every gauge in layer { not result[j].has(gauge) }
    }
  }

  // A leader that's listed is in an earlier layer than its follower.
  claim every i, layer in result {
    every gauge in layer {
      every leader in @nodes[gauge].model.leaders {
        if gauges.has(leader.gauge) {
          any j in 0..i { result[j].has(leader.gauge) }
        }
      }
    }
  }

  by_level = gauges.group_by(gauge => @nodes[gauge].level)
  groups = by_level.entry_list().sorted_by(entry => entry.key)
  prove every group in groups {
    every gauge in group.value { gauges.has(gauge) and @nodes[gauge].level == group.key }
  }

  prove every gauge in gauges {
    any group in groups { group.value.has(gauge) }
  }

  prove every group in groups {
    group.value == gauges.filter(gauge => @nodes[gauge].level == group.key)
  }

  groups.map(group => group.value)
}
