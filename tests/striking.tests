// Checks a block's leaders by writing it again without each one.

import ../format/block { Block }
import ../format/network { Network }
import ../format/track { Track }

// No leader has a weight of 0, and the block would be larger without any one of them.
pub fn check_leaders_are_real(bytes: [u8]) {
  month = Block.open(bytes)
  readings = month.read_all()
  names = month.entries.map(entry => entry.name)
  tracks = List.filled_by(names.size, at => Track.at_pace(readings[at], month.entries[at].pace))
  expect block.encode(month.schedule, names, month.network, tracks) == bytes

  for gauge, node in month.network.nodes {
    for i, leader in node.model.leaders {
      var nodes = copy month.network.nodes
      _ = nodes[gauge].model.leaders.remove(i)
      fewer = Network.of(nodes, month.network.max_chain) else panic("no link was added")
      expect block.encode(month.schedule, names, fewer, tracks).size > bytes.size
      expect leader.weight != 0
    }
  }
}
