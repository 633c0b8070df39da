import ./model { Leader }

fn node(level: Size, leaders: [Size]) -> Node {
  Node {
    level,
    model: Model { leaders: leaders.map(gauge => Leader { gauge, delay: 1, weight: 1 }) },
  }
}

test "cycles, long chains and unknown leaders are refused" {
  expect Network.of([node(1, [0])], 5) is none
  expect Network.of([node(1, [1]), node(1, [0])], 5) is none
  expect Network.of([node(0, []), node(1, [2])], 5) is none

  chain = [node(0, []), node(1, [0]), node(2, [1])]
  expect Network.of(chain, 1) is none and Network.of(chain, 2) is not none
}

test "a gauge needs its leaders and theirs, which are decoded first" {
  nodes = [node(7, [3, 4, 3]), node(0, []), node(0, []), node(2, [1]), node(2, [1]), node(9, [0])]
  network = try Network.of(nodes, 9)
  expect network.needed_for(0) == [0, 3, 4, 1] and network.needed_for(2) == [2]
  expect network.in_layers([0, 3, 4, 1]) == [[1], [3, 4], [0]]
}
