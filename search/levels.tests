import ../format/model { Leader, Model }
import ../format/network { Network }

fn unlinked(count: Size, top: Size) -> List<Node> {
  List.filled(count, Node { level: top, model: Model {} })
}

fn total_saving(savings: Savings, levels: [Size]) -> Int {
  var total = 0
  for follower, row in savings {
    var best = 0
    for leader, saving in row {
      if levels[leader] < levels[follower] { best = max(best, saving) }
    }

    total += best
  }

  total
}

// Each gauge is best led by the next, and less well by those after that. The last is the pond.
fn cascade(count: Size) -> Savings {
  List.filled_by(count, follower => {
    List<i32>.filled_by(count, leader => if leader > follower {
      i32(100 - leader + follower)
    } else {
      0
    })
  })
}

test "with room for it, a cascade becomes one chain" {
  var nodes = unlinked(6, 5)
  arrange(edit nodes, cascade(6), [0; 6], 5)
  expect nodes.map(node => node.level) == [5, 4, 3, 2, 1, 0]
}

test "under a tight limit, every gauge but the pond still has a leader" {
  top = each(1, 2)
  var nodes = unlinked(6, top)
  arrange(edit nodes, cascade(6), [0; 6], top)
  expect nodes.map(node => node.level).find(0) == 5
}

test "a gauge gives up its leaders only if it's worth more as a leader itself" {
  (stake, level, leader_count) = each((99, 0, 0), (100, 1, 1))
  var nodes = unlinked(3, 1)
  nodes[0].level = 0
  nodes[1].model.leaders.push(Leader { gauge: 0, delay: 0, weight: 1 })
  arrange(edit nodes, [[], [], [0, 100, 0]], [0, stake, 0], 1)
  expect nodes[1].level == level and nodes[1].model.leaders.size == leader_count
}

test "links stay legal over several rounds, and no one move would save more" (
  rounds: [[[u8; 5]; 5]; 3],
  stakes: [u8; 5],
  limit: u8,
) {
  top = Int(limit % 5)
  var nodes = unlinked(5, top)
  for round in rounds {
    savings: Savings = round.map(row => row.map(saving => i32(saving)))
    arrange(edit nodes, savings, stakes.map(stake => Size(stake)), top)
    expect Network.of(nodes, top) is not none

    levels = nodes.map(node => node.level)
    for gauge in 0..5 {
      for level in 0..=top {
        var moved = copy nodes
        moved[gauge].level = level
        if Network.of(moved, top) is none { continue }
        expect total_saving(savings, moved.map(node => node.level)) <= total_saving(savings, levels)
      }
    }

    for gauge, edit node in nodes {
      leader = choose(savings[gauge], node.level, levels).leader else continue
      node.model.leaders.push(Leader { gauge: leader, delay: 0, weight: 1 })
    }
  }

  settle(edit nodes, top)
  expect Network.of(nodes, top) is not none
  expect nodes.all(node => (node.level == 0) == node.model.leaders.is_empty())
}
