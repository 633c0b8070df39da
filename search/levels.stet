// Decides which gauges may lead which, by putting them on levels. A gauge may follow any gauge on a
// lower level.
//
// Linking the best pairs first would spend the limit on chains at the bottom of the dam, and could
// leave the pond with no followers. So this moves one gauge at a time to the level that's best for
// all of them together, until no move helps.

import ../format/network { Node }

// `savings[follower][leader]` is how many bits the link is expected to save, or 0. A follower that
// isn't looking for a leader has an empty row.
pub type Savings = List<List<i32>>

// The two best savings that are open to a follower.
type Choice { leader: Size? = none, best: i32 = 0, second: i32 = 0 }

// Changes the nodes' levels, within `0..=top`, so that each gauge's best open link saves as much as
// possible in total. The links that the nodes are left with are legal.
//
// A gauge's stake is the bits that its present leaders save. It gives them all up if it's worth
// more than that on a level below theirs, as a barometer is that has begun by following a pressure
// gauge.
pub fn arrange(edit nodes: [Node], savings: Savings, stakes: [Size], top: Size) {
  require savings.size == nodes.size, stakes.size == nodes.size

  var levels = nodes.map(node => node.level)
  var followers = List.filled(nodes.size, List<Size>())
  for gauge, node in nodes {
    for leader in node.model.leaders { followers[leader.gauge].push(gauge) }
  }

  var choices = List.filled_by(nodes.size, gauge => choose(savings[gauge], levels[gauge], levels))
  turns = likely_leaders_first(savings)

  // Each move raises the total, so this ends.
  var has_moved = true
  while has_moved {
    has_moved = false
    for gauge in turns {
      lowest = nodes[gauge].model.leaders.map(leader => levels[leader.gauge] + 1).max() else 0
      highest = followers[gauge].map(follower => levels[follower] - 1).min() else top
      var worth = worth_by_level(gauge, savings, levels, choices, top)
      for edit bits in worth[..lowest] { bits -= stakes[gauge] }
      before = levels[gauge]
      for level in 0..=highest {
        if worth[level] > worth[levels[gauge]] { levels[gauge] = level }
      }

      if levels[gauge] == before { continue }
      has_moved = true
      if levels[gauge] < lowest {
        for leader in nodes[gauge].model.leaders {
          followers[leader.gauge].retain(other => other != gauge)
        }

        nodes[gauge].model.leaders.clear()
      }

      for other, row in savings {
        is_affected = not row.is_empty() and row[gauge] > 0 and row[gauge] >= choices[other].second
        if other == gauge or is_affected { choices[other] = choose(row, levels[other], levels) }
      }
    }
  }

  for gauge, edit node in nodes { node.level = levels[gauge] }
}

// Moves each gauge to just above its highest leader, so that more can be decoded side by side.
pub fn settle(edit nodes: [Node]) {
  for gauge in List.filled_by(nodes.size, gauge => gauge).sorted_by(gauge => nodes[gauge].level) {
    level = nodes[gauge].model.leaders.map(leader => nodes[leader.gauge].level + 1).max() else 0
    nodes[gauge].level = level
  }
}

fn choose(row: [i32], level: Size, levels: [Size]) -> Choice {
  var choice = Choice {}
  for leader, saving in row {
    if saving <= choice.second or levels[leader] >= level { continue }
    if saving > choice.best {
      choice = Choice { leader, best: saving, second: choice.best }
    } else {
      choice.second = saving
    }
  }

  choice
}

// A gauge that gives more than it could get is likely to be near the start of a chain.
fn likely_leaders_first(savings: Savings) -> List<Int> {
  var debts = List.filled(savings.size, 0)
  for follower, row in savings {
    for leader, saving in row {
      debts[follower] += saving
      debts[leader] -= saving
    }
  }

  List.filled_by(savings.size, gauge => gauge).sorted_by(gauge => debts[gauge])
}

// Returns, for each level, what the gauge would save there itself plus what it would add to others.
fn worth_by_level(
  gauge: Size,
  savings: Savings,
  levels: [Size],
  choices: [Choice],
  top: Size,
) -> List<Int> {
  var offered = List.filled(top + 1, 0), wanted = List.filled(top + 1, 0)
  for other, saving in savings[gauge] {
    if other != gauge { offered[levels[other]] = max(offered[levels[other]], saving) }
  }

  for other, row in savings {
    if other == gauge or row.is_empty() { continue }
    choice = choices[other]
    without = if choice.leader == gauge { choice.second } else { choice.best }
    wanted[levels[other]] += max(row[gauge] - without, 0)
  }

  var worth = List<Int>(), from_below = 0, to_above = wanted.sum()
  for level in 0..=top {
    to_above -= wanted[level]
    worth.push(from_below + to_above)
    from_below = max(from_below, offered[level])
  }

  worth
}
