// Decides which gauges may lead which, by putting them on levels. A gauge may follow any gauge on a
// lower level.
//
// Linking the best pairs first would spend the limit on chains at the bottom of the dam, and could
// leave the pond with no followers. So this moves one gauge at a time to the level that's best for
// all of them together, until no move helps.

must only panic explicitly

import ../format/model { Model }
import ../format/network { Node, is_layered }

// Each move raises the total, and a dam of 2,000 gauges settles within 12 sweeps. Stopping early
// would only cost bytes.
const max_sweeps = 100

// `savings[follower][leader]` is how many bits the link is expected to save, or 0. A follower that
// isn't looking for a leader has an empty row.
pub type Savings = List<List<i32>>

// The two best savings that are open to a follower.
type Choice { leader: Size? = none, best: i32 = 0, second: i32 = 0 }

// Changes the nodes' levels, within `0..=top`, so that each gauge's best open link saves as much as
// possible in total. The links that the nodes are left with are legal.
//
// A gauge's stake is the bits that its present leaders save. It gives them all up if it's worth
// more than that on a level below theirs, as a barometer is that has begun by following a pressure
// gauge.
pub fn arrange(edit nodes: [Node], savings: Savings, stakes: [Size], top: Size) {
  require savings.size == nodes.size, stakes.size == nodes.size
  proved require is_square(savings), is_layered(nodes, top), top <= nodes.size
  claim is_layered(nodes, top), has_no_new_leaders(nodes, old nodes)

  var levels = nodes.map(node => node.level)
  var followers = followers_of(nodes)
  var choices = List.filled_by(nodes.size, gauge => choose(savings[gauge], levels[gauge], levels))
  turns = likely_leaders_first(savings)

  for _ in 0..max_sweeps {
    invariant are_levels_for(levels, nodes, top), lists_followers(followers, nodes)
    invariant has_no_new_leaders(nodes, old nodes), choices.size == nodes.size

    var has_moved = false
    for gauge in turns {
      invariant are_levels_for(levels, nodes, top), lists_followers(followers, nodes)
      invariant has_no_new_leaders(nodes, old nodes), choices.size == nodes.size

      worth = worth_by_level(gauge, savings, levels, choices, top)
      best = best_level(gauge, worth, stakes[gauge], nodes[gauge].model, followers[gauge], levels)
      if best == levels[gauge] { continue }
      has_moved = true
      move_gauge(gauge, best, edit levels, edit nodes, edit followers, proof_only(top))
      for other, row in savings {
        is_affected = not row.is_empty() and row[gauge] > 0 and row[gauge] >= choices[other].second
        if other == gauge or is_affected { choices[other] = choose(row, levels[other], levels) }
      }
    }

    if not has_moved { break }
  }

  for gauge, edit node in nodes { node.level = levels[gauge] }
}

// Moves each gauge to just above its highest leader, so that more can be decoded side by side.
pub fn settle(edit nodes: [Node], top: Size) {
  proved require is_layered(nodes, top)
  claim is_layered(nodes, top),
    every gauge, node in nodes { node.model == (old nodes)[gauge].model }

  var levels = nodes.map(node => node.level)
  for gauge in List.filled_by(nodes.size, gauge => gauge).sorted_by(gauge => levels[gauge]) {
    invariant are_levels_for(levels, nodes, top)

    levels[gauge] = lowest_level(nodes[gauge].model, levels)
  }

  for gauge, edit node in nodes { node.level = levels[gauge] }
}

pub spec fn is_square(savings: Savings) -> Bool {
  every row in savings { row.size == 0 or row.size == savings.size }
}

// Each gauge has the leaders that it had before, or none.
pub spec fn has_no_new_leaders(nodes: [Node], before: [Node]) -> Bool {
  nodes.size == before.size and every gauge, node in nodes {
    node.model.leaders.size == 0 or node.model.leaders == before[gauge].model.leaders
  }
}

// Whether the nodes would be layered if they had these levels.
spec fn are_levels_for(levels: [Size], nodes: [Node], top: Size) -> Bool {
  levels.size == nodes.size
    and (every level in levels { level <= top })
    and every gauge, node in nodes {
      every leader in node.model.leaders {
        leader.gauge < levels.size and levels[leader.gauge] < levels[gauge]
      }
    }
}

// Each gauge's list has all of its followers.
spec fn lists_followers(followers: [List<Size>], nodes: [Node]) -> Bool {
  followers.size == nodes.size
    and (every list in followers {
      every follower in list { follower < nodes.size }
    })
    and every gauge, node in nodes {
      every leader in node.model.leaders {
        leader.gauge < nodes.size and followers[leader.gauge].has(gauge)
      }
    }
}

fn followers_of(nodes: [Node]) -> List<List<Size>> {
  proved require every node in nodes {
    every leader in node.model.leaders { leader.gauge < nodes.size }
  }

  claim lists_followers(result, nodes)

  var followers = List.filled(nodes.size, List<Size>())
  for gauge, node in nodes {
    for leader in node.model.leaders { followers[leader.gauge].push(gauge) }
  }

  followers
}

// Returns the gauge's present level, unless one that's below all of its followers is worth more.
fn best_level(
  gauge: Size,
  take worth: List<Int>,
  stake: Size,
  model: Model,
  followers: [Size],
  levels: [Size],
) -> Size {
  proved require gauge < levels.size, every level in levels { level < worth.size }
  proved require every leader in model.leaders { leader.gauge < levels.size }
  proved require every follower in followers { follower < levels.size }
  claim result < worth.size
  claim result == levels[gauge] or every follower in followers { result < levels[follower] }

  highest = highest_level(followers, levels, worth.size - 1)
  for edit bits in worth[..lowest_level(model, levels)] { bits = plus(bits, -stake) }
  var best = levels[gauge]
  for level in 0..=highest {
    if worth[level] > worth[best] { best = level }
  }

  best
}

// The gauge gives up its leaders, unless they're all still below it.
fn move_gauge(
  gauge: Size,
  level: Size,
  edit levels: [Size],
  edit nodes: [Node],
  edit followers: [List<Size>],
  top: ProofOnly<Size>,
) {
  proved require are_levels_for(levels, nodes, top), lists_followers(followers, nodes)
  proved require gauge < nodes.size,
    level <= top,
    every follower in followers[gauge] { level < levels[follower] }
  claim are_levels_for(levels, nodes, top),
    lists_followers(followers, nodes),
    has_no_new_leaders(nodes, old nodes)

  if level < lowest_level(nodes[gauge].model, levels) {
    drop_leaders(gauge, edit nodes, edit followers)
  }

  levels[gauge] = level
}

fn drop_leaders(gauge: Size, edit nodes: [Node], edit followers: [List<Size>]) {
  proved require gauge < nodes.size, lists_followers(followers, nodes)
  claim lists_followers(followers, nodes), has_no_new_leaders(nodes, old nodes)
  claim nodes[gauge].model.leaders.size == 0

  for leader in nodes[gauge].model.leaders {
    followers[leader.gauge].retain(other => other != gauge)
  }

  nodes[gauge].model.leaders.clear()
}

// Returns the level just above the model's highest leader.
fn lowest_level(model: Model, levels: [Size]) -> Int {
  proved require every leader in model.leaders { leader.gauge < levels.size }
  claim every leader in model.leaders { levels[leader.gauge] < result }
  claim result == 0 or any leader in model.leaders { result == levels[leader.gauge] + 1 }

  model.leaders.map(leader => levels[leader.gauge] + 1).max() else 0
}

// Returns the level just below the lowest of these followers.
fn highest_level(followers: [Size], levels: [Size], top: Size) -> Int {
  proved require every follower in followers { follower < levels.size and levels[follower] <= top }
  claim result <= top, every follower in followers { result < levels[follower] }

  followers.map(follower => levels[follower] - 1).min() else top
}

fn choose(row: [i32], level: Size, levels: [Size]) -> Choice {
  require row.size <= levels.size

  var choice = Choice {}
  for leader, saving in row {
    if saving <= choice.second or levels[leader] >= level { continue }
    if saving > choice.best {
      choice = Choice { leader, best: saving, second: choice.best }
    } else {
      choice.second = saving
    }
  }

  choice
}

// A gauge that gives more than it could get is likely to be near the start of a chain.
fn likely_leaders_first(savings: Savings) -> List<Int> {
  proved require is_square(savings)
  claim every gauge in result { 0 <= gauge < savings.size }

  var debts = List.filled(savings.size, 0)
  for follower, row in savings {
    for leader, saving in row {
      debts[follower] = plus(debts[follower], saving)
      debts[leader] = plus(debts[leader], -Int(saving))
    }
  }

  List.filled_by(savings.size, gauge => gauge).sorted_by(gauge => debts[gauge])
}

// Returns, for each level, what the gauge would save there itself plus what it would add to others.
fn worth_by_level(
  gauge: Size,
  savings: Savings,
  levels: [Size],
  choices: [Choice],
  top: Size,
) -> List<Int> {
  require gauge < savings.size, levels.size == savings.size, choices.size == savings.size
  proved require is_square(savings), top <= levels.size, every level in levels { level <= top }
  claim result.size == top + 1

  var offered = List.filled(top + 1, 0), wanted = List.filled(top + 1, 0), to_above = 0
  for other, saving in savings[gauge] {
    if other != gauge { offered[levels[other]] = max(offered[levels[other]], saving) }
  }

  for other, row in savings {
    if other == gauge or row.is_empty() { continue }
    choice = choices[other]
    without = if choice.leader == gauge { choice.second } else { choice.best }
    gain = max(Int(row[gauge]) - without, 0)
    wanted[levels[other]] = plus(wanted[levels[other]], gain)
    to_above = plus(to_above, gain)
  }

  var worth = List<Int>(), from_below = 0
  for level in 0..=top {
    to_above = plus(to_above, -wanted[level])
    worth.push(plus(from_below, to_above))
    from_below = max(from_below, offered[level])
  }

  worth
}

inline fn plus(bits: Int, more: Int) -> Int {
  bits.checked_add(more) else panic("a total of savings fits, since there are under 2^30 gauges")
}
