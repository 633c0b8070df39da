// Says what stays true from one round of the search to the next.

part of plan

spec fn Month.is_valid(self) -> Bool {
  @top <= @tracks.size
    and @max_delay < @slot_count
    and @alone.size == @tracks.size
    and have_slots(@tracks, @samples, @slot_count)
    and every gauge, each_fit in @alone {
      each_fit.model.leaders.size == 0 and each_fit.errors.bases.size == @tracks[gauge].slots.size
    }
}

spec fn Month.is_row(self, matches: [Match]) -> Bool {
  matches.size == @tracks.size and every found in matches { found.delay <= @max_delay }
}

// Whether each of these is one of the month's gauges, at a delay that's allowed.
spec fn Month.can_link(self, leaders: [Leader]) -> Bool {
  every leader in leaders { leader.gauge < @tracks.size and leader.delay <= @max_delay }
}

spec fn Month.has_nodes(self, nodes: [Node]) -> Bool {
  nodes.size == @tracks.size and is_layered(nodes, @top)
}

// No gauge has more than `most` leaders.
spec fn Draft.is_legal(self, month: Month, most: Int) -> Bool {
  month.has_nodes(@nodes) and @stakes.size == @nodes.size and every node in @nodes {
    node.model.leaders.size <= most and month.can_link(node.model.leaders)
  }
}

spec fn Seeker.can_follow(self, leaders: [Leader], nodes: [Node], month: Month) -> Bool {
  @gauge < nodes.size and every leader in leaders {
    leader.gauge < nodes.size
      and nodes[leader.gauge].level < nodes[@gauge].level
      and leader.delay <= month.max_delay
  }
}

// What's true of a seeker whatever the levels are.
spec fn Seeker.is_sound(self, month: Month, most: Int) -> Bool {
  @gauge < month.alone.size == month.tracks.size
    and @best.size <= month.alone[@gauge].size
    and @best.errors.bases.size == month.tracks[@gauge].slots.size
    and @best.model.leaders.size <= most
    and month.can_link(@best.model.leaders)
    and month.can_link(@candidates)
}

// Whether the seeker's best model could be its node's.
spec fn Seeker.fits(self, nodes: [Node], month: Month, most: Int) -> Bool {
  @is_sound(month, most) and @can_follow(@best.model.leaders, nodes, month)
}

// Its node has its best model's leaders, unless it has just given them up.
spec fn Seeker.is_ready(self, nodes: [Node], month: Month, most: Int) -> Bool {
  @is_sound(month, most)
    and @gauge < nodes.size
    and (nodes[@gauge].model.leaders.size == 0
      or nodes[@gauge].model.leaders == @best.model.leaders)
}

// Each seeker has a gauge of its own, whose node has its best model's leaders.
spec fn are_seeking(seekers: [Seeker], nodes: [Node], month: Month, most: Int) -> Bool {
  seekers.all_distinct(seeker => seeker.gauge) and every seeker in seekers {
    seeker.fits(nodes, month, most)
      and nodes[seeker.gauge].model.leaders == seeker.best.model.leaders
  }
}

// Whether the model has some of the other's leaders, at any weights.
spec fn has_links_of(fewer: Model, whole: Model) -> Bool {
  fewer.leaders.size <= whole.leaders.size and every leader in fewer.leaders {
    any other in whole.leaders { other.gauge == leader.gauge and other.delay == leader.delay }
  }
}

// No gauge has too many leaders, and each delay is allowed and within the month.
pub spec fn keep_to(nodes: [Node], limits: Limits, slot_count: Int) -> Bool {
  every node in nodes {
    node.model.leaders.size <= limits.max_leaders and every leader in node.model.leaders {
      leader.delay <= limits.max_delay and leader.delay < slot_count
    }
  }
}
