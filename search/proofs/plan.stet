// Says what stays true from one round of the search to the next.

part of plan

spec fn is_row(matches: [Match], survey: Survey) -> Bool {
  matches.size == survey.tracks.size and every found in matches { found.delay <= survey.max_delay }
}

spec fn are_nodes_of(nodes: [Node], survey: Survey) -> Bool {
  nodes.size == survey.tracks.size and is_layered(nodes, survey.top)
}

// No gauge has more than `most` leaders.
spec fn Draft.is_legal(self, survey: Survey, most: Int) -> Bool {
  are_nodes_of(@nodes, survey) and @stakes.size == @nodes.size and every node in @nodes {
    node.model.leaders.size <= most and survey.can_link(node.model.leaders)
  }
}

spec fn Seeker.can_follow(self, leaders: [Leader], nodes: [Node], survey: Survey) -> Bool {
  @gauge < nodes.size and every leader in leaders {
    leader.gauge < nodes.size
      and nodes[leader.gauge].level < nodes[@gauge].level
      and leader.delay <= survey.max_delay
  }
}

// What's true of a seeker whatever the levels are.
spec fn Seeker.is_sound(self, survey: Survey, most: Int) -> Bool {
  survey.has_fit(@gauge, @best)
    and survey.alone.size == survey.tracks.size
    and @best.size <= survey.alone[@gauge].size
    and @best.model.leaders.size <= most
    and survey.can_link(@candidates)
}

// Whether the seeker's best model could be its node's.
spec fn Seeker.fits(self, nodes: [Node], survey: Survey, most: Int) -> Bool {
  @is_sound(survey, most) and @can_follow(@best.model.leaders, nodes, survey)
}

// Its node has its best model's leaders, unless it has just given them up.
spec fn Seeker.is_ready(self, nodes: [Node], survey: Survey, most: Int) -> Bool {
  @is_sound(survey, most)
    and @gauge < nodes.size
    and (nodes[@gauge].model.leaders.size == 0
      or nodes[@gauge].model.leaders == @best.model.leaders)
}

// Each seeker has a gauge of its own, whose node has its best model's leaders.
spec fn are_seeking(seekers: [Seeker], nodes: [Node], survey: Survey, most: Int) -> Bool {
  seekers.all_distinct(seeker => seeker.gauge) and every seeker in seekers {
    seeker.fits(nodes, survey, most)
      and nodes[seeker.gauge].model.leaders == seeker.best.model.leaders
  }
}

// No gauge has too many leaders, and each delay is allowed and within the month.
pub spec fn keep_to(nodes: [Node], limits: Limits, slot_count: Int) -> Bool {
  every node in nodes {
    node.model.leaders.size <= limits.max_leaders and every leader in node.model.leaders {
      leader.delay <= limits.max_delay and leader.delay < slot_count
    }
  }
}
