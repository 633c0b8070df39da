// Searches for each gauge's leaders and delays in one month.
//
// It works in rounds, each of which may give every gauge one more leader. A round matches what's
// still unexplained in each gauge against every other gauge, so that a second cause, such as the
// air pressure, is found even when dozens of gauges echo the first. The best matches are screened,
// and a few are tried by coding the gauge. Then pruning.stet takes away the leaders that don't
// help.

must only panic explicitly

part proofs/plan

import parallel
import ../format/block
import ../format/model { Leader, Model }
import ../format/network { Network, Node, is_layered }
import ../format/track { Track }
import ./delays { Leaders, Match }
import ./fit { Fit }
import ./levels
import ./pruning
import ./samples { Samples, have_slots }
import ./screening
import ./signal { Signal }
import ./survey { Survey }

// Each round adds this many of a gauge's best matches to its candidates.
const new_candidates = 6

pub data Limits {
  max_chain: Size,
  max_leaders: model.LeaderCount,

  // These are in slots. The day is 0 if it isn't a whole number of them.
  max_delay: Size,
  max_stride: Size = 1,
  day: Size = 0,
}

pub fn Limits.unpaced(self) -> Limits { Limits { ..self, max_stride: 1 } }

// What has been chosen so far. A gauge's stake is the bits that its leaders save.
type Draft { nodes: List<Node>, stakes: List<Size> }

// A gauge that's looking for leaders. It drops out after a round in which it gains nothing.
type Seeker { gauge: Size, best: Fit, candidates: List<Leader> = [], has_gained: Bool = true }

// The tracks are indexed by gauge, and each has `slot_count` slots.
pub fn search(tracks: [Track], slot_count: Size, limits: Limits) -> Network {
  proved require slot_count <= track.max_slots,
    every each_track in tracks { each_track.slot_count == slot_count }
  claim result.max_chain == limits.max_chain, result.nodes.size == tracks.size
  claim block.has_models_worth_storing(result.nodes, tracks)
  claim keep_to(result.nodes, limits, slot_count)

  samples = parallel.map(tracks, track => Samples.of(track))
  alone = parallel.filled_by(tracks.size, gauge => fit.alone(tracks[gauge], samples[gauge]))
  top = min(limits.max_chain, max(tracks.size - 1, 0))
  var draft = Draft {
    nodes: alone.map(each_fit => Node { level: top, model: each_fit.model }),
    stakes: List.filled(tracks.size, 0),
  }

  if top > 0 and slot_count > 0 and limits.max_leaders > 0 {
    max_delay = min(limits.max_delay, slot_count - 1)
    survey = Survey { tracks, samples, alone, slot_count, max_delay, day: limits.day, top }
    draft.play_rounds(survey, limits.max_leaders)
  }

  prove keep_to(draft.nodes, limits, slot_count)
  nodes = finished_nodes(
    draft.nodes,
    top,
    alone,
    tracks,
    samples,
    proof_only(limits),
    proof_only(slot_count),
  )
  Network.of(nodes, limits.max_chain) else never
}

// The lists are indexed by gauge.
fn finished_nodes(
  drafted: [Node],
  top: Size,
  alone: [Fit],
  tracks: [Track],
  samples: [Samples],
  limits: ProofOnly<Limits>,
  slot_count: ProofOnly<Int>,
) -> List<Node> {
  proved require drafted.size == alone.size == tracks.size, have_slots(tracks, samples, slot_count)
  proved require every each_fit in alone { each_fit.model.leaders.size == 0 }
  proved require is_layered(drafted, top), keep_to(drafted, limits, slot_count)
  claim is_layered(result, top), keep_to(result, limits, slot_count)
  claim block.has_models_worth_storing(result, tracks)

  var nodes = parallel.filled_by(tracks.size, gauge => {
    node = drafted[gauge]
    Node { ..node, model: pruning.finished(gauge, node.model, alone[gauge], tracks, samples) }
  })

  levels.settle(edit nodes, top)
  nodes
}

fn Draft.play_rounds(edit self, survey: Survey, max_rounds: model.LeaderCount) {
  proved require survey.is_valid(), survey.slot_count <= track.max_slots
  proved require max_rounds > 0, @is_legal(survey, 0)
  claim @is_legal(survey, max_rounds)

  var seekers =
    List.filled_by(survey.alone.size, gauge => Seeker { gauge, best: survey.alone[gauge] })

  // A gauge always leads by the signal that it starts with, so the first round needs no others.
  leaders = Leaders.new(signals_of(seekers, survey), survey.slot_count, survey.max_delay)
  @play_round(survey, leaders.best_matches(leaders.signals), edit seekers, proof_only(0))
  for round in 1..max_rounds {
    invariant @is_legal(survey, round), are_seeking(seekers, @nodes, survey, round)

    seekers.retain(seeker => seeker.has_gained)
    if seekers.is_empty() { break }
    matches = leaders.best_matches(signals_of(seekers, survey))
    @play_round(survey, matches, edit seekers, proof_only(round))
  }
}

// `matches` has a row for each seeker.
fn Draft.play_round(
  edit self,
  survey: Survey,
  matches: [List<Match>],
  edit seekers: [Seeker],
  round: ProofOnly<Int>,
) {
  proved require survey.is_valid(), 0 <= round < model.max_leaders
  proved require @is_legal(survey, round), are_seeking(seekers, @nodes, survey, round)
  proved require matches.size == seekers.size, every row in matches { is_row(row, survey) }
  claim @is_legal(survey, round + 1), are_seeking(seekers, @nodes, survey, round + 1)

  savings = savings_of(seekers, matches, survey)
  levels.arrange(edit @nodes, savings, @stakes, survey.top)
  seek_all(edit seekers, matches, savings, @nodes, survey, round)
  @adopt(survey, seekers, proof_only(round + 1))
}

fn savings_of(seekers: [Seeker], matches: [List<Match>], survey: Survey) -> levels.Savings {
  spec gauge_count = survey.tracks.size
  proved require matches.size == seekers.size, every row in matches { row.size == gauge_count }
  proved require every seeker in seekers { seeker.gauge < gauge_count }
  claim result.size == gauge_count, levels.is_square(result)

  var savings = List.filled(survey.tracks.size, List<i32>())
  for i, seeker in seekers {
    savings[seeker.gauge] =
      screening.expected_savings(seeker.gauge, seeker.best, matches[i], survey)
  }

  savings
}

fn seek_all(
  edit seekers: [Seeker],
  matches: [List<Match>],
  savings: levels.Savings,
  nodes: [Node],
  survey: Survey,
  round: ProofOnly<Int>,
) {
  proved require survey.is_valid(), are_nodes_of(nodes, survey), 0 <= round < model.max_leaders
  proved require matches.size == seekers.size, every row in matches { is_row(row, survey) }
  proved require savings.size == nodes.size, levels.is_square(savings)
  proved require every seeker in seekers { seeker.is_ready(nodes, survey, round) }
  claim every i, seeker in seekers {
    seeker.gauge == (old seekers)[i].gauge and seeker.fits(nodes, survey, round + 1)
  }

  seekers.parallel_each((i, edit seeker) => {
    invariant every k in 0..i {
      seekers[k].gauge == (old seekers)[k].gauge and seekers[k].fits(nodes, survey, round + 1)
    }

    seeker.seek(matches[i], savings[seeker.gauge], nodes, survey, round)
  })
}

// Looks for one more leader.
fn Seeker.seek(
  edit self,
  matches: [Match],
  savings: [i32],
  nodes: [Node],
  survey: Survey,
  round: ProofOnly<Int>,
) {
  proved require survey.is_valid(), are_nodes_of(nodes, survey), 0 <= round < model.max_leaders
  proved require is_row(matches, survey),
    savings.size <= nodes.size,
    @is_ready(nodes, survey, round)
  claim @gauge == old @gauge, @fits(nodes, survey, round + 1)

  has_lost_leaders = nodes[@gauge].model.leaders.size < @best.model.leaders.size
  if has_lost_leaders { @best = survey.alone[@gauge] }

  @gather_candidates(matches, savings, nodes, survey)
  @try_candidates(proof_only(nodes), survey)
}

// Gives each seeker's gauge its best model so far.
fn Draft.adopt(edit self, survey: Survey, seekers: [Seeker], most: ProofOnly<Int>) {
  proved require survey.is_valid(),
    @is_legal(survey, most),
    seekers.all_distinct(seeker => seeker.gauge)
  proved require every seeker in seekers { seeker.fits(@nodes, survey, most) }
  claim @is_legal(survey, most), are_seeking(seekers, @nodes, survey, most)

  for seeker in seekers {
    // No level changes, so a model that fitted its node before the loop still does.
    invariant every gauge, node in @nodes { node.level == (old @nodes)[gauge].level }

    @nodes[seeker.gauge].model = seeker.best.model
    @stakes[seeker.gauge] = 8 * (survey.alone[seeker.gauge].size - seeker.best.size)
  }
}

fn signals_of(seekers: [Seeker], survey: Survey) -> List<Signal> {
  proved require survey.is_valid(),
    every seeker in seekers { survey.has_fit(seeker.gauge, seeker.best) }
  claim result.size == seekers.size, every each in result { each.values.size == survey.slot_count }

  parallel.filled_by(seekers.size, i => Signal.of(seekers[i].gauge, seekers[i].best, survey))
}

// Every candidate is on a lower level than the seeker, which is what keeps the network legal.
fn Seeker.gather_candidates(
  edit self,
  matches: [Match],
  savings: [i32],
  nodes: [Node],
  survey: Survey,
) {
  proved require are_nodes_of(nodes, survey), is_row(matches, survey), savings.size <= nodes.size
  proved require @gauge < nodes.size,
    survey.can_link(@candidates),
    @can_follow(@best.model.leaders, nodes, survey)
  claim @can_follow(@candidates, nodes, survey)

  level = nodes[@gauge].level
  @candidates.retain(candidate => nodes[candidate.gauge].level < level)

  var open = List<Size>()
  for gauge, saving in savings {
    invariant every lower in open { lower < nodes.size and nodes[lower].level < level }

    if saving > 0 and nodes[gauge].level < level { open.push(gauge) }
  }

  open.sort_by_int(gauge => -Int(savings[gauge]))
  for gauge in open.first_items(new_candidates) {
    @candidates.push_unique(Leader { gauge, delay: matches[gauge].delay, weight: 0 })
  }

  // These are too like a present leader to match what it leaves, but they often help: the same
  // gauge a reading earlier or later, and its own leaders.
  for leader in copy @best.model.leaders {
    further = nodes[leader.gauge].model.leaders.map(its => (its.gauge, leader.delay + its.delay))
    stride = survey.tracks[leader.gauge].pace.stride
    for (gauge, delay) in further
        + [(leader.gauge, leader.delay - stride), (leader.gauge, leader.delay + stride)] {
      if 0 <= delay <= survey.max_delay {
        @candidates.push_unique(Leader { gauge, delay, weight: 0 })
      }
    }
  }
}

fn Seeker.try_candidates(edit self, nodes: ProofOnly<List<Node>>, survey: Survey) {
  spec most = old @best.model.leaders.size + 1
  proved require survey.is_valid(), are_nodes_of(nodes, survey), most <= model.max_leaders
  proved require @fits(nodes, survey, most), @can_follow(@candidates, nodes, survey)
  claim @fits(nodes, survey, most), @gauge == old @gauge

  shortlist = screening.shortlist(@gauge, @best, @candidates, survey)
  start = Model { ..@best.model, led: @best.filter() }
  (@candidates, @has_gained) = (shortlist.waiting, false)
  for candidate in shortlist.trials {
    @try_model(Model { ..start, leaders: copy start.leaders + [candidate] }, nodes, survey)
  }

  if @has_gained { @best = pruning.without_idle_leaders(@gauge, @best, survey) }
}

// A model is only adopted if it really takes fewer bytes.
fn Seeker.try_model(edit self, start: Model, nodes: ProofOnly<List<Node>>, survey: Survey) {
  proved require survey.is_valid(),
    are_nodes_of(nodes, survey),
    @fits(nodes, survey, model.max_leaders)
  proved require @can_follow(start.leaders, nodes, survey)
  claim @fits(nodes, survey, model.max_leaders), @gauge == old @gauge
  claim @best.model.leaders.size == old @best.model.leaders.size
    or @best.model.leaders.size == start.leaders.size

  trial = fit.with_leaders(@gauge, start, survey.tracks, survey.samples)
  if trial.size < @best.size { (@best, @has_gained) = (trial, true) }
}
