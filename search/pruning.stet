// Takes away the leaders that a gauge doesn't need. That's done in two ways, and neither can stand
// in for the other.
//
// During the search, `without_idle_leaders` fits the other weights again without each older leader.
// So it finds one whose work the others could take over, which makes room for a better one.
//
// But a fit can save bytes though one of its leaders doesn't, so that promises nothing about those
// that are left. At the end, `finished` strikes leaders out and changes nothing else, which is how
// the rule that every leader saves bytes is stated.

must only panic explicitly

import ../format/block
import ../format/model { Model }
import ../format/section
import ../format/track { Track }
import ./aligned { can_align }
import ./fit { Fit }
import ./samples { Samples }
import ./survey { Survey }

// Whether the model has some of the other's leaders, at any weights.
pub spec fn has_links_of(fewer: Model, whole: Model) -> Bool {
  fewer.leaders.size <= whole.leaders.size and every leader in fewer.leaders {
    any other in whole.leaders { other.gauge == leader.gauge and other.delay == leader.delay }
  }
}

// The last leader is new, and may have left an earlier one with nothing to add.
pub fn without_idle_leaders(gauge: Size, take start: Fit, survey: Survey) -> Fit {
  proved require survey.is_valid(), survey.has_fit(gauge, start)
  claim survey.has_fit(gauge, result),
    result.size <= start.size,
    has_links_of(result.model, start.model)

  var best = start
  for i in reverse 0..best.model.leaders.size - 1 {
    var fewer = copy best.model
    _ = fewer.leaders.remove(i)
    trial = fit.with_leaders(gauge, fewer, survey.tracks, survey.samples)
    if trial.size < best.size { best = trial }
  }

  best
}

// Returns the model to store. It fits the drafted leaders once more first, since a leader's first
// fit starts from a weight of 0.
pub fn finished(
  gauge: Size,
  drafted: Model,
  alone: Fit,
  tracks: [Track],
  samples: [Samples],
) -> Model {
  proved require can_align(gauge, drafted.leaders, tracks, samples), alone.model.leaders.size == 0
  claim block.are_worth_storing(result, tracks[gauge], tracks)
  claim has_links_of(result, drafted)

  if drafted.leaders.is_empty() { return drafted }
  first = fit.measure(drafted, tracks[gauge], tracks)
  again = fit.with_leaders(gauge, drafted, tracks, samples)
  kept = pruned(if again.size < first.size { again } else { first }, tracks[gauge], tracks)
  if kept.size < alone.size { kept.model } else { alone.model }
}

// Strikes out leaders, and changes nothing else, until each that's left has a weight and saves
// bytes.
fn pruned(start: Fit, track: Track, tracks: [Track]) -> Fit {
  proved require section.has_leaders(start.model, track.slot_count, tracks)
  proved require start.size == section.cost(start.model, track, tracks)
  claim block.are_worth_storing(result.model, track, tracks)
  claim result.model.leaders.size <= start.model.leaders.size,
    every leader in result.model.leaders { start.model.leaders.has(leader) }

  var kept = start
  for done in 0..start.model.leaders.size {
    invariant kept.model.leaders.size <= start.model.leaders.size - done

    kept = without_a_needless_leader(kept, track, tracks) else return kept
  }

  kept
}

// Returns none if every leader is worth storing. The newest is the first to go.
fn without_a_needless_leader(current: Fit, track: Track, tracks: [Track]) -> Fit? {
  proved require section.has_leaders(current.model, track.slot_count, tracks)
  proved require current.size == section.cost(current.model, track, tracks)
  claim if result is some(struck) {
    struck.size == section.cost(struck.model, track, tracks)
      and struck.model.leaders.size < current.model.leaders.size
      and every leader in struck.model.leaders { current.model.leaders.has(leader) }
  } else {
    block.are_worth_storing(current.model, track, tracks)
  }

  for i, leader in reverse current.model.leaders {
    var fewer = copy current.model
    _ = fewer.leaders.remove(i)
    struck = fit.measure(fewer, track, tracks)
    if leader.weight == 0 or struck.size - current.size < block.min_saving { return struck }
  }

  none
}
