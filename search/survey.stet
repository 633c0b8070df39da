// Holds what the search knows of a month before it has chosen any leader.

must only panic explicitly

import ../format/model { Leader }
import ../format/track { Track }
import ./fit { Fit }
import ./samples { Samples, have_slots }

pub data Survey {
  // These are indexed by gauge. `alone` has the fits with no leaders.
  tracks: [Track],
  samples: [Samples],
  alone: [Fit],

  // These are in slots. The day is 0 if it isn't a whole number of them.
  slot_count: Size,
  max_delay: Size,
  day: Size,

  // The highest level that a gauge may be on.
  top: Size,
}

pub spec fn Survey.is_valid(self) -> Bool {
  @top <= @tracks.size
    and @max_delay < @slot_count
    and @alone.size == @tracks.size
    and have_slots(@tracks, @samples, @slot_count)
    and every gauge, each_fit in @alone {
      each_fit.model.leaders.size == 0 and each_fit.errors.bases.size == @tracks[gauge].slots.size
    }
}

// Whether each of these is one of the month's gauges, at a delay that's allowed.
pub spec fn Survey.can_link(self, leaders: [Leader]) -> Bool {
  every leader in leaders { leader.gauge < @tracks.size and leader.delay <= @max_delay }
}

// Whether this could be a fit of that gauge.
pub spec fn Survey.has_fit(self, gauge: Size, current: Fit) -> Bool {
  gauge < @tracks.size
    and current.errors.bases.size == @tracks[gauge].slots.size
    and @can_link(current.model.leaders)
}
