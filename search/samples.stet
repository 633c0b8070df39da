// Holds a gauge's changes as floats, which is the form that fitting needs.

must only panic explicitly

import ../format/model { order }
import ../format/track { Track }
import ./masks
import ./spikes

// Both lists have an item for each due slot. The mask has each step that isn't a spike or just
// after one, and a spike is a change that's larger than the limit.
pub data Samples { changes: List<F32>, mask: List<F32>, limit: F32 } where mask.size == changes.size

// Whether the tracks are of one month, and the samples have an item for each of their due slots.
pub spec fn have_slots(tracks: [Track], samples: [Samples], slot_count: Int) -> Bool {
  samples.size == tracks.size and every gauge, track in tracks {
    track.slot_count == slot_count and samples[gauge].changes.size == track.slots.size
  }
}

pub fn Samples.of(track: Track) -> Samples {
  claim result.changes.size == track.slots.size

  Samples.new(
    track.changes.map(change => F32(change)),
    masks.of(track.slots, slot => slot is :step),
  )
}

// The changes have to be 0 wherever the mask is. No weights could predict a spike, or the slots
// that look back on one, so those are masked too.
pub fn Samples.new(take changes: List<F32>, take mask: List<F32>) -> Samples {
  require mask.size == changes.size
  claim result.changes.size == changes.size

  limit = spikes.fit_limit(changes)
  for at, change in changes {
    if change.abs() > limit { mask[at..min(at + 1 + order, mask.size)].fill(0.0) }
  }

  Samples { changes, mask, limit }
}
