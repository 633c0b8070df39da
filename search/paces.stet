// Finds the pace at which a gauge was read in one month.
//
// Only a step can be predicted, so the best pace is the one that makes the most readings steps.

must only panic explicitly

import ../format/pace { Pace, Stride }
import ../format/track { max_slots }

// This many of the commonest distances between readings are tried. A daily gauge that's checked by
// hand on most days has two that are commoner than its pace.
const tried_strides = 3

// A few scattered readings fit some pace by chance. So a pace needs this many steps, and one for
// every `readings_for_a_step` readings.
const min_steps = 2
const readings_for_a_step = 4

pub fn find(readings: [i32?], max_stride: Size) -> Pace {
  require readings.size <= max_slots
  claim result.stride == 1 or result.stride <= max_stride
  claim result.fits(readings.size)

  // A slower pace can't have a step in half of the slots, so most gauges need no search.
  var best = Pace {}, most_steps = steps_at_every_slot(readings)
  if max_stride < 2 or most_steps >= readings.size / 2 { return best }

  times = List<Size>.filled_by(readings.size, at => at).filter(at => readings[at] is not none)
  for stride in likely_strides(times, min(max_stride, readings.size - 1)) {
    var steps = List.filled(stride, Size(0))
    for at in times {
      if at >= stride and readings[at - stride] is not none { steps[at % stride] += 1 }
    }

    first = steps.find_max_by(count => count) else never
    is_likely = steps[first] >= max(min_steps, times.size.ceil_div(readings_for_a_step))
    if is_likely and steps[first] > most_steps {
      (best, most_steps) = (Pace { stride, first }, steps[first])
    }
  }

  best
}

fn steps_at_every_slot(readings: [i32?]) -> Size {
  var steps: Size = 0
  for at in 1..readings.size {
    steps += Int(readings[at - 1] is not none and readings[at] is not none)
  }

  steps
}

// Returns the commonest distances from one of these times to the next, shortest first.
fn likely_strides(times: [Size], max_stride: Size) -> List<Stride> {
  require max_stride <= max_slots
  claim every stride in result { stride <= max_stride }

  var counts = List.filled(max_stride + 1, Size(0))
  for i in 1..times.size {
    distance = times[i] - times[i - 1]
    if 2 <= distance <= max_stride { counts[distance] += 1 }
  }

  var seen = List<Stride>()
  for stride in 2..counts.size {
    if counts[stride] > 0 { seen.push(stride) }
  }

  seen.sorted_by(stride => -counts[stride]).first_items(tried_strides).sorted()
}
