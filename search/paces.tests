import random

const slot_count = 2976

fn pace_of(is_read: fn(Int) -> Bool, max_stride: Size = 96) -> Pace {
  readings = List<i32?>.filled_by(slot_count, at => if is_read(at) { 7 } else { none })
  find(readings, max_stride)
}

test "a pace is found despite a few extra and missed readings" (seed: u32) {
  var rng = random.new(seed)
  stride = 2 + rng.below(95)
  first = rng.below(stride)
  extra = List.filled_by(5, _ => rng.below(slot_count))
  missed = List.filled_by(4, _ => first + stride * rng.below(31))
  expect pace_of(at => at % stride == first and not missed.has(at) or extra.has(at))
    == Pace { stride, first }
}

test "the first due slot needn't have the first reading" {
  expect pace_of(at => at == 0 or at > 2000 and at % 4 == 3) == Pace { stride: 4, first: 3 }
}

test "a daily gauge keeps its pace when it's checked by hand on weekdays" {
  expect pace_of(at => at % 96 == 0 or at % 96 == 36 and at / 96 % 7 < 5) == Pace { stride: 96 }
}

test "dropouts don't make a slower pace, however many there are" {
  var rng = random.new(each(0..5))
  share = each(0.0, 0.01, 0.1, 0.3, 0.6, 0.98, 1.0)
  expect pace_of(_ => rng.chance(share)) == Pace {}
}

test "a pace that's over the limit isn't found, and nor is a part of it" {
  expect pace_of(at => at % 4 == 0, 4) == Pace { stride: 4 }
  expect pace_of(at => at % 4 == 0, each(0..4)) == Pace {}
}

test "a logger that's reprogrammed in the month gets the pace with more steps" {
  expect pace_of(at => at % 4 == if at < 1400 { 0 } else { 1 }) == Pace { stride: 4, first: 1 }
  expect pace_of(at => at % 4 == 0 or at < 100) == Pace { stride: 4 }
  expect pace_of(at => at % 4 == 0 or at < 1000) == Pace {}
}
