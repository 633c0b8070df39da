// A mask says which slots count. It's 1 in those and 0 in the others, so that a vector loop can
// apply it by multiplying.

must not panic

// Returns a mask with a slot for each item.
pub inline fn of<T>(items: [T], counts: fn(T) -> Bool) -> List<F32> {
  claim result.size == items.size

  items.map(item => F32(Int(counts(item))))
}

// Returns the values, with 0 in the slots that don't count. If the values are a mask too, that
// leaves the slots that count in both.
pub simd fn masked(values: [F32], mask: [F32]) -> List<F32> {
  require values.size == mask.size
  claim result.size == mask.size

  List.filled_by(mask.size, at => values[at] * mask[at])
}

// Returns the values, moved later by the delay, and then masked.
pub simd fn delayed(values: [F32], delay: Size, mask: [F32]) -> List<F32> {
  require values.size == mask.size, delay <= mask.size
  claim result.size == mask.size

  var moved = List.filled(mask.size, F32(0))
  edit later = moved[delay..]
  (kept, factors) = (values[..later.size], mask[delay..])
  for at in 0..later.size { later[at] = kept[at] * factors[at] }
  moved
}

// Also masks the slots that look back on a masked one, or past the start, with a filter of this
// length. There it would turn a strong cycle into a spike.
pub simd fn once_settled(mask: [F32], length: Size) -> List<F32> {
  claim result.size == mask.size

  var settled = copy mask
  for age in 1..=min(length, mask.size) {
    settled[age - 1] = 0.0
    edit later = settled[age..]
    earlier = mask[..later.size]
    for at in 0..later.size { later[at] *= earlier[at] }
  }

  settled
}
