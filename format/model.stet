// Describes how one gauge's changes are predicted. All of it is small integers, so a prediction is
// the same on every machine.

must not panic

part proofs/model

import cursor { Cursor }
import leb128

// How many past due slots a filter looks at.
pub const order = 8

// A filter's weights, and the amounts that it's applied to, are in 64ths.
pub const fraction_bits = 6
pub const scale = 1 << fraction_bits

// These ranges keep every sum in a prediction from wrapping, as format/section.stet claims.
pub const max_leaders = 8
pub const max_leader_weight = 8191
pub const max_filter_weight = 511
pub const max_shift = 24
pub const max_limit_bits = 30

pub type LeaderCount = Int where 0 <= it <= max_leaders
pub type LeaderWeight = Int where -max_leader_weight <= it <= max_leader_weight
pub type FilterWeight = i32 where -max_filter_weight <= it <= max_filter_weight
pub type Shift = Int where 0 <= it <= max_shift
pub type LimitBits = Int where 0 <= it <= max_limit_bits

// Predicts a leftover, which is the part of a change that leaders don't explain, from past ones.
pub data Filter {
  // The first weight is for the due slot just before.
  weights: [FilterWeight; order] = [0; order],

  // Past leftovers are held to plus or minus 2 to this power, so that a spike is soon forgotten.
  limit_bits: LimitBits = 0,
}

// The follower is expected to repeat a share of this gauge's change, `delay` slots later.
pub data Leader { gauge: Size, delay: Size, weight: LeaderWeight }

pub data Model {
  // This is used where there are no leaders, or where a leader's reading is missing.
  own: Filter = Filter {},

  // One gauge may be listed at several delays. The weights are divided by 2 to the power `shift`.
  leaders: List<Leader> = [],
  shift: Shift = 0,

  // This is used where every leader has its readings.
  led: Filter = Filter {},
} where leaders.size <= max_leaders

pub fn Model.real_weight(self, leader: Leader) -> F64 { F64(leader.weight).ldexp(-@shift) }

// Without leaders, the shift and the led filter are never used, and aren't stored.
pub spec fn Model.stored(self) -> Model {
  if @leaders.size == 0 { Model { own: @own } } else { self }
}

// The model without the leader at this position, and with all else as it is.
pub spec fn Model.struck(self, at: Int) -> Model {
  if not 0 <= at < @leaders.size { return self }
  Model { ..self, leaders: @leaders[..at] + @leaders[at + 1..] }
}

// The bytes of a model, as FORMAT.md describes them.
pub spec fn Model.encoding(self) -> List<u8> {
  opaque
  @own.encoding() + ([u8(@leaders.size)] + if @leaders.size == 0 { [] } else { @bytes_from(0) })
}

// The bytes that are left once this many leaders are done.
spec fn Model.bytes_from(self, done: Int) -> List<u8> {
  require 0 <= done <= @leaders.size
  decreases @leaders.size - done

  if done == @leaders.size { return [u8(@shift)] + @led.encoding() }
  @leaders[done].encoding() + @bytes_from(done + 1)
}

pub fn Model.put(self, edit out: List<u8>) {
  claim out == old out + @encoding()

  @own.put(edit out)
  out.push(u8(@leaders.size))
  if @leaders.is_empty() { return }

  spec start = out
  for i, leader in @leaders {
    invariant out + @bytes_from(i) == start + @bytes_from(0)

    leader.put(edit out)
  }

  out.push(u8(@shift))
  @led.put(edit out)
}

// Returns none if a number is out of its range.
pub fn Model.parse(edit input: Cursor) -> Model? fails cursor.Error {
  claim never panics
  claim every model: Model {
    if (old input.rest).starts_with(model.encoding()) {
      succeeds
        and result == some(model.stored())
        and old input.rest == model.encoding() + input.rest
    }
  }

  own = try Filter.parse(edit input)
  count = input.u8()
  if count == 0 { return Model { own } }
  if count > max_leaders { return none }

  var leaders = List<Leader>()
  for i in 0..count {
    invariant every model: Model {
      if (old input.rest).starts_with(model.encoding()) {
        own == model.own
          and count == model.leaders.size
          and leaders == model.leaders[..i]
          and input.rest == model.bytes_from(i) + (old input.rest)[model.encoding().size..]
      }
    }

    leaders.push(try Leader.parse(edit input))
  }

  shift = try Shift.of(input.u8())
  Model { own, leaders, shift, led: try Filter.parse(edit input) }
}

pub spec fn signed_encoding(number: Int) -> List<u8> {
  require Int.min_value() <= number <= Int.max_value()

  leb128.encoding(leb128.zigzag(number))
}

spec fn Leader.encoding(self) -> List<u8> {
  leb128.encoding(@gauge) + leb128.encoding(@delay) + signed_encoding(@weight)
}

fn Leader.put(self, edit out: List<u8>) {
  claim out == old out + @encoding()

  leb128.put(edit out, u64(@gauge))
  leb128.put(edit out, u64(@delay))
  leb128.put_zigzag(edit out, @weight)
}

fn Leader.parse(edit input: Cursor) -> Leader? fails cursor.Error {
  claim every leader: Leader {
    if (old input.rest).starts_with(leader.encoding()) {
      succeeds and result == some(leader) and old input.rest == leader.encoding() + input.rest
    }
  }

  gauge = input.varint_size()
  delay = input.varint_size()
  Leader { gauge, delay, weight: try LeaderWeight.of(input.zigzag_varint()) }
}

// Zeros at the end of the weights aren't stored.
pub fn Filter.stored_count(self) -> Int {
  claim 0 <= result <= order, every i in result..order { @weights[i] == 0 }

  @weights.find_last_where(weight => weight != 0).map(last => last + 1) else 0
}

spec fn Filter.encoding(self) -> List<u8> {
  [u8(@limit_bits), u8(@stored_count())] + @weight_bytes(@stored_count())
}

spec fn Filter.weight_bytes(self, count: Int) -> List<u8> {
  require 0 <= count <= order

  @weights[..count].flat_map(weight => signed_encoding(weight))
}

fn Filter.put(self, edit out: List<u8>) {
  claim out == old out + @encoding()

  count = @stored_count()
  out.extend([u8(@limit_bits), u8(count)])
  for i in 0..count {
    invariant out == old out + [u8(@limit_bits), u8(count)] + @weight_bytes(i)

    leb128.put_zigzag(edit out, @weights[i])
  }
}

fn Filter.parse(edit input: Cursor) -> Filter? fails cursor.Error {
  claim every written: Filter {
    if (old input.rest).starts_with(written.encoding()) {
      succeeds and result == some(written) and old input.rest == written.encoding() + input.rest
    }
  }

  var filter = Filter { limit_bits: try LimitBits.of(input.u8()) }
  count = input.u8()
  if count > order { return none }
  for i in 0..count {
    invariant every written: Filter {
      if (old input.rest).starts_with(written.encoding()) {
        filter.limit_bits == written.limit_bits
          and count == written.stored_count()
          and (every k in 0..order {
            filter.weights[k] == if k < i { written.weights[k] } else { 0 }
          })
          and old input.rest
            == [u8(written.limit_bits), count] + written.weight_bytes(i) + input.rest
      }
    }

    filter.weights[i] = try FilterWeight.of(try i32.of(input.zigzag_varint()))
  }

  filter
}
