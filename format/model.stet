// Describes how one gauge's changes are predicted. All of it is small integers, so a prediction is
// the same on every machine.

import cursor { Cursor }
import leb128

// How many past slots a filter looks at.
pub const order = 8

// A filter's weights, and the amounts that it's applied to, are in 64ths.
pub const fraction_bits = 6

// These ranges keep every sum in a prediction within 61 bits.
pub const max_leaders = 8
pub const max_leader_weight = 8191
pub const max_filter_weight = 511
pub const max_shift = 24
pub const max_limit_bits = 30

pub type LeaderCount = Int where 0 <= it <= max_leaders
pub type LeaderWeight = Int where -max_leader_weight <= it <= max_leader_weight
pub type FilterWeight = i32 where -max_filter_weight <= it <= max_filter_weight
pub type Shift = Int where 0 <= it <= max_shift
pub type LimitBits = Int where 0 <= it <= max_limit_bits

// Predicts a leftover, which is the part of a change that leaders don't explain, from past ones.
pub data Filter {
  // The first weight is for the slot just before.
  weights: [FilterWeight; order] = [0; order],

  // Past leftovers are held to plus or minus 2 to this power, so that a spike is soon forgotten.
  limit_bits: LimitBits = 0,
}

// The follower is expected to repeat a share of this gauge's change, `delay` slots later.
pub data Leader { gauge: Size, delay: Size, weight: LeaderWeight }

pub data Model {
  // This is used where there are no leaders, or where a leader's reading is missing.
  own: Filter = Filter {},

  // One gauge may be listed at several delays. The weights are divided by 2 to the power `shift`.
  leaders: List<Leader> = [],
  shift: Shift = 0,

  // This is used where every leader has its readings.
  led: Filter = Filter {},
} where leaders.size <= max_leaders

pub fn Model.real_weight(self, leader: Leader) -> F64 { F64(leader.weight).ldexp(-@shift) }

pub fn Model.put(self, edit out: List<u8>) {
  @own.put(edit out)
  out.push(u8(@leaders.size))
  if @leaders.is_empty() { return }

  for leader in @leaders {
    leb128.put(edit out, u64(leader.gauge))
    leb128.put(edit out, u64(leader.delay))
    leb128.put_zigzag(edit out, leader.weight)
  }

  out.push(u8(@shift))
  @led.put(edit out)
}

// Returns none if a number is out of its range.
pub fn Model.parse(edit input: Cursor) -> Model? fails cursor.Error {
  claim never panics

  own = try Filter.parse(edit input)
  count = input.u8()
  if count == 0 { return Model { own } }
  if count > max_leaders { return none }

  var leaders = List<Leader>()
  for _ in 0..count {
    gauge = input.varint_size()
    delay = input.varint_size()
    leaders.push(Leader { gauge, delay, weight: try LeaderWeight.of(input.zigzag_varint()) })
  }

  shift = try Shift.of(input.u8())
  Model { own, leaders, shift, led: try Filter.parse(edit input) }
}

// Zeros at the end of the weights aren't stored.
fn Filter.put(self, edit out: List<u8>) {
  count = @weights.find_last_where(weight => weight != 0).map(last => last + 1) else 0
  out.extend([u8(@limit_bits), u8(count)])
  for weight in @weights[..count] { leb128.put_zigzag(edit out, weight) }
}

fn Filter.parse(edit input: Cursor) -> Filter? fails cursor.Error {
  var filter = Filter { limit_bits: try LimitBits.of(input.u8()) }
  count = input.u8()
  if count > order { return none }
  for i in 0..count {
    filter.weights[i] = try FilterWeight.of(try i32.of(input.zigzag_varint()))
  }

  filter
}
