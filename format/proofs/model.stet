// Says how many bytes a model loses when a leader is struck out.

part of model

// A leader is three numbers, and the last one takes the shift and the led filter with it.
pub proof fn striking_shortens(whole: Model, at: Int) {
  require 0 <= at < whole.leaders.size
  claim 0 < whole.encoding().size - whole.struck(at).encoding().size <= 128

  leader = whole.leaders[at]
  number_is_short(leader.gauge)
  number_is_short(leader.delay)
  number_is_short(leb128.zigzag(leader.weight))
  one_leader_is_missing(whole, at, 0)
  weights_are_short(whole.led, whole.led.stored_count())
}

proof fn one_leader_is_missing(whole: Model, at: Int, done: Int) {
  require 0 <= at < whole.leaders.size, 0 <= done < whole.leaders.size
  decreases whole.leaders.size - done
  claim whole.struck(at).bytes_from(done).size
    == if done <= at {
      whole.bytes_from(done).size - whole.leaders[at].encoding().size
    } else {
      whole.bytes_from(done + 1).size
    }

  if done + 1 < whole.leaders.size { one_leader_is_missing(whole, at, done + 1) }
}

proof fn number_is_short(number: Int) {
  require 0 <= number <= u64.max_value()
  claim leb128.encoding(number).size <= leb128.max_size by { unfold leb128.encoding(number) 10 }
}

proof fn weights_are_short(filter: Filter, count: Int) {
  require 0 <= count <= order
  decreases count
  claim filter.weight_bytes(count).size <= count * leb128.max_size

  if count > 0 { weights_are_short(filter, count - 1) }
}
