// Gives small numbers of either sign short codes. These are Rice codes, with a new parameter for
// each group of 64 numbers, so that a stormy day doesn't cost the calm ones anything.

must not panic

part proofs/rice

import cursor/low_bits
import ./proofs/bits { Bits, field, holds }

const group_size = 64
const position_bits = 6
const mode_bits = 5

// A group's mode is its Rice parameter, or else this, for a group that lists only what isn't zero.
const sparse_mode = 31

// A Rice code never takes less than a bit, so a list is shorter when it has at most this many.
const max_sparse_count = 8

// A code with this many leading zeros is an escape, which spells its number out. That keeps the
// cost of a spike to 49 bits.
const escape_zeros = 12
const width_bits = 5
const max_code_bits = escape_zeros + width_bits + 32
const max_entry_bits = 1 + position_bits + max_code_bits

// A group may start with 7 bits left over, and the last store needs 8 bytes of room.
const max_group_bits = 7 + mode_bits + group_size * max_entry_bits + 1
const max_group_bytes = max_group_bits / 8 + 8

type Parameter = Int where 0 <= it < sparse_mode
type Count = Int where 0 <= it < 64

// Holds the bits that don't yet fill a byte, and the bytes of the current group.
type Writer { bytes: [u8; max_group_bytes], size: Int = 0, word: u64 = 0, count: Int = 0 }

type Reader { bytes: [u8], next: Int = 0, word: u64 = 0, count: Int = 0 }

// The bytes of a list, as FORMAT.md describes them.
pub spec fn encoding(numbers: [i32]) -> List<u8> {
  opaque
  bits.packed(list_bits(codes_of(numbers), 0))
}

// Appends the codes of the numbers, padded to a whole byte. It doesn't write how many there are.
pub simd fn put(edit out: List<u8>, numbers: [i32]) {
  claim out == old out + encoding(numbers)

  spec all = codes_of(numbers)
  spec var added = List<u8>()
  var writer = Writer { bytes: [0; max_group_bytes] }, buffer = [u32(0); group_size], start = 0
  while start < numbers.size {
    invariant out == old out + added
    invariant bits.unpacked(added) + writer.pending() + list_bits(all, start) == list_bits(all, 0)

    end = min(start + group_size, numbers.size)
    group = numbers[start..end]
    for i in 0..group.size { buffer[i] = zigzag(group[i]) }

    writer.put_group(buffer[..group.size])
    proof bits.written_splits(writer.bytes, writer.size, writer.word, writer.count)
    proof bits.unpacked_joins(added, writer.bytes[..writer.size])
    spec added = added + writer.bytes[..writer.size]
    out.extend(writer.bytes[..writer.size])
    writer.size = 0
    proof bits.written_splits(writer.bytes, 0, writer.word, writer.count)
    start = end
  }

  proof ends_packed(added, writer, list_bits(all, 0))
  if writer.count > 0 { out.push(u8(writer.word)) }
}

// Reads `count` numbers from the byte `at`, and moves `at` past them. Returns none if the bytes run
// out or aren't codes.
pub simd fn read_numbers(bytes: [u8], edit at: Int, count: Size) -> List<i32>? {
  require 0 <= at <= bytes.size
  claim old at <= at <= bytes.size
  claim if result is some(numbers) { numbers.size == count }
  claim every written: List<i32> {
    if written.size == count and appears_at(bytes, encoding(written), old at) {
      result == some(written) and at == old at + encoding(written).size
    }
  }

  spec first = 8 * at
  prove every written: List<i32> {
    if appears_at(bytes, encoding(written), at) {
      is_left(bytes, first, written, 0, first)
        and encoding(written).size == (list_bits(codes_of(written), 0).size + 7) / 8
        and (written.size + 63) / 64 * mode_bits <= 8 * encoding(written).size
    }
  } by {
    list_is_next(bytes, at, written)
  }

  // This comes first so that a false count can't fill the memory.
  if count.ceil_div(group_size) * mode_bits > 8 * (bytes.size - at) { return none }

  var numbers = List.filled(count, i32(0)), reader = Reader { bytes, next: at }, start = 0
  while start < count {
    invariant every k in start..count { numbers[k] == 0 }
    invariant every written: List<i32> {
      if written.size == count and appears_at(bytes, encoding(written), at) {
        numbers[..start] == written[..start]
          and is_left(bytes, first, written, start, reader.position())
      }
    }

    end = min(start + group_size, count)
    spec position = reader.position()
    is_read = reader.read_group(edit numbers[start..end])
    prove every written: List<i32> {
      if written.size == count and appears_at(bytes, encoding(written), at) {
        is_read
          and numbers[..end] == written[..end]
          and is_left(bytes, first, written, end, reader.position())
          and reader.position() <= 8 * bytes.size
      }
    } by {
      group_is_next(bytes, first, written, start, position)
      prove is_read and are_numbers_of(numbers[start..end], codes_of(written)[start..end])
    }

    if not is_read or reader.end() > bytes.size { return none }
    start = end
  }

  at = reader.end()
  numbers
}

// Numbers 0, -1, 1, -2, 2… as 0, 1, 2, 3, 4…
inline fn zigzag(number: i32) -> u32 {
  claim from_zigzag(result) == number by bits

  (u32.wrap(number) <<% 1) ^ u32.wrap(number >> 31)
}

inline fn from_zigzag(code: u32) -> i32 { i32.wrap((code >> 1) ^ (u32(0) -% (code & 1))) }

inline fn choose_mode(codes: [u32]) -> Int {
  require 0 < codes.size <= group_size
  claim 0 <= result <= sparse_mode
  claim never panics
  claim terminates

  var nonzero: u32 = 0
  for code in codes { nonzero += u32(Int(code != 0)) }
  is_sparse = Int(nonzero) * group_size <= max_sparse_count * codes.size
  if is_sparse { sparse_mode } else { best_parameter(codes) }
}

// Starts just above the codes' mean width, and goes down while that helps. A spike raises the mean,
// so the best parameter may be several below it.
inline fn best_parameter(codes: [u32]) -> Parameter {
  require 0 < codes.size <= group_size

  var widths = 0
  for code in codes { widths += u64(code).bit_width() }

  var best: Parameter = min(widths / codes.size + 1, sparse_mode - 1)
  var fewest_bits = estimated_bits(codes, best)
  while best > 0 {
    bits = estimated_bits(codes, best - 1)
    if bits > fewest_bits { break }
    (best, fewest_bits) = (best - 1, bits)
  }

  best
}

// This leaves out the bit that every code has. An escape counts as twice its zeros.
inline fn estimated_bits(codes: [u32], parameter: Parameter) -> Int {
  var zeros: u32 = 0
  for code in codes {
    quotient = code >> parameter
    zeros +%= if quotient < escape_zeros { quotient } else { 2 * escape_zeros }
  }

  Int(zeros) + parameter * codes.size
}

inline fn Writer.put_group(edit self, codes: [u32]) {
  require 0 < codes.size <= group_size
  proved require @has_room(max_group_bits - 7)
  claim @has_room(0), @pending() == (old self).pending() + group_bits(codes)

  mode = choose_mode(codes)
  @put_bits(u64(mode), mode_bits)
  if mode == sparse_mode { @put_sparse(codes) } else { @put_dense(codes, mode) }
}

inline fn Writer.put_dense(edit self, codes: [u32], parameter: Parameter) {
  proved require @has_room(codes.size * max_code_bits)
  claim @has_room(0), @pending() == (old self).pending() + dense_bits(codes, parameter, 0)

  for i, code in codes {
    invariant @has_room((codes.size - i) * max_code_bits)
    invariant @pending() + dense_bits(codes, parameter, i)
      == (old self).pending() + dense_bits(codes, parameter, 0)

    @put_code(code, parameter)
  }
}

inline fn Writer.put_sparse(edit self, codes: [u32]) {
  require codes.size <= group_size
  proved require @has_room(codes.size * max_entry_bits + 1)
  claim @has_room(0), @pending() == (old self).pending() + sparse_bits(codes, 0)

  for position, code in codes {
    invariant @has_room((codes.size - position) * max_entry_bits + 1)
    invariant @pending() + sparse_bits(codes, position)
      == (old self).pending() + sparse_bits(codes, 0)

    if code == 0 { continue }
    proof bits.fields_join(1, 1, u64(position), position_bits)
    @put_bits(u64(position) << 1 | 1, 1 + position_bits)
    @put_code(code - 1, 0)
  }

  @put_bits(0, 1)
}

inline fn Writer.put_code(edit self, code: u32, parameter: Parameter) {
  proved require @has_room(max_code_bits)
  claim @has_room(0), @pending() == (old self).pending() + code_bits(code, parameter)

  quotient = Int(code >> parameter)
  if quotient < escape_zeros {
    remainder = u64(code) & ((u64(1) << parameter) - 1)
    proof short_code_joins(remainder, quotient, parameter)
    @put_bits((remainder << 1 | 1) << quotient, quotient + 1 + parameter)
  } else {
    width = u64(code).bit_width()
    spelled = u64(code) << width_bits | u64(width - 1)
    proof bits.fields_join(u64(width - 1), width_bits, u64(code), width)
    @put_bits(spelled << escape_zeros, escape_zeros + width_bits + width)
  }
}

inline fn Writer.put_bits(edit self, value: u64, size: Count) {
  proved require size <= max_code_bits, @has_room(size)
  claim @has_room(0), @pending() == (old self).pending() + field(value, size)

  proof bits.field_is_added(@word, @count, value, size)
  low_bits.add_bits(edit @word, edit @count, value, size)
  spec added = @pending()
  low_bits.flush_bytes(edit @bytes, edit @size, edit @word, edit @count)
  prove every i in 0..added.size { @pending()[i] == added[i] }
}

// Returns the position of the first byte that hasn't been read from.
inline fn Reader.end(self) -> Int { @next - @count / 8 }

// The group has to start as zeros. Returns false if the bits aren't a group of that size.
inline fn Reader.read_group(edit self, edit group: [i32]) -> Bool {
  proved require 0 < group.size <= group_size, @is_valid(), @position() <= 1 << 60
  proved require every number in group { number == 0 }
  claim @follows(old self)
  claim every codes: List<u32> {
    if codes.size == group.size and (old self).is_before(group_bits(codes)) {
      result and are_numbers_of(group, codes) and @is_past(old self, group_bits(codes))
    }
  }

  mode = Int(@bits(mode_bits))
  prove every codes: List<u32> {
    if codes.size == group.size and (old self).is_before(group_bits(codes)) {
      mode == choose_mode(codes) and @is_before(body_bits(codes, mode))
    }
  } by {
    field_is_next(
      @bytes,
      (old self).position(),
      u64(choose_mode(codes)),
      mode_bits,
      body_bits(codes, choose_mode(codes)),
    )
  }

  if mode == sparse_mode { @read_sparse(edit group) } else { @read_dense(edit group, mode) }
}

inline fn Reader.read_dense(edit self, edit group: [i32], parameter: Parameter) -> Bool {
  proved require group.size <= group_size, @is_valid(), @position() <= 1 << 61
  claim @follows(old self)
  claim every codes: List<u32> {
    if codes.size == group.size and (old self).is_before(dense_bits(codes, parameter, 0)) {
      result
        and are_numbers_of(group, codes)
        and @is_past(old self, dense_bits(codes, parameter, 0))
    }
  }

  var seen: u64 = 0
  for i in 0..group.size {
    invariant @follows(old self), @position() <= (old self).position() + i * max_code_bits
    invariant every codes: List<u32> {
      if codes.size == group.size and (old self).is_before(dense_bits(codes, parameter, 0)) {
        seen >> 32 == 0
          and (every k in 0..i { group[k] == from_zigzag(codes[k]) })
          and @is_within(old self, dense_bits(codes, parameter, 0), dense_bits(codes, parameter, i))
      }
    }

    spec before = self
    code = @code(parameter)
    prove every codes: List<u32> {
      if codes.size == group.size and (old self).is_before(dense_bits(codes, parameter, 0)) {
        code == codes[i]
          and @is_within(
            old self,
            dense_bits(codes, parameter, 0),
            dense_bits(codes, parameter, i + 1),
          )
      }
    } by {
      code_is_next(
        @bytes,
        before.position(),
        codes[i],
        parameter,
        dense_bits(codes, parameter, i + 1),
      )
    }

    seen |= code
    group[i] = from_zigzag(u32.wrap(code))
  }

  seen >> 32 == 0
}

inline fn Reader.read_sparse(edit self, edit group: [i32]) -> Bool {
  proved require group.size <= group_size, @is_valid(), @position() <= 1 << 61
  proved require every number in group { number == 0 }
  claim @follows(old self)
  claim every codes: List<u32> {
    if codes.size == group.size and (old self).is_before(sparse_bits(codes, 0)) {
      result and are_numbers_of(group, codes) and @is_past(old self, sparse_bits(codes, 0))
    }
  }

  var first_free = 0
  loop {
    invariant 0 <= first_free <= group.size
    invariant @follows(old self), @position() <= (old self).position() + first_free * max_entry_bits
    invariant every k in first_free..group.size { group[k] == 0 }
    invariant every codes: List<u32> {
      if codes.size == group.size and (old self).is_before(sparse_bits(codes, 0)) {
        (every k in 0..first_free { group[k] == from_zigzag(codes[k]) })
          and @is_within(old self, sparse_bits(codes, 0), sparse_bits(codes, first_free))
      }
    }

    decreases group.size - first_free

    spec entry = @position()
    prove every codes: List<u32> {
      if codes.size == group.size and (old self).is_before(sparse_bits(codes, 0)) {
        is_entry_at(@bytes, entry, codes, first_free)
      }
    } by {
      entry_is_next(@bytes, entry, codes, first_free)
    }

    if @bits(1) == 0 { return true }
    position = Int(@bits(position_bits))
    if not first_free <= position < group.size { return false }
    code = u32.of(@code(0) + 1) else return false
    group[position] = from_zigzag(code)
    first_free = position + 1
  }
}

// A damaged code may have more than 32 bits.
inline fn Reader.code(edit self, parameter: Parameter) -> u64 {
  proved require @is_valid(), @position() <= 1 << 62
  claim @follows(old self), @position() <= (old self).position() + max_code_bits, result < 1 << 34
  claim result == code_at(@bytes, (old self).position(), parameter)
  claim @position() == code_end(@bytes, (old self).position(), parameter)

  if @count < escape_zeros + parameter { @refill() }
  quotient = @word.trailing_zeros()
  proof zeros_are_counted(@word, @bytes, @position(), @count)
  if quotient < escape_zeros {
    _ = @pop(quotient + 1)
    u64(quotient) << parameter | @pop(parameter)
  } else {
    _ = @bits(escape_zeros)
    width = Int(@pop(width_bits)) + 1
    @pop(width)
  }
}

inline fn Reader.bits(edit self, size: Count) -> u64 {
  proved require size <= 56, @is_valid(), @position() <= 1 << 62
  claim @follows(old self), @position() == (old self).position() + size, @count >= 56 - size
  claim result == low_bits.number_at(@bytes, (old self).position(), size)

  @refill()
  @pop(size)
}

// Takes bits that have already been loaded.
inline fn Reader.pop(edit self, size: Count) -> u64 {
  proved require size <= @count, @is_valid()
  claim @follows(old self), @next == old @next, @count == old @count - size
  claim result == low_bits.number_at(@bytes, (old self).position(), size), result >> size == 0

  proof low_bits.buffer_has_number(@word, @bytes, @position(), @count, size)
  proof low_bits.shift_keeps_buffer(@word, @bytes, @position(), @count, size)
  value = @word & ((u64(1) << size) - 1)
  @word >>= size
  @count -= size
  value
}

inline fn Reader.refill(edit self) {
  proved require @is_valid(), @position() <= 1 << 62
  claim @follows(old self), @position() == (old self).position(), @count >= 56

  low_bits.refill_padded(@bytes, edit @next, edit @word, edit @count)
}
