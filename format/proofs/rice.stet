// Says which bits a list has, and proves that each part of them is read back.

part of rice

// ## What's written
// A function that takes `from` gives the bits that are left once that many codes are done.

spec fn codes_of(numbers: [i32]) -> List<u32> {
  opaque

  claim result.size == numbers.size
  claim every i in 0..numbers.size { result[i] == zigzag(numbers[i]) }
  claim are_numbers_of(numbers, result)

  numbers.map(number => zigzag(number))
}

spec fn are_numbers_of(numbers: [i32], codes: [u32]) -> Bool {
  numbers.size == codes.size and every i in 0..codes.size { numbers[i] == from_zigzag(codes[i]) }
}

spec fn list_bits(codes: [u32], from: Int) -> Bits {
  decreases codes.size - from
  claim if 0 <= from <= codes.size { result.size >= (codes.size - from + 63) / 64 * mode_bits }

  if not 0 <= from < codes.size { return [] }
  end = min(from + group_size, codes.size)
  group_bits(codes[from..end]) + list_bits(codes, end)
}

spec fn group_bits(codes: [u32]) -> Bits {
  opaque

  require 0 < codes.size <= group_size
  claim result.size >= mode_bits

  field(u64(choose_mode(codes)), mode_bits) + body_bits(codes, choose_mode(codes))
}

spec fn body_bits(codes: [u32], mode: Int) -> Bits {
  require codes.size <= group_size, 0 <= mode <= sparse_mode

  if mode == sparse_mode { sparse_bits(codes, 0) } else { dense_bits(codes, mode, 0) }
}

spec fn dense_bits(codes: [u32], parameter: Parameter, from: Int) -> Bits {
  decreases codes.size - from

  if not 0 <= from < codes.size { return [] }
  code_bits(codes[from], parameter) + dense_bits(codes, parameter, from + 1)
}

spec fn sparse_bits(codes: [u32], from: Int) -> Bits {
  require codes.size <= group_size
  decreases codes.size - from

  if not 0 <= from < codes.size { return field(0, 1) }
  rest = sparse_bits(codes, from + 1)
  if codes[from] == 0 { return rest }
  field(1, 1) + (field(u64(from), position_bits) + (code_bits(u32(codes[from] - 1), 0) + rest))
}

spec fn code_bits(code: u32, parameter: Parameter) -> Bits {
  opaque

  claim result.size <= max_code_bits

  quotient = Int(code >> parameter)
  width = u64(code).bit_width()
  if quotient < escape_zeros {
    remainder = u64(code) & ((u64(1) <<% parameter) -% 1)
    field(u64(1) <<% quotient, quotient + 1) + field(remainder, parameter)
  } else {
    field(0, escape_zeros) + (field(u64(width - 1), width_bits) + field(u64(code), width))
  }
}

// ## The writer

// The bits that haven't yet been moved to the output.
spec fn Writer.pending(self) -> Bits { bits.written(@bytes, @size, @word, 8 * @size + @count) }

spec fn Writer.has_room(self, bit_count: Int) -> Bool {
  @size >= 0
    and 0 <= @count < 8
    and @word >> @count == 0
    and 8 * @size + @count + bit_count <= max_group_bits
}

proof fn short_code_joins(remainder: u64, quotient: Int, parameter: Parameter) {
  require 0 <= quotient < escape_zeros, remainder < 1 << 30
  claim field((remainder <<% 1 | 1) <<% quotient, quotient + 1 + parameter)
    == field(u64(1) <<% quotient, quotient + 1) + field(remainder, parameter)
}

proof fn ends_packed(bytes: [u8], writer: Writer, all: Bits) {
  require writer.size == 0, writer.has_room(0), bits.unpacked(bytes) + writer.pending() == all
  claim writer.word < 256
  claim bits.packed(all) == if writer.count > 0 { bytes + [u8.wrap(writer.word)] } else { bytes }

  if writer.count > 0 {
    bits.is_packed(bytes + [u8.wrap(writer.word)], all, 8 - writer.count)
  } else {
    bits.is_packed(bytes, all, 0)
  }
}

// ## The reader

// How many bits come before the next one to be read.
spec fn Reader.position(self) -> Int { 8 * @next - @count }

spec fn Reader.is_valid(self) -> Bool {
  0 <= @count < 64
    and @position() >= 0
    and low_bits.is_buffer_at(@word, @bytes, @position(), @count)
}

spec fn Reader.follows(self, earlier: Reader) -> Bool {
  @is_valid() and @bytes == earlier.bytes and @position() >= earlier.position()
}

spec fn Reader.is_before(self, next: Bits) -> Bool { holds(@bytes, @position(), next) }

spec fn Reader.is_past(self, earlier: Reader, done: Bits) -> Bool {
  @position() == earlier.position() + done.size
}

// Of all the bits that the earlier reader was before, this one has just the rest to go.
spec fn Reader.is_within(self, earlier: Reader, all: Bits, rest: Bits) -> Bool {
  @is_before(rest) and @position() + rest.size == earlier.position() + all.size
}

// The numbers from `from` on are at `position`, in a list that begins at the bit `first`.
spec fn is_left(bytes: [u8], first: Int, numbers: [i32], from: Int, position: Int) -> Bool {
  rest = list_bits(codes_of(numbers), from)
  holds(bytes, position, rest)
    and position + rest.size == first + list_bits(codes_of(numbers), 0).size
}

// The zeros before the next 1, up to those of an escape.
spec fn zeros_at(bytes: [u8], position: Int) -> Int {
  opaque

  claim 0 <= result <= escape_zeros

  min(u64.wrap(low_bits.number_at(bytes, position, escape_zeros)).trailing_zeros(), escape_zeros)
}

spec fn width_at(bytes: [u8], position: Int) -> Int {
  low_bits.number_at(bytes, position + escape_zeros, width_bits) + 1
}

spec fn code_at(bytes: [u8], position: Int, parameter: Parameter) -> Int {
  opaque
  zeros = zeros_at(bytes, position)
  if zeros < escape_zeros {
    u64(zeros) <<% parameter | u64.wrap(low_bits.number_at(bytes, position + zeros + 1, parameter))
  } else {
    low_bits.number_at(bytes, position + escape_zeros + width_bits, width_at(bytes, position))
  }
}

spec fn code_end(bytes: [u8], position: Int, parameter: Parameter) -> Int {
  opaque
  zeros = zeros_at(bytes, position)
  position
    + zeros
    + if zeros < escape_zeros { 1 + parameter } else { width_bits + width_at(bytes, position) }
}

proof fn zeros_are_counted(word: u64, bytes: [u8], position: Int, count: Int) {
  require count >= escape_zeros, low_bits.is_buffer_at(word, bytes, position, count)
  claim zeros_at(bytes, position) == min(word.trailing_zeros(), escape_zeros)

  low_bits.buffer_has_number(word, bytes, position, count, escape_zeros)
  prove min((word & 4095).trailing_zeros(), 12) == min(word.trailing_zeros(), 12) by bits
}

proof fn zeros_read_back(bytes: [u8], position: Int, zeros: Int) {
  require 0 <= zeros < escape_zeros, low_bits.number_at(bytes, position, zeros + 1) == 1 << zeros
  claim zeros_at(bytes, position) == zeros

  low_bits.number_is_in_word(bytes, position, 0, zeros + 1)
  low_bits.number_is_in_word(bytes, position, 0, escape_zeros)
  lowest_bit_is_counted(low_bits.word_at(bytes, position), zeros)
}

proof fn lowest_bit_is_counted(word: u64, zeros: Int) {
  require 0 <= zeros < escape_zeros, word & low_bits.low_mask(zeros + 1) == u64(1) <<% zeros
  claim (word & 4095).trailing_zeros() == zeros by bits
}

proof fn field_is_next(bytes: [u8], position: Int, value: u64, size: Int, rest: Bits) {
  require 0 <= size < 64, value >> size == 0, holds(bytes, position, field(value, size) + rest)
  claim low_bits.number_at(bytes, position, size) == value and holds(bytes, position + size, rest)

  bits.field_reads_back(bytes, position, value, size)
}

proof fn code_is_next(bytes: [u8], position: Int, code: u32, parameter: Parameter, rest: Bits) {
  require holds(bytes, position, code_bits(code, parameter) + rest)
  claim code_at(bytes, position, parameter) == code
  claim code_end(bytes, position, parameter) == position + code_bits(code, parameter).size
  claim holds(bytes, code_end(bytes, position, parameter), rest)

  quotient = Int(code >> parameter)
  if quotient < escape_zeros {
    remainder = u64(code) & ((u64(1) <<% parameter) -% 1)
    field_is_next(bytes, position, u64(1) <<% quotient, quotient + 1, field(remainder, parameter))
    zeros_read_back(bytes, position, quotient)
    field_is_next(bytes, position + quotient + 1, remainder, parameter, [])
    prove u64(code >> parameter) <<% parameter | remainder == u64(code) by bits
  } else {
    width = u64(code).bit_width()
    spelled = field(u64(code), width)
    field_is_next(bytes, position, 0, escape_zeros, field(u64(width - 1), width_bits) + spelled)
    prove zeros_at(bytes, position) == escape_zeros
    field_is_next(bytes, position + escape_zeros + width_bits, u64(code), width, [])
  }
}

// The position of the first code from `from` on that isn't 0, or else the group's size.
spec fn next_entry(codes: [u32], from: Int) -> Int {
  require 0 <= from <= codes.size
  decreases codes.size - from
  claim from <= result <= codes.size, every k in from..result { codes[k] == 0 }
  claim result == codes.size or codes[result] != 0

  if from == codes.size or codes[from] != 0 { from } else { next_entry(codes, from + 1) }
}

// What a reader finds in a sparse group, once it has done the codes before `from`.
spec fn is_entry_at(bytes: [u8], position: Int, codes: [u32], from: Int) -> Bool {
  require 0 <= from <= codes.size <= group_size

  entry = next_entry(codes, from)
  end = position + sparse_bits(codes, from).size
  if entry == codes.size {
    return low_bits.number_at(bytes, position, 1) == 0 and end == position + 1
  }

  code_start = position + 1 + position_bits
  rest = sparse_bits(codes, entry + 1)
  low_bits.number_at(bytes, position, 1) == 1
    and low_bits.number_at(bytes, position + 1, position_bits) == entry
    and code_at(bytes, code_start, 0) == codes[entry] - 1
    and holds(bytes, code_end(bytes, code_start, 0), rest)
    and code_end(bytes, code_start, 0) + rest.size == end
}

proof fn entry_is_next(bytes: [u8], position: Int, codes: [u32], from: Int) {
  require 0 <= from <= codes.size <= group_size, holds(bytes, position, sparse_bits(codes, from))
  decreases codes.size - from
  claim is_entry_at(bytes, position, codes, from)

  if from < codes.size {
    if codes[from] == 0 {
      entry_is_next(bytes, position, codes, from + 1)
    } else {
      code = u32(codes[from] - 1)
      rest = sparse_bits(codes, from + 1)
      field_is_next(
        bytes,
        position,
        1,
        1,
        field(u64(from), position_bits) + (code_bits(code, 0) + rest),
      )
      field_is_next(bytes, position + 1, u64(from), position_bits, code_bits(code, 0) + rest)
      code_is_next(bytes, position + 1 + position_bits, code, 0, rest)
    }
  }
}

proof fn group_is_next(bytes: [u8], first: Int, numbers: [i32], from: Int, position: Int) {
  require 0 <= from < numbers.size, is_left(bytes, first, numbers, from, position)

  spec end = min(from + group_size, numbers.size)
  spec group = group_bits(codes_of(numbers)[from..end])
  claim holds(bytes, position, group) and is_left(bytes, first, numbers, end, position + group.size)
}

proof fn list_is_next(bytes: [u8], at: Int, numbers: [i32]) {
  require appears_at(bytes, encoding(numbers), at)
  claim is_left(bytes, 8 * at, numbers, 0, 8 * at)
  claim encoding(numbers).size == (list_bits(codes_of(numbers), 0).size + 7) / 8

  bits.packed_is_held(bytes, at, list_bits(codes_of(numbers), 0))
}
