// Gives small numbers of either sign short codes. These are Rice codes, with a new parameter for
// each group of 64 numbers, so that a stormy day doesn't cost the calm ones anything.

import cursor/low_bits

const group_size = 64
const position_bits = 6
const mode_bits = 5

// A group's mode is its Rice parameter, or else this, for a group that lists only what isn't zero.
const sparse_mode = 31

// A Rice code never takes less than a bit, so a list is shorter when it has at most this many.
const max_sparse_count = 8

// A code with this many leading zeros is an escape, which spells its number out. That keeps the
// cost of a spike to 49 bits.
const escape_zeros = 12
const width_bits = 5
const max_code_bits = escape_zeros + width_bits + 32

// A group may start with 7 bits left over, and the last store needs 8 bytes of room.
const max_group_bytes = (7 + mode_bits + group_size * max_code_bits) / 8 + 8

type Parameter = Int where 0 <= it < sparse_mode
type Count = Int where 0 <= it < 64

// Holds the bits that don't yet fill a byte, and the bytes of the current group.
type Writer { bytes: [u8; max_group_bytes], size: Int = 0, word: u64 = 0, count: Int = 0 }

type Reader { bytes: [u8], next: Int = 0, word: u64 = 0, count: Int = 0 }

// Appends the codes of the numbers, padded to a whole byte. It doesn't write how many there are.
pub simd fn put(edit out: List<u8>, numbers: [i32]) {
  var writer = Writer { bytes: [0; max_group_bytes] }, buffer = [u32(0); group_size]
  for group in numbers.chunks(group_size) {
    edit codes = buffer[..group.size]
    var nonzero: u32 = 0
    for i, number in group {
      codes[i] = zigzag(number)
      nonzero += u32(Int(number != 0))
    }

    if Int(nonzero) * group_size <= max_sparse_count * group.size {
      writer.put_sparse(codes)
    } else {
      parameter = best_parameter(codes)
      writer.put_bits(u64(parameter), mode_bits)
      for code in codes { writer.put_code(code, parameter) }
    }

    out.extend(writer.bytes[..writer.size])
    writer.size = 0
  }

  if writer.count > 0 { out.push(u8(writer.word)) }
}

// Reads `count` numbers from the byte `at`, and moves `at` past them. Returns none if the bytes run
// out or aren't codes.
pub simd fn read_numbers(bytes: [u8], edit at: Int, count: Size) -> List<i32>? {
  require 0 <= at <= bytes.size

  // This comes first so that a false count can't fill the memory.
  if count.ceil_div(group_size) * mode_bits > 8 * (bytes.size - at) { return none }

  var numbers = List.filled(count, i32(0)), reader = Reader { bytes, next: at }
  for start in 0..count by group_size {
    edit group = numbers[start..min(start + group_size, count)]
    mode = Int(reader.bits(mode_bits))
    if mode == sparse_mode {
      var first_free = 0
      while reader.bits(1) == 1 {
        position = Int(reader.bits(position_bits))
        if not first_free <= position < group.size { return none }
        group[position] = from_zigzag(try u32.of(reader.code(0) + 1))
        first_free = position + 1
      }
    } else {
      var seen: u64 = 0
      for edit number in group {
        code = reader.code(mode)
        seen |= code
        number = from_zigzag(u32.wrap(code))
      }

      if seen >> 32 != 0 { return none }
    }
  }

  end = reader.next - reader.count / 8
  if end > bytes.size { return none }
  at = end
  numbers
}

// Numbers 0, -1, 1, -2, 2… as 0, 1, 2, 3, 4…
inline fn zigzag(number: i32) -> u32 {
  claim from_zigzag(result) == number by bits

  (u32.wrap(number) <<% 1) ^ u32.wrap(number >> 31)
}

inline fn from_zigzag(code: u32) -> i32 { i32.wrap((code >> 1) ^ (u32(0) -% (code & 1))) }

// Starts just above the codes' mean width, and goes down while that helps. A spike raises the mean,
// so the best parameter may be several below it.
inline fn best_parameter(codes: [u32]) -> Parameter {
  var widths = 0
  for code in codes { widths += u64(code).bit_width() }

  var best: Parameter = min(widths / codes.size + 1, sparse_mode - 1)
  var fewest_bits = estimated_bits(codes, best)
  while best > 0 {
    bits = estimated_bits(codes, best - 1)
    if bits > fewest_bits { break }
    (best, fewest_bits) = (best - 1, bits)
  }

  best
}

// This leaves out the bit that every code has. An escape counts as twice its zeros.
inline fn estimated_bits(codes: [u32], parameter: Parameter) -> Int {
  var zeros: u32 = 0
  for code in codes {
    quotient = code >> parameter
    zeros +%= if quotient < escape_zeros { quotient } else { 2 * escape_zeros }
  }

  Int(zeros) + parameter * codes.size
}

inline fn Writer.put_bits(edit self, value: u64, size: Count) {
  low_bits.add_bits(edit @word, edit @count, value, size)
  low_bits.flush_bytes(edit @bytes, edit @size, edit @word, edit @count)
}

inline fn Writer.put_code(edit self, code: u32, parameter: Parameter) {
  quotient = Int(code >> parameter)
  if quotient < escape_zeros {
    remainder = u64(code) & ((u64(1) << parameter) - 1)
    @put_bits((remainder << 1 | 1) << quotient, quotient + 1 + parameter)
  } else {
    width = u64(code).bit_width()
    spelled = u64(code) << width_bits | u64(width - 1)
    @put_bits(spelled << escape_zeros, escape_zeros + width_bits + width)
  }
}

inline fn Writer.put_sparse(edit self, codes: [u32]) {
  @put_bits(sparse_mode, mode_bits)
  for position, code in codes {
    if code == 0 { continue }
    @put_bits(u64(position) << 1 | 1, 1 + position_bits)
    @put_code(code - 1, 0)
  }

  @put_bits(0, 1)
}

inline fn Reader.refill(edit self) {
  low_bits.refill_padded(@bytes, edit @next, edit @word, edit @count)
}

// Takes bits that have already been loaded.
inline fn Reader.pop(edit self, size: Count) -> u64 {
  value = @word & ((u64(1) << size) - 1)
  @word >>= size
  @count -= size
  value
}

inline fn Reader.bits(edit self, size: Count) -> u64 {
  @refill()
  @pop(size)
}

// A damaged code may have more than 32 bits.
inline fn Reader.code(edit self, parameter: Parameter) -> u64 {
  if @count < escape_zeros + parameter { @refill() }
  quotient = @word.trailing_zeros()
  if quotient < escape_zeros {
    _ = @pop(quotient + 1)
    u64(quotient) << parameter | @pop(parameter)
  } else {
    _ = @bits(escape_zeros)
    width = Int(@pop(width_bits)) + 1
    @pop(width)
  }
}
