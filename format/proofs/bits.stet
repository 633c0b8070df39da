// Words and lemmas for proofs about a stream of bits, lowest first.

import cursor/low_bits { bit_at, low_mask, number_at, written_bit }

pub type Bits = List<Bool>

// The low `size` bits of the value.
pub spec fn field(value: u64, size: Int) -> Bits {
  opaque

  claim result.size == max(size, 0)
  claim every i in 0..size { result[i] == has_bit(value, i) }

  range_list(0, size).map(i => has_bit(value, i))
}

// Whether the bytes have these bits at a position.
pub spec fn holds(bytes: [u8], position: Int, bits: Bits) -> Bool {
  opaque
  every i in 0..bits.size { bit_at(bytes, position + i) == Int(bits[i]) }
}

// The first `count` bits of a stream that has `size` whole bytes, and then a word.
pub spec fn written(bytes: [u8], size: Int, word: u64, count: Int) -> Bits {
  opaque

  claim result.size == max(count, 0)
  claim every i in 0..count { Int(result[i]) == written_bit(bytes, size, word, i) }

  range_list(0, count).map(i => written_bit(bytes, size, word, i) == 1)
}

pub spec fn unpacked(bytes: [u8]) -> Bits {
  opaque

  claim result.size == 8 * bytes.size
  claim every i in 0..result.size { Int(result[i]) == bit_at(bytes, i) }

  range_list(0, 8 * bytes.size).map(i => bit_at(bytes, i) == 1)
}

// The bits as bytes, padded with zeros.
pub spec fn packed(bits: Bits) -> List<u8> {
  opaque

  claim result.size == (bits.size + 7) / 8

  range_list(0, (bits.size + 7) / 8).map(at => byte_from(bits, 8 * at))
}

spec fn padded_bit(bits: Bits, at: Int) -> Bool { 0 <= at < bits.size and bits[at] }

spec fn byte_from(bits: Bits, at: Int) -> u8 {
  place(padded_bit(bits, at), 1)
    | place(padded_bit(bits, at + 1), 2)
    | place(padded_bit(bits, at + 2), 4)
    | place(padded_bit(bits, at + 3), 8)
    | place(padded_bit(bits, at + 4), 16)
    | place(padded_bit(bits, at + 5), 32)
    | place(padded_bit(bits, at + 6), 64)
    | place(padded_bit(bits, at + 7), 128)
}

spec fn place(is_set: Bool, value: u8) -> u8 {
  if is_set { value } else { 0 }
}

proof fn byte_has_bit(bits: Bits, at: Int, k: Int) {
  require 0 <= k < 8
  claim Int(byte_from(bits, at) >> k) % 2 == Int(padded_bit(bits, at + k))
}

proof fn packed_bit(bits: Bits, i: Int) {
  require 0 <= i < 8 * packed(bits).size
  claim bit_at(packed(bits), i) == Int(padded_bit(bits, i))

  byte_has_bit(bits, 8 * (i / 8), i % 8)
}

pub proof fn packed_is_held(bytes: [u8], at: Int, bits: Bits) {
  require appears_at(bytes, packed(bits), at)
  claim holds(bytes, 8 * at, bits)

  prove every i in 0..bits.size { bit_at(bytes, 8 * at + i) == Int(bits[i]) } by {
    packed_bit(bits, i)
  }
}

pub proof fn is_packed(bytes: [u8], bits: Bits, padding: Int) {
  require 0 <= padding < 8, unpacked(bytes) == bits + field(0, padding)
  claim bytes == packed(bits)

  prove every at in 0..bytes.size { bytes[at] == packed(bits)[at] } by {
    prove every k in 0..8 { Int(bytes[at] >> k) % 2 == Int(packed(bits)[at] >> k) % 2 } by {
      packed_bit(bits, 8 * at + k)
    }
  }
}

pub proof fn unpacked_joins(a: [u8], b: [u8]) { claim unpacked(a + b) == unpacked(a) + unpacked(b) }

pub proof fn written_splits(bytes: [u8], size: Int, word: u64, count: Int) {
  require 0 <= size <= bytes.size, count >= 0
  claim written(bytes, size, word, 8 * size + count) == unpacked(bytes[..size]) + field(word, count)
}

pub proof fn field_reads_back(bytes: [u8], position: Int, value: u64, size: Int) {
  require 0 <= size < 64, holds(bytes, position, field(value, size))
  claim number_at(bytes, position, size) == value & low_mask(size)

  low_bits.field_is_number(value, bytes, position, 0, size)
}

pub proof fn fields_join(low: u64, size: Int, high: u64, high_size: Int) {
  require 0 <= size < 64, 0 <= high_size <= 64 - size, low >> size == 0
  claim field(high <<% size | low, size + high_size) == field(low, size) + field(high, high_size)
}

proof fn masked_bit(value: u64, size: Int, i: Int) {
  require 0 <= i < size < 64
  claim has_bit(value & ((u64(1) <<% size) -% 1), i) == has_bit(value, i) by bits
}

pub proof fn field_is_added(word: u64, count: Int, value: u64, size: Int) {
  require 0 <= count, 0 <= size, count + size < 64, word >> count == 0

  spec after = low_bits.word_with_bits(word, count, value, size)
  claim field(after, count + size) == field(word, count) + field(value, size)
  claim after >> (count + size) == 0 by bits

  prove every i in 0..count + size {
    field(after, count + size)[i] == (field(word, count) + field(value, size))[i]
  } by {
    if i >= count { masked_bit(value, size, i - count) }
  }
}
