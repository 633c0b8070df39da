import random

fn encoded(numbers: [i32]) -> List<u8> {
  var bytes = List<u8>()
  put(edit bytes, numbers)
  bytes
}

// Returns none unless the codes take up all of the bytes.
fn decoded(bytes: [u8], count: Size) -> List<i32>? {
  var at = 0
  numbers = try read_numbers(bytes, edit at, count)
  if at == bytes.size { numbers } else { none }
}

test "the codes, worked by hand" {
  expect encoded([]) == []

  // The codes are 2, 1 and 4. After the mode, 1, they're the bits 01 0, 1 1 and 001 0.
  expect encoded([1, -1, 2]) == [0b010_00001, 0b00_0100_11]

  // After the sparse mode come a 1, the position 3, the code of 2 - 1 and a final 0.
  expect encoded([0, 0, 0, 1, 0, 0, 0, 0]) == [0b11_1_11111, 0b0_0_10_0000]
}

test "any numbers come back" (numbers: List<i32>) {
  expect decoded(encoded(numbers), numbers.size) == numbers
}

test "numbers of every width come back, dense or sparse, at the edges of a group" {
  var rng = random.new(1)
  for width in 1..=32 {
    for size in [1, 63, 64, 65, 200] {
      for share in [0.05, 0.5, 1.0] {
        numbers = List.filled_by(size, _ => {
          if rng.chance(share) { i32.wrap(rng.next()) >> (32 - width) } else { 0 }
        })

        expect decoded(encoded(numbers), size) == numbers
      }
    }
  }
}

test "a group of the largest numbers comes back" {
  numbers = List.filled(130, each(i32.min_value(), i32.max_value()))
  expect decoded(encoded(numbers), 130) == numbers
}

test "a spike costs at most 49 bits, and zeros cost under a tenth of a bit" {
  var numbers = List.filled_by(64, i => i32(i % 5 - 2))
  calm_size = encoded(numbers).size
  numbers[20] = i32.min_value()
  expect encoded(numbers).size <= calm_size + 6
  expect encoded(List.filled(6400, i32(0))).size == 75
}

test "codes that are cut short are refused" {
  bytes = encoded(List.filled_by(100, i => i32(i * i)))
  for size in 0..bytes.size { expect decoded(bytes[..size], 100) is none }
}

test "impossible codes are refused" {
  expect decoded([0], 1 << 50) is none

  // This sparse group names position 3, but has only three numbers.
  expect decoded([0b11_1_11111, 0b0_0_10_0000], 3) is none

  // A quotient of 4 with 30 more bits doesn't fit in 32.
  expect decoded([0b000_11110, 0b10, 0, 0, 0], 1) is none
}

test "any bytes are read or refused" (bytes: List<u8>, count: u8) {
  var at = 0
  if read_numbers(bytes, edit at, count) is some(numbers) { expect numbers.size == count }
  expect at <= bytes.size
}

test "several spikes don't lengthen the other codes in their group" {
  numbers = List<i32>.filled_by(64, i => if i < 4 { i32.max_value() } else { i32(i % 2 - 1) })
  expect encoded(numbers).size == (5 + 4 * 49 + 30 * 2 + 30).ceil_div(8)
}
