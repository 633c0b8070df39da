// Fourier transforms of eight signals at once, one in each lane of a vector.
//
// A spectrum's bins are left in bit-reversed order, which is the order that `inverse` takes. That
// doesn't matter to a product of spectra, and it saves shuffling them twice.

must not panic

import math { tau }

pub const lanes = 8

pub type Row = [F32; lanes]

// One complex number for each lane.
pub data Point { real: Row = [0.0; lanes], imaginary: Row = [0.0; lanes] }

// For a pass that pairs points `half` apart, the turns are at `half..2 * half`.
pub type Transform { pub readonly size: Size, turns: List<Turn> }
  where size.is_power_of_two(), turns.size == size

type Turn { cosine: F32, sine: F32 }

pub fn Transform.new(size: Size) -> Transform {
  require size.is_power_of_two()
  claim result.size == size

  turns = List.filled_by(size, at => {
    half = 1 << (u64(at | 1).bit_width() - 1)
    angle = tau * F64(at - half) / F64(2 * half)
    Turn { cosine: F32(angle.cos()), sine: F32(angle.sin()) }
  })

  Transform { size, turns }
}

pub simd fn Transform.forward(self, edit points: [Point]) {
  require points.size == @size

  var half = @size / 2
  while half >= 1 {
    @each_pair(half, edit points, (turn, edit low, edit high) => {
      (a, b) = (low, high)
      for k in 0..lanes {
        (real, imaginary) = (a.real[k] - b.real[k], a.imaginary[k] - b.imaginary[k])
        low.real[k] = a.real[k] + b.real[k]
        low.imaginary[k] = a.imaginary[k] + b.imaginary[k]
        high.real[k] = real.mul_add(turn.cosine, imaginary * turn.sine)
        high.imaginary[k] = imaginary.mul_add(turn.cosine, -real * turn.sine)
      }
    })

    half /= 2
  }
}

// The result is `size` times as large as what `forward` was given.
pub simd fn Transform.inverse(self, edit points: [Point]) {
  require points.size == @size

  var half = 1
  while half < @size {
    invariant half.is_power_of_two()

    @each_pair(half, edit points, (turn, edit low, edit high) => {
      (a, b) = (low, high)
      for k in 0..lanes {
        real = b.real[k].mul_add(turn.cosine, -b.imaginary[k] * turn.sine)
        imaginary = b.imaginary[k].mul_add(turn.cosine, b.real[k] * turn.sine)
        low.real[k] = a.real[k] + real
        low.imaginary[k] = a.imaginary[k] + imaginary
        high.real[k] = a.real[k] - real
        high.imaginary[k] = a.imaginary[k] - imaginary
      }
    })

    half *= 2
  }
}

inline fn Transform.each_pair(
  self,
  half: Size,
  edit points: [Point],
  visit: fn(Turn, edit Point, edit Point),
) {
  proved require points.size == @size, 0 < half <= @size / 2

  turns = @turns[half..2 * half]
  for number in 0..points.size / (2 * half) {
    edit part = points[number * 2 * half..][..2 * half]
    for i, turn in turns { visit(turn, edit part[..half][i], edit part[half..][i]) }
  }
}
