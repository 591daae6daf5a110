// Eight Fourier transforms side by side, one in each lane of a vector. They only set up the
// dictionary. Frames are scored by bank.stet, which does the part of this arithmetic that matters.
import math { tau }

pub const lanes = 8
pub const max_size = 1024

// One number for each of the eight transforms.
pub type Lanes = [F32; lanes]

pub data Point { re: Lanes = [0.0; lanes], im: Lanes = [0.0; lanes] }

pub data Turn { re: F32, im: F32 }

// One clockwise trip around the unit circle.
pub const turns = List.filled_by(max_size, step => {
  angle = -tau * F64(step) / F64(max_size)
  Turn { re: F32(angle.cos()), im: F32(angle.sin()) }
})

// The frequency bin that `transform` leaves at a position, which is that position's bits reversed.
pub fn bin_at(position: Size, size: Size) -> Int {
  var bin = 0
  for bit in 0..size.trailing_zeros() { bin = 2 * bin + ((position >> bit) & 1) }
  bin
}

// Transforms in place, two stages at a time. A search for the peak doesn't need the bins in order,
// so they're left as `bin_at` says.
pub simd fn transform(edit points: [Point]) {
  require points.size <= max_size, points.size.is_power_of_two()

  var size = points.size
  while size >= 4 {
    quarter = size / 4
    stride = max_size / size
    for first in 0..points.size by size {
      for k in 0..quarter { butterfly(edit points, first + k, quarter, k * stride) }
    }

    size = quarter
  }

  if size == 2 {
    for at in 0..points.size by 2 {
      (a, b) = (points[at], points[at + 1])
      points[at] = plus(a, b)
      points[at + 1] = minus(a, b)
    }
  }
}

inline fn butterfly(edit points: [Point], at: Int, quarter: Int, turn: Int) {
  a = points[at]
  b = points[at + quarter]
  c = points[at + 2 * quarter]
  d = points[at + 3 * quarter]
  even_sum = plus(a, c)
  odd_sum = plus(b, d)
  even_difference = minus(a, c)
  odd_difference = quarter_turned_difference(b, d)
  points[at] = plus(even_sum, odd_sum)
  points[at + quarter] = turned(minus(even_sum, odd_sum), turns[2 * turn])
  points[at + 2 * quarter] = turned(plus(even_difference, odd_difference), turns[turn])
  points[at + 3 * quarter] = turned(minus(even_difference, odd_difference), turns[3 * turn])
}

inline fn plus(a: Point, b: Point) -> Point {
  var out = Point {}
  for k in 0..lanes {
    (out.re[k], out.im[k]) = (a.re[k] + b.re[k], a.im[k] + b.im[k])
  }

  out
}

inline fn minus(a: Point, b: Point) -> Point {
  var out = Point {}
  for k in 0..lanes {
    (out.re[k], out.im[k]) = (a.re[k] - b.re[k], a.im[k] - b.im[k])
  }

  out
}

// This is (a - b) times -i.
inline fn quarter_turned_difference(a: Point, b: Point) -> Point {
  var out = Point {}
  for k in 0..lanes {
    (out.re[k], out.im[k]) = (a.im[k] - b.im[k], b.re[k] - a.re[k])
  }

  out
}

inline fn turned(a: Point, turn: Turn) -> Point {
  var out = Point {}
  for k in 0..lanes {
    out.re[k] = a.re[k] * turn.re - a.im[k] * turn.im
    out.im[k] = a.re[k] * turn.im + a.im[k] * turn.re
  }

  out
}
