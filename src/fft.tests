import random

test "each lane matches the transform's definition" {
  size = each(1, 2, 4, 8, 128, 512, 1024)
  var rng = random.new(size), input = List.filled(size, Point {})
  for edit point in input {
    for lane in 0..lanes { (point.re[lane], point.im[lane]) = rng.normal32_pair() }
  }

  var output = copy input
  transform(edit output)

  // An odd step reaches every kind of position in the large sizes.
  for position in 0..size by 1 + 2 * (size / 64) {
    lane = position % lanes
    var re = 0.0, im = 0.0
    for n, point in input {
      angle = -tau * F64(bin_at(position, size) * n) / F64(size)
      re += F64(point.re[lane]) * angle.cos() - F64(point.im[lane]) * angle.sin()
      im += F64(point.re[lane]) * angle.sin() + F64(point.im[lane]) * angle.cos()
    }

    expect F64(output[position].re[lane]).is_near(re, 0.001)
    expect F64(output[position].im[lane]).is_near(im, 0.001)
  }
}
