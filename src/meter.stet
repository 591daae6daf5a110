// Measures what's lost when a recording's channels are mixed. It's given the samples before they're
// rounded or held at full scale, since either would make channels that agree seem to lose energy.

pub type Meter {
  excess: F64 = 0.0,  // Over all the frames so far, with their samples times the gain.
  gain: F64 = first_gain,  // A power of two, small enough that no float's square overflows.
  pub readonly is_clipped: Bool = false,  // The average of some frame was past full scale.
}

const first_gain = 2.0.powi(1000)

pub fn Meter.new() -> Meter { Meter {} }

// Whether the average has less than a tenth of the energy that a channel has on average.
pub fn Meter.channels_cancel(self) -> Bool { @excess > 0.0 }

pub inline fn Meter.add_frame(edit self, frame: [F64]) {
  for sample in frame { @make_room_for(sample) }

  var sum = 0.0, squares = 0.0
  for sample in frame {
    scaled = sample * @gain
    sum += scaled
    squares += scaled * scaled
  }

  @excess += excess_of(frame.size, squares, sum * sum)
}

// The average of a frame's channels, as a fraction of full scale.
pub inline fn Meter.add_average(edit self, average: F64) {
  if average.abs() > 1.0 { @is_clipped = true }
}

// Adds many frames of two 16-bit samples, by the totals of left² + right² and of (left + right)².
pub fn Meter.add_pairs(edit self, squares: Int, squared_sums: Int) {
  @make_room_for(32_768.0)
  @excess += excess_of(2, F64(squares), F64(squared_sums)) * @gain * @gain
}

inline fn Meter.make_room_for(edit self, sample: F64) {
  while sample.abs() * @gain > 1.0 { (@gain, @excess) = (@gain / 2.0, @excess / 4.0) }
}

// A channel's energy less ten times the average's. It's multiplied by the square of the number of
// channels, so that no division can tip a recording that's at exactly a tenth.
inline fn excess_of(channels: Int, squares: F64, squared_sums: F64) -> F64 {
  F64(channels) * squares - 10.0 * squared_sums
}
