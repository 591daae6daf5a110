// Turns the frames of a WAV file, in any of its encodings, into one channel of 16-bit samples.
import ./meter { Meter }
import ./tone { SampleRate, max_samples }

pub table Encoding | tag: Int | size: Int {
  unsigned8        | 1        | 1
  signed16         | 1        | 2
  signed24         | 1        | 3
  signed32         | 1        | 4
  float32          | 3        | 4
  float64          | 3        | 8
}

pub data Format { rate: SampleRate, channels: u16 where it > 0, encoding: Encoding }

// A frame has one sample for each channel.
pub fn Format.frame_size(self) -> Int { @encoding.size * @channels }

// The number of whole frames before the first sample that isn't a finite number, if there is one.
pub fn finite_frames(sound: [u8], format: Format) -> Size {
  claim result <= sound.size / format.frame_size()

  encoding = format.encoding
  if encoding is :float32 | :float64 {
    for at in 0..=sound.size - encoding.size by encoding.size {
      if not sample_at(sound, at, encoding).is_finite() { return at / format.frame_size() }
    }
  }

  sound.size / format.frame_size()
}

// Averages each frame's channels, which have to be finite, and measures what that loses.
pub simd fn mix(sound: [u8], format: Format, edit samples: [i16], edit meter: Meter) {
  require sound.size == samples.size * format.frame_size() and samples.size <= max_samples

  match (format.encoding, format.channels) {
    (:signed16, 1) => {
      frames = sound[..2 * samples.size]
      for index in 0..samples.size { samples[index] = i16.wrap(frames.load_le16(2 * index)) }
    }
    (:signed16, 2) => {
      frames = sound[..4 * samples.size]
      var squares = 0, squared_sums = 0
      for index in 0..samples.size {
        frame = i32.wrap(frames.load_le32(4 * index))
        (left, right) = ((frame <<% 16) >> 16, frame >> 16)
        sum = left + right
        samples[index] = i16((sum + 1 + (sum >> 31)) >> 1)  // A half is rounded away from zero.
        squares += Int(left * left) + Int(right * right)
        squared_sums += Int(sum) * Int(sum)
      }

      meter.add_pairs(squares, squared_sums)
    }
    else => mix_any(sound, format, edit samples, edit meter)
  }
}

fn mix_any(sound: [u8], format: Format, edit samples: [i16], edit meter: Meter) {
  require sound.size == samples.size * format.frame_size()

  channels = F64(format.channels)
  var frame = List.filled(Int(format.channels), 0.0)
  for index, edit sample in samples {
    var sum = 0.0
    for channel, edit value in frame {
      at = index * format.frame_size() + channel * format.encoding.size
      value = sample_at(sound, at, format.encoding)
      sum += value
    }

    if frame.size > 1 { meter.add_frame(frame) }

    // The largest floats can only be added up once they've been divided.
    average = if sum.is_finite() { sum / channels } else { frame.sum(value => value / channels) }
    meter.add_average(average)

    // Floats may go past full scale, and the largest 24-bit sample rounds up past it.
    sample = i16((average * 32_768.0).round().to_int_clamped(-32_768, 32_767))
  }
}

// One channel's sample, as a fraction of full scale.
inline fn sample_at(sound: [u8], at: Int, encoding: Encoding) -> F64 {
  match encoding {
    :unsigned8 => F64(Int(sound[at]) - 128) / 128.0
    :signed16 => F64(i16.wrap(sound.load_le16(at))) / 32_768.0
    :signed24 => (F64(i16.wrap(sound.load_le16(at + 1))) + F64(sound[at]) / 256.0) / 32_768.0
    :signed32 => F64(i32.wrap(sound.load_le32(at))) / 2_147_483_648.0
    :float32 => F64(F32.from_bits(sound.load_le32(at)))
    :float64 => F64.from_bits(sound.load_le64(at))
  }
}
