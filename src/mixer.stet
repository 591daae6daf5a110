// Turns the frames of a WAV file, in any of its encodings, into one channel of 16-bit samples.
import ./meter { Meter }
import ./tone { SampleCount, SampleRate, max_samples }

pub table Encoding | tag: Int | size: Int {
  unsigned8        | 1        | 1
  signed16         | 1        | 2
  signed24         | 1        | 3
  signed32         | 1        | 4
  float32          | 3        | 4
  float64          | 3        | 8
}

pub data Format { rate: SampleRate, channels: u16 where it > 0, encoding: Encoding }

// A frame has one sample for each channel.
pub fn Format.frame_size(self) -> Int { @encoding.size * @channels }

// Takes a sound's bytes a piece at a time, and gives its samples up to the first bad one.
pub type Mixer {
  pub readonly format: Format,
  unmixed: List<u8> = [],
  pub readonly sample_count: SampleCount = 0,  // Those that it has returned.
  pub readonly has_bad_sample: Bool = false,
  pub readonly meter: Meter = Meter.new(),
  dropped: ProofOnly<Dropped> = proof_only(Dropped { frames: 0 }),
}
  claim @dropped.frames >= 0 and @has_bad_sample == (@dropped.frames > 0)

spec data Dropped { frames: Int }

// The frames that it has mixed or dropped.
pub spec fn Mixer.frames_done(self) -> Int { @sample_count + @dropped.frames }

// All the bytes that it's been given.
pub spec fn Mixer.given(self) -> Int { @frames_done() * @format.frame_size() + @unmixed.size }

pub fn Mixer.new(format: Format) -> Mixer { Mixer { format } }

pub fn Mixer.add(edit self, sound: [u8]) { @unmixed.extend(sound) }

pub fn Mixer.has_part_of_frame(self) -> Bool { @unmixed.size % @format.frame_size() != 0 }

// Mixes the whole frames that are waiting. Returns none if the recording would be too long.
pub fn Mixer.take_samples(edit self) -> List<i16>? {
  @drop_bad_frames()
  count = @unmixed.size / @format.frame_size()
  @sample_count = try SampleCount.of(@sample_count + count)
  size = count * @format.frame_size()
  var samples = List.filled(count, i16(0))
  mix(@unmixed[..size], @format, edit samples, edit @meter)
  @unmixed.remove_range(0, size)
  samples
}

// No frame counts from the first that has a bad sample on.
fn Mixer.drop_bad_frames(edit self) {
  whole = @unmixed.size / @format.frame_size()
  good = if @has_bad_sample { 0 } else { finite_frames(@unmixed, @format) }
  if good == whole { return }
  @unmixed.remove_range(good * @format.frame_size(), whole * @format.frame_size())
  @has_bad_sample = true
  @dropped = proof_only(Dropped { frames: @dropped.frames + whole - good })
}

// The number of whole frames before the first sample that isn't a finite number, if there is one.
fn finite_frames(sound: [u8], format: Format) -> Size {
  claim result <= sound.size / format.frame_size()

  encoding = format.encoding
  if encoding is :float32 | :float64 {
    for at in 0..=sound.size - encoding.size by encoding.size {
      if not sample_at(sound, at, encoding).is_finite() { return at / format.frame_size() }
    }
  }

  sound.size / format.frame_size()
}

// Averages each frame's channels, which have to be finite, and measures what that loses.
simd fn mix(sound: [u8], format: Format, edit samples: [i16], edit meter: Meter) {
  require sound.size == samples.size * format.frame_size() and samples.size <= max_samples

  match (format.encoding, format.channels) {
    (:signed16, 1) => {
      frames = sound[..2 * samples.size]
      for index in 0..samples.size { samples[index] = i16.wrap(frames.load_le16(2 * index)) }
    }
    (:signed16, 2) => {
      frames = sound[..4 * samples.size]
      var squares = 0, squared_sums = 0
      for index in 0..samples.size {
        frame = i32.wrap(frames.load_le32(4 * index))
        (left, right) = ((frame <<% 16) >> 16, frame >> 16)
        sum = left + right
        samples[index] = i16((sum + 1 + (sum >> 31)) >> 1)  // A half is rounded away from zero.
        squares += Int(left * left) + Int(right * right)
        squared_sums += Int(sum) * Int(sum)
      }

      meter.add_pairs(squares, squared_sums)
    }
    else => mix_any(sound, format, edit samples, edit meter)
  }
}

fn mix_any(sound: [u8], format: Format, edit samples: [i16], edit meter: Meter) {
  require sound.size == samples.size * format.frame_size()

  channels = F64(format.channels)
  var frame = List.filled(Int(format.channels), 0.0)
  for index, edit sample in samples {
    var sum = 0.0
    for channel, edit value in frame {
      at = index * format.frame_size() + channel * format.encoding.size
      value = sample_at(sound, at, format.encoding)
      sum += value
    }

    if frame.size > 1 { meter.add_frame(frame) }

    // The largest floats can only be added up once they've been divided.
    average = if sum.is_finite() { sum / channels } else { frame.sum(value => value / channels) }
    meter.add_average(average)

    // Floats may go past full scale, and the largest 24-bit sample rounds up past it.
    sample = i16((average * 32_768.0).round().to_int_clamped(-32_768, 32_767))
  }
}

// One channel's sample, as a fraction of full scale.
inline fn sample_at(sound: [u8], at: Int, encoding: Encoding) -> F64 {
  match encoding {
    :unsigned8 => F64(Int(sound[at]) - 128) / 128.0
    :signed16 => F64(i16.wrap(sound.load_le16(at))) / 32_768.0
    :signed24 => (F64(i16.wrap(sound.load_le16(at + 1))) + F64(sound[at]) / 256.0) / 32_768.0
    :signed32 => F64(i32.wrap(sound.load_le32(at))) / 2_147_483_648.0
    :float32 => F64(F32.from_bits(sound.load_le32(at)))
    :float64 => F64.from_bits(sound.load_le64(at))
  }
}
