// The plain reader of WAV files, which needs the whole file at once.
import cursor
import /src/tone { SampleCount, SampleRate, max_samples }

pub data Recording {
  rate: SampleRate,
  samples: List<i16>,
  size_fault: SizeFault?,
  channels_cancel: Bool,
  is_clipped: Bool,
} where samples.size <= max_samples

pub type SizeFault = unfinished | bad_sample | goes_on

pub table Problem | message: LogLine {
  not_wav         | "it isn't a WAV file"
  truncated       | "it ends before its sound does"
  bad_format      | "its description of the sound is missing or impossible"
  unsupported     | "its samples aren't integers of 8, 16, 24 or 32 bits, or floats of 32 or 64"
  not_a_number    | "one of its samples isn't a finite number"
  too_long        | "it has more samples than a 16-bit WAV file can hold"
}

Problem is Shown {
  fn text(self) -> LogLine { @message }
}

table Encoding | tag: Int | size: Int {
  unsigned8    | 1        | 1
  signed16     | 1        | 2
  signed24     | 1        | 3
  signed32     | 1        | 4
  float32      | 3        | 4
  float64      | 3        | 8
}

type Format { rate: SampleRate, channels: u16 where it > 0, encoding: Encoding }

// This tag says that the real one comes later in the chunk.
const extensible_tag = 0xfffe

// A program that writes to a pipe can't go back to fill in the size, and leaves this.
const unknown_size = 0xffff_ffff

pub fn parse(bytes: [u8]) -> Recording fails Problem {
  if bytes.size < 12 or bytes[..4] != "RIFF".bytes or bytes[8..12] != "WAVE".bytes { fail :not_wav }
  (format, stated, rest) = find_sound(bytes[12..]) catch cursor.Error(_) { fail Problem.truncated }
  frame_size = format.encoding.size * format.channels
  var size_fault = size_fault_of(stated, rest, frame_size)
  sound = if size_fault == :unfinished or stated == unknown_size {
    rest[..rest.size - rest.size % frame_size]
  } else {
    rest[..stated]
  }

  if sound.size % frame_size != 0 { fail :truncated }
  var count = sound.size / frame_size
  for at in 0..sound.size by format.encoding.size {
    if sample_at(sound, at, format.encoding).is_finite() { continue }
    if size_fault != :unfinished { fail :not_a_number }
    (count, size_fault) = (at / frame_size, SizeFault.bad_sample)
    break
  }

  if count > max_samples { fail :too_long }

  var samples = List.filled(count, i16(0))
  var energy_of_channels = 0.0, energy_of_sums = 0.0, is_clipped = false
  for index, edit sample in samples {
    var sum = 0.0
    for channel in 0..Int(format.channels) {
      at = index * frame_size + channel * format.encoding.size
      value = sample_at(sound, at, format.encoding)
      sum += value
      energy_of_channels += value * value
    }

    energy_of_sums += sum * sum
    if sum.abs() > F64(format.channels) { is_clipped = true }

    // Floats may go past full scale, and the largest 24-bit sample rounds up past it.
    sample = i16((32_768.0 * sum / F64(format.channels)).round().to_int_clamped(-32_768, 32_767))
  }

  // The average has energy_of_sums / channels², and a channel has energy_of_channels / channels.
  channels_cancel = 10.0 * energy_of_sums < F64(format.channels) * energy_of_channels
  Recording { rate: format.rate, samples, size_fault, channels_cancel, is_clipped }
}

fn size_fault_of(stated: Int, rest: [u8], frame_size: Int) -> SizeFault? {
  if stated == unknown_size {
    return if rest.size % frame_size == 0 { none } else { :unfinished }
  }

  if rest.size < stated { return :unfinished }
  if is_whole_chunks(rest, from: stated.round_up(2)) { return none }
  if stated == 0 { :unfinished } else { :goes_on }
}

// The last one may be a byte short, as it is with no padding.
fn is_whole_chunks(bytes: [u8], from: Int) -> Bool {
  var at = from
  while at + 8 <= bytes.size {
    name = bytes[at..at + 4]
    if name == "RIFF".bytes or name.any(byte => byte < ' ' or byte > '~') { return false }
    at += 8 + Int(bytes.load_le32(at + 4)).round_up(2)
  }

  at == bytes.size or at == bytes.size + 1
}

// Returns the sound's format, its stated size, and the file from where it begins.
fn find_sound(chunks: [u8]) -> (Format, Int, [u8]) {
  var input = cursor.new(chunks), format: Format? = none
  loop {
    name = input.bytes(4)
    size = Int(input.le32())
    if name == "data".bytes {
      return (format else fail Problem.bad_format, size, input.rest)
    }

    body = input.bytes(size.round_up(2))
    if name == "fmt ".bytes { format = parse_format(body) }
  }
}

fn parse_format(body: [u8]) -> Format fails Problem {
  if body.size < 16 { fail :bad_format }
  var tag = body.load_le16(0)
  if tag == extensible_tag { tag = body.le16(24) else fail :bad_format }
  channels = body.load_le16(2)
  rate = SampleRate.of(body.load_le32(4)) else fail :bad_format
  bits = body.load_le16(14)
  encoding = Encoding.all.first_where(known => known.tag == tag and known.size * 8 == bits)
    else fail :unsupported
  if channels == 0 or body.load_le16(12) != encoding.size * channels { fail :bad_format }
  Format { rate, channels, encoding }
}

// One channel's sample, as a fraction of full scale.
inline fn sample_at(sound: [u8], at: Int, encoding: Encoding) -> F64 {
  match encoding {
    :unsigned8 => F64(Int(sound[at]) - 128) / 128.0
    :signed16 => F64(i16.wrap(sound.load_le16(at))) / 32_768.0
    :signed24 => (F64(i16.wrap(sound.load_le16(at + 1))) + F64(sound[at]) / 256.0) / 32_768.0
    :signed32 => F64(i32.wrap(sound.load_le32(at))) / 2_147_483_648.0
    :float32 => F64(F32.from_bits(sound.load_le32(at)))
    :float64 => F64.from_bits(sound.load_le64(at))
  }
}
