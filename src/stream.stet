// The stream's format: a header, and then tones of one size, with the most useful first. Nothing
// says how many tones there are, so a stream that's cut after any of them is still a stream.
//
// Numbers are little-endian, and fields are listed from the lowest bit up.
//
//   header, 12 bytes   "GDS1", the sample rate (32 bits), the number of samples (32)
//   tone, 11 bytes     start (31), span (6), pitch (14), phase (6), level (7),
//                      attack (3), glide + 1024 (11), curve + 512 (10)
//
// There's no checksum, so a flipped bit can change a tone or the header.
import ./tone { SampleCount, SampleRate, Tone, max_samples }

pub const header_size = 12
pub const tone_size = 11

const magic: u32 = 0x3153_4447

pub data Header { rate: SampleRate, sample_count: SampleCount }

pub type Stream { pub readonly header: Header, pub readonly tones: List<Tone> }
  // No tone is placed outside the recording.
  claim every tone in @tones { 0 <= tone.start and tone.end() <= @header.sample_count }

pub type Damaged = not_a_stream | short_header | bad_header

Damaged is Shown {
  fn text(self) -> LogLine {
    match self {
      :not_a_stream => "it isn't a drum stream"
      :short_header => "it ends inside its header"
      :bad_header => "its header has an impossible sample rate or length"
    }
  }
}

// A stream with no tones, which plays as silence.
pub fn Stream.new(header: Header) -> Stream { Stream { header, tones: [] } }

pub fn Stream.push(edit self, tone: Tone) {
  require tone.fits(@header.sample_count)

  @tones.push(tone)
}

// Keeps at most the first `count` tones.
pub fn Stream.truncate(edit self, count: Size) { @tones.truncate(count) }

// The number of whole tones in a stream of this many bytes.
pub fn tones_within(size: Size) -> Size {
  require size >= header_size

  (size - header_size) / tone_size
}

// In bytes.
pub fn Stream.size(self) -> Int { header_size + @tones.size * tone_size }

// Whether the bytes start with this header and these tones.
spec fn holds(bytes: [u8], header: Header, tones: [Tone]) -> Bool {
  bytes.size >= header_size + tones.size * tone_size
    and bytes.load_le32(0) == magic
    and bytes.load_le32(4) == header.rate
    and bytes.load_le32(8) == header.sample_count
    and every index in 0..tones.size { tone_at(bytes, index) == tones[index] }
}

pub fn Stream.bytes(self) -> List<u8> {
  claim result.size == @size() and holds(result, @header, @tones)

  var bytes = List<u8>()
  bytes.put_le32(magic)
  bytes.put_le32(u32(@header.rate))
  bytes.put_le32(u32(@header.sample_count))
  for done, tone in @tones {
    invariant bytes.size == header_size + done * tone_size and holds(bytes, @header, @tones[..done])

    bytes.extend(pack(tone))
  }

  bytes
}

// Reads the header, and the whole tones before the first that lies outside the recording. The rest
// is left unread.
pub fn parse(bytes: [u8]) -> Stream fails Damaged {
  claim never panics
  claim if succeeds { holds(bytes, result.header, result.tones) }

  // No good tone is lost.
  claim if succeeds {
    result.tones.size == tones_within(bytes.size)
      or tone_at(bytes, result.tones.size).end() > result.header.sample_count
  }

  // Nothing after the header can lose the whole stream.
  claim succeeds == has_good_header(bytes)

  var stream = Stream.new(parse_header(bytes))
  for index in 0..tones_within(bytes.size) {
    tone = tone_at(bytes, index)
    if not tone.fits(stream.header.sample_count) { break }
    stream.push(tone)
  }

  stream
}

spec fn has_good_header(bytes: [u8]) -> Bool {
  bytes.size >= header_size
    and bytes.load_le32(0) == magic
    and 1 <= bytes.load_le32(4) < 1 << 31
    and bytes.load_le32(8) <= max_samples
}

fn parse_header(bytes: [u8]) -> Header fails Damaged {
  claim if succeeds { bytes.size >= header_size }

  if bytes.size >= 4 and bytes.load_le32(0) != magic { fail :not_a_stream }
  if bytes.size < header_size { fail :short_header }
  rate = SampleRate.of(bytes.load_le32(4)) else fail :bad_header
  sample_count = SampleCount.of(bytes.load_le32(8)) else fail :bad_header
  Header { rate, sample_count }
}

fn tone_at(bytes: [u8], index: Size) -> Tone {
  require header_size + (index + 1) * tone_size <= bytes.size

  at = header_size + index * tone_size
  unpack(bytes.load_le64(at), bytes.load_le32(at + 7) >> 8)
}

fn pack(tone: Tone) -> [u8; tone_size] {
  claim unpack(result.load_le64(0), result.load_le32(7) >> 8) == tone by bits

  low = low_word(tone).le_bytes()
  high = high_word(tone).le_bytes()
  [low[0], low[1], low[2], low[3], low[4], low[5], low[6], low[7], high[0], high[1], high[2]]
}

fn low_word(tone: Tone) -> u64 {
  u64(tone.start)
    | (u64(tone.span) << 31)
    | (u64(tone.pitch) << 37)
    | (u64(tone.phase) << 51)
    | (u64(tone.level) << 57)
}

fn high_word(tone: Tone) -> u32 {
  u32(tone.attack) | (u32(tone.glide + 1024) << 3) | (u32(tone.curve + 512) << 14)
}

fn unpack(low: u64, high: u32) -> Tone {
  Tone {
    start: Int(low & 0x7fff_ffff),
    span: Int((low >> 31) & 0x3f),
    pitch: Int((low >> 37) & 0x3fff),
    phase: Int((low >> 51) & 0x3f),
    level: Int(low >> 57),
    attack: Int(high & 7),
    glide: Int((high >> 3) & 0x7ff) - 1024,
    curve: Int((high >> 14) & 0x3ff) - 512,
  }
}

// A stream that's cut anywhere after its header reads back with the same length and sample rate,
// and with exactly the whole tones before the cut.
pub fn survives_cut(stream: Stream, size: Size) -> Bool {
  require header_size <= size <= stream.size()

  claim succeeds and result

  piece = parse(stream.bytes()[..size])
  piece.header == stream.header and piece.tones == stream.tones[..tones_within(size)]
}
