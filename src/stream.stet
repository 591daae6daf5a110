// The stream's format: a header, and then tones of one size, with the most useful first. Nothing
// says how many tones there are, so a stream that's cut after any of them is still a stream.
//
// The header is described in header.stet. A tone's fields are little-endian, from the lowest bit
// up:
//
//   tone, 11 bytes     start (31), span (6), pitch (14), phase (6), level (7),
//                      attack (3), glide + 1024 (11), curve + 512 (10)
//
// A curve is at least `min_curve`, so a tone's last byte is never zero. That tells it from the
// zeros that some downloaders fill a file with, even if they only begin partway through it.
//
// There's no checksum, so a flipped bit can change a tone or the header.
import ./header { Damaged, Header, parse_header }
import ./song { Song }
import ./tone { Tone }

pub const tone_size = 11

pub type Stream { pub readonly header: Header, pub readonly tones: List<Tone> }
  // No tone is placed outside the recording, or anywhere but in one of its songs.
  claim every tone in @tones { 0 <= tone.start and tone.end() <= @header.sample_count }
  claim @header.songs.is_empty() or every tone in @tones {
    any song in @header.songs { song.start <= tone.start and tone.end() <= song.end }
  }

// A stream with no tones, which plays as silence.
pub fn Stream.new(take header: Header) -> Stream { Stream { header, tones: [] } }

pub fn Stream.push(edit self, tone: Tone) {
  require tone.fits(@header.sample_count)

  proved require @header.songs.is_empty() or @header.songs.any(song => song.has(tone))

  @tones.push(tone)
}

// Keeps at most the first `count` tones.
pub fn Stream.truncate(edit self, count: Size) { @tones.truncate(count) }

// A stream of just one song.
pub fn Stream.take_out(self, song: Song) -> Stream {
  claim result.header == Header { rate: @header.rate, sample_count: song.end - song.start }
  claim result.tones == song.part_of(@tones)

  header = Header { rate: @header.rate, sample_count: song.length() }
  Stream { header, tones: song.own_tones(@tones) }
}

// The number of whole tones in a stream of this many bytes.
pub fn tones_within(header: Header, size: Size) -> Size {
  require size >= header.size()

  (size - header.size()) / tone_size
}

// In bytes.
pub fn Stream.size(self) -> Int { @header.size() + @tones.size * tone_size }

// Whether the bytes start with this header and these tones.
pub spec fn holds(bytes: [u8], header: Header, tones: [Tone]) -> Bool {
  bytes.size >= header.size() + tones.size * tone_size
    and header.begins(bytes)
    and every index in 0..tones.size {
      has_arrived(bytes, header.size(), index)
        and tone_at(bytes, header.size(), index) == tones[index]
    }
}

pub fn Stream.bytes(self) -> List<u8> {
  claim result.size == @size() and holds(result, @header, @tones)

  var bytes = @header.bytes()
  for done, tone in @tones {
    invariant bytes.size == @header.size() + done * tone_size
    invariant holds(bytes, @header, @tones[..done])

    bytes.extend(pack(tone))
  }

  bytes
}

// What could be read of some bytes, and why any others were left out.
pub data Parsed { stream: Stream, stop: Stop? }

// What's wrong with the next tone.
pub type Stop = cut_off | not_arrived | outside

// Reads the header, and the whole tones before the first that hasn't arrived or lies outside the
// recording. The rest is left unread.
pub fn parse(bytes: [u8]) -> Parsed fails Damaged {
  claim never panics
  claim if succeeds { holds(bytes, result.stream.header, result.stream.tones) }

  // No good tone is lost, since it only stops early for the reason that it gives.
  claim if succeeds {
    (header, count) = (result.stream.header, result.stream.tones.size)
    if count == tones_within(header, bytes.size) {
      result.stop == if result.stream.size() < bytes.size { :cut_off } else { none }
    } else if has_arrived(bytes, header.size(), count) {
      result.stop == :outside and not header.has_room_for(tone_at(bytes, header.size(), count))
    } else {
      result.stop == :not_arrived
    }
  }

  // Nothing after the header can lose the whole stream.
  claim every header: Header {
    if header.begins(bytes) { succeeds and result.stream.header == header }
  }

  var stream = Stream.new(parse_header(bytes))
  header_size = stream.header.size()
  for index in 0..tones_within(stream.header, bytes.size) {
    if not has_arrived(bytes, header_size, index) { return Parsed { stream, stop: :not_arrived } }
    tone = tone_at(bytes, header_size, index)
    if not stream.header.has_room_for(tone) { return Parsed { stream, stop: :outside } }
    stream.push(tone)
  }

  stop: Stop? = if stream.size() < bytes.size { :cut_off } else { none }
  Parsed { stream, stop }
}

fn has_arrived(bytes: [u8], header_size: Size, index: Size) -> Bool {
  require header_size + (index + 1) * tone_size <= bytes.size

  bytes[header_size + (index + 1) * tone_size - 1] != 0
}

fn tone_at(bytes: [u8], header_size: Size, index: Size) -> Tone {
  require header_size + (index + 1) * tone_size <= bytes.size
  require has_arrived(bytes, header_size, index)

  at = header_size + index * tone_size
  unpack(bytes.load_le64(at), bytes.load_le32(at + 7) >> 8)
}

fn pack(tone: Tone) -> [u8; tone_size] {
  claim result[tone_size - 1] != 0 by bits
  claim unpack(result.load_le64(0), result.load_le32(7) >> 8) == tone by bits

  low = low_word(tone).le_bytes()
  high = high_word(tone).le_bytes()
  [low[0], low[1], low[2], low[3], low[4], low[5], low[6], low[7], high[0], high[1], high[2]]
}

fn low_word(tone: Tone) -> u64 {
  u64(tone.start)
    | (u64(tone.span) << 31)
    | (u64(tone.pitch) << 37)
    | (u64(tone.phase) << 51)
    | (u64(tone.level) << 57)
}

fn high_word(tone: Tone) -> u32 {
  u32(tone.attack) | (u32(tone.glide + 1024) << 3) | (u32(tone.curve + 512) << 14)
}

fn unpack(low: u64, high: u32) -> Tone {
  Tone {
    start: Int(low & 0x7fff_ffff),
    span: Int((low >> 31) & 0x3f),
    pitch: Int((low >> 37) & 0x3fff),
    phase: Int((low >> 51) & 0x3f),
    level: Int(low >> 57),
    attack: Int(high & 7),
    glide: Int((high >> 3) & 0x7ff) - 1024,
    curve: Int((high >> 14) & 0x3ff) - 512,
  }
}

// A stream that's cut anywhere after its header reads back with the same length, sample rate and
// songs, and with exactly the whole tones before the cut. Any number of zeros may follow, or none.
pub fn survives_padding(stream: Stream, size: Size, zeros: Size) -> Bool {
  require stream.header.size() <= size <= stream.size()

  claim succeeds and result

  var padded = stream.bytes()
  padded.truncate(size)
  padded.grow_by(zeros, 0)
  piece = parse(padded).stream
  piece.header == stream.header and piece.tones == stream.tones[..tones_within(stream.header, size)]
}
