import ./song { Song }
import ./tone { max_samples }

const strike = Tone {
  start: 1,
  span: 2,
  attack: 3,
  pitch: 4,
  glide: -5,
  curve: 6,
  phase: 7,
  level: 8,
}

// Any tone's bytes, even if no stream has room for it.
pub fn packed(tone: Tone) -> List<u8> { concat([pack(tone)]) }

fn stream_of(header: Header, tones: [Tone]) -> Stream {
  var stream = Stream.new(header)
  for tone in tones {
    if header.has_room_for(tone) { stream.push(tone) }
  }

  stream
}

fn two_strikes() -> List<u8> {
  stream_of(Header { rate: 8000, sample_count: 7 }, [strike, strike]).bytes()
}

test "the format, worked by hand" {
  bytes = two_strikes()
  expect bytes[..4] == "GDS1".bytes
  expect bytes[4..12] == [0x40, 0x1f, 0, 0, 7, 0, 0, 0]
  expect bytes[12..23] == [0x01, 0, 0, 0, 0x81, 0, 0x38, 0x10, 0xdb, 0x9f, 0x81]
  expect bytes[23..] == bytes[12..23]
}

test "a stream that's cut anywhere has its header and its whole tones" (
  header: Header,
  tones: List<Tone>,
) {
  stream = stream_of(header, tones)
  bytes = stream.bytes()
  header_size = bytes.size - 11 * stream.tones.size
  for size in header_size..=bytes.size {
    piece = parse(bytes[..size]).stream
    expect piece.header == header and piece.tones == stream.tones[..(size - header_size) / 11]
  }
}

test "a stream that's padded with zeros from anywhere has just the tones that arrived whole" (
  drawn: List<Tone>,
  zeros: u8,
) {
  stream = stream_of(Header { rate: 8000, sample_count: max_samples }, drawn)
  bytes = stream.bytes()
  for size in 12..=bytes.size {
    padded = concat([bytes[..size], List.filled(zeros, u8(0))])
    expect parse(padded).stream.tones == stream.tones[..(size - 12) / 11]
  }
}

test "the lowest curve isn't taken for padding" {
  bytes =
    stream_of(Header { rate: 8000, sample_count: 7 }, [Tone { ..strike, curve: -508 }]).bytes()
  expect bytes[22] == 1 and parse(bytes).stream.tones[0].curve == -508
}

test "a damaged header is refused, with its reason" {
  bytes = two_strikes()
  for size in 0..12 { expect parse(bytes[..size]) fails :short_header }
  expect parse("RIFF....WAVE") fails :not_a_stream

  var no_rate = copy bytes, too_long = copy bytes
  no_rate.store_le32(4, 0)
  too_long.store_le32(8, 2_147_483_630)
  expect parse(no_rate) fails :bad_header
  expect parse(too_long) fails :bad_header
}

test "a stream ends just before a tone that's one sample late" {
  var late = two_strikes() + two_strikes()[12..]
  late[23] = 2
  expect parse(late).stream.tones == [strike] and parse(late).stop == :outside
}

test "with songs, a stream ends just before a tone that isn't wholly inside one" {
  songs: List<Song> = [
    Song { start: 2, end: 10, name: "a" },
    Song { start: 10, end: 16, name: "b" },
    Song { start: 30, end: 37, name: "c" },
  ]

  // The tone has six samples.
  tone = Tone { ..strike, start: each(0..45) }
  last = Tone { ..strike, start: 30 }
  bytes = concat([Header { rate: 8000, sample_count: 48, songs }.bytes(), pack(tone), pack(last)])
  expected: List<Tone> = if tone.start is 2..=4 | 10 | 30 | 31 { [tone, last] } else { [] }
  expect parse(bytes).stream.tones == expected
}
