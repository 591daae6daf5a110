// Streams for the tests of the command. All but the first have 4,096 samples a second.
import codec
import ./header { Header }
import ./song { Song }
import ./stream { Stream, packed }
import ./tone { Tone, length_of }

// Two tones in a quarter of a second.
pub fn short_stream() -> List<u8> {
  var coded = Stream.new(Header { rate: 8000, sample_count: 2000 })
  rising = Tone {
    start: 400,
    span: 32,
    attack: 1,
    pitch: 4096,
    glide: 16,
    curve: 0,
    phase: 0,
    level: 112,
  }

  coded.push(rising)
  coded.push(Tone { ..rising, start: 0, glide: 0, curve: -8, level: 104 })
  coded.bytes()
}

// Each song is its start, its end and its name.
pub fn header_bytes(sample_count: Int, songs: [(Int, Int, Str)] = []) -> List<u8> {
  listed = songs.map(((start, end, name)) => Song { start, end, name })
  Header { rate: 4096, sample_count, songs: listed }.bytes()
}

// A tone that sounds from `start` up to just before `end`.
pub fn tone_bytes(start: Int, end: Int, level: Int) -> List<u8> {
  span = List.filled_by(64, each_span => length_of(each_span)).find(end - start)
    else panic("no tone has that length")
  packed(Tone { start, span, attack: 0, pitch: 2048, glide: 0, curve: -4, phase: 0, level })
}

// The second tone ends with the recording's last sample.
pub fn good_start() -> List<u8> {
  concat([header_bytes(96), tone_bytes(0, 64, level: 60), tone_bytes(64, 96, level: 52)])
}

// Two tones that could come next. The late one ends a sample after that recording does.
pub fn third_tone() -> List<u8> { tone_bytes(16, 32, level: 44) }
pub fn late_tone() -> List<u8> { tone_bytes(65, 97, level: 56) }

pub fn three_tones() -> List<u8> { good_start() + third_tone() }

// Two songs that touch, in a header of 46 bytes.
pub fn day_stream() -> List<u8> { stream_with([(0, 48, "Welcome"), (48, 112, "Blessing")]) }

// The same, but its header has 55 bytes.
pub fn wedding() -> List<u8> {
  stream_with([(0, 48, "Welcome"), (48, 112, "The bride arrives")])
}

// The first and fourth tones lie before sample 48, and the others between there and 112.
pub fn stream_with(songs: [(Int, Int, Str)]) -> List<u8> {
  concat([
    header_bytes(120, songs),
    tone_bytes(0, 32, level: 60),
    tone_bytes(48, 112, level: 60),
    tone_bytes(80, 112, level: 52),
    tone_bytes(16, 48, level: 48),
    tone_bytes(56, 72, level: 44),
  ])
}

// The second song of those streams, taken out.
pub fn blessing() -> List<u8> {
  concat([
    header_bytes(64),
    tone_bytes(0, 64, level: 60),
    tone_bytes(32, 64, level: 52),
    tone_bytes(8, 24, level: 44),
  ])
}

pub fn from_hex(digits: Str) -> List<u8> { codec.from_hex(digits) else panic("it isn't hex") }

// The helpers above use the program's own writer, so this is what ties them to the format.
test "the streams have the bytes that were worked out by hand" {
  expect three_tones() + late_tone() == concat([
    from_hex("474453310010000060000000"),
    from_hex("000000000800017800207f"),
    from_hex("400000000600016800207f"),
    from_hex("100000000400015800207f"),
    from_hex("410000000600017000207f"),
  ])

  expect day_stream() == concat([
    from_hex("47445332001000007800000002"),
    from_hex("00000000300000000757656c636f6d65"),
    from_hex("300000007000000008426c657373696e67"),
    from_hex("000000000600017800207f"),
    from_hex("300000000800017800207f"),
    from_hex("500000000600016800207f"),
    from_hex("100000000600016000207f"),
    from_hex("380000000400015800207f"),
  ])
}
