import /test/plain/wav as plain
import ./mixer { with_room_for_one }
import ./wav_files { chunk, format_body, format_of, sound_of, unknown_size }

// The reader has to ignore its wrong overall size, and skip a chunk that's padded.
fn file(format: [u8], sound: [u8], stated_size: Int? = none) -> List<u8> {
  concat([
    "RIFF....WAVE",
    chunk("LIST", "odd"),
    chunk("fmt ", format),
    chunk("data", sound, stated_size),
  ])
}

fn samples_in(tag: u16, channels: u16, bits: u16, sound: [u8]) -> List<i16> {
  parse(file(format_body(tag, channels, bits), sound)).samples
}

test "what's written reads back" (rate: SampleRate, samples: List<i16>) {
  expect parse(header(rate, samples.size) + sample_bytes(samples)) == Recording { rate, samples }
}

test "the longest recording's sizes fit in the header" {
  expect header(1, max_samples).load_le32(4) == 0xffff_fffe
}

test "each encoding is scaled to 16 bits" {
  expect samples_in(1, 1, 8, [0, 128, 255]) == [-32_768, 0, 32_512]
  expect samples_in(1, 1, 24, [0, 0, 0x80, 0xc0, 1, 0, 0xff, 0xff, 0x7f]) == [-32_768, 2, 32_767]
  expect samples_in(1, 1, 32, [0, 0, 0xfe, 0xff]) == [-2]
  expect samples_in(3, 1, 32, F32(0.5).bits().le_bytes()) == [16_384]
  expect samples_in(3, 1, 64, F64(-3.0).bits().le_bytes()) == [-32_768]
}

test "channels are averaged" {
  expect samples_in(1, 2, 16, sample_bytes([32_767, 32_767, 100, -300])) == [32_767, -100]
}

test "an extensible format, and a size that a pipe left unknown" {
  format = concat([format_body(0xfffe, 1, 16), [22, 0, 16, 0, 4, 0, 0, 0, 1, 0]])
  expect parse(file(format, [7, 0], unknown_size)).samples == [7]
}

test "what can't be read is refused, with its reason" {
  whole = file(format_of(:signed16, 1), [1, 2, 3, 4])
  for size in 12..whole.size - 4 { expect parse(whole[..size]) fails :truncated }
  expect parse("GDS1") fails :not_wav
  expect parse(concat(["RIFF....WAVE", chunk("data", [])])) fails :bad_format
  expect samples_in(1, 0, 16, []) fails :bad_format
  expect samples_in(1, 2, 16, [1, 2]) fails :truncated
  expect samples_in(7, 1, 8, []) fails :unsupported
  expect samples_in(3, 1, 32, F32.nan().bits().le_bytes()) fails :not_a_number
}

test "a damaged file is read or refused" (changes: List<(u8, u8)>) {
  var bytes = file(format_of(:signed16, 2), List.filled(48, u8(0xff)))
  for (position, byte) in changes { bytes[Int(position) % bytes.size] = byte }
  recording = parse(bytes) catch _ { return }
  expect recording.samples.size <= bytes.size
}

// Gives the rate, the samples and a word for each warning.
fn read_in_pieces(bytes: [u8], piece_size: Size) -> Text {
  var reader = Reader.new(), samples = List<i16>()
  for piece in bytes.chunks(piece_size) { samples.extend(reader.add(piece)) }
  ending = reader.finish()
  warnings = words_for(
    ending.size_fault.map(fault => word_for(fault)),
    ending.channels_cancel,
    ending.is_clipped,
  )
  "{ending.rate} {samples + ending.last_samples} {warnings}"
}

// These are the names that the plain reader has for them.
table word_for(fault: SizeFault) -> Str {
  :unfinished(:file_end)   => "unfinished"
  :unfinished(:bad_sample) => "bad_sample"
  :goes_on                 => "goes_on"
}

fn words_for(size_fault: Str?, channels_cancel: Bool, is_clipped: Bool) -> Text {
  clipped = if is_clipped { " clipped" } else { "" }
  "{size_fault else ""}{clipped}{if channels_cancel { " cancel" } else { "" }}"
}

test "a file that's read in pieces gives the plain reader's samples or its problem" (
  sound: List<u8>,
  piece_size: u8,
  damage: (u8, u8)?,
) {
  (tag, channels, bits) =
    each((1, 1, 16), (1, 2, 16), (1, 3, 8), (3, 1, 32), (3, 2, 32), (3, 1, 64))
  format = format_body(u16(tag), u16(channels), u16(bits))
  stated_size = each(4 * sound.size, unknown_size, 0, 4 * sound.size + 3, 0x7fff_f000)
  var bytes = file(format, concat([sound, sound, sound, sound]), stated_size)
  bytes.extend(each("", "end", "LIST\u{2}\0\0\0ok"))
  if damage is some((position, byte)) { bytes[Int(position) % bytes.size] = byte }

  found = read_in_pieces(bytes, Int(piece_size) + 1) catch problem { "{problem}" }
  expected = plain.parse(bytes) catch problem {
    expect found == "{problem}"
    return
  }

  warnings = words_for(expected.size_fault?.name, expected.channels_cancel, expected.is_clipped)
  expect found == "{expected.rate} {expected.samples} {warnings}"
}

test "a pipe is refused as soon as it has more samples than a WAV file can hold" {
  format = Format { rate: 8000, channels: 1, encoding: :unsigned8 }
  var reader = Reader { stage: :sound(Extent.new(unknown_size), with_room_for_one(format)) }

  expect reader.add([128]) == [0] and reader.finish().rate == 8000
  expect reader.add([128]) fails :too_long
}

test "only whole chunks may follow the sound unremarked" {
  whole = file(format_of(:unsigned8, 1), each("even", "odd"))
  tags = concat([chunk("id3 ", "even"), chunk("LIST", "odd")])
  piece_size = each(1, 5, 1000)
  for (bytes, has_left_out) in [
    (whole, false),
    (concat([whole[..whole.size - Int(whole.last() == 0)]]), false),  // With no padding.
    (whole + tags, false),
    (concat([whole, tags[..tags.size - 1]]), false),
    (concat([whole, tags, "more"]), true),
    (concat([whole, "loud sound that reads as text"]), true),
    (whole + List.filled(16, u8(0)), true),
    (whole + header(8000, 0), true),
  ] {
    var reader = Reader.new()
    for piece in bytes.chunks(piece_size) { _ = reader.add(piece) }
    ending = reader.finish()
    expect ending.rate == 8000 and ending.size_fault == if has_left_out { :goes_on } else { none }
  }
}

test "what follows a size of 0 is sound, all of it, unless it's whole chunks" {
  empty = file(format_of(:unsigned8, 1), [])
  tags = concat([chunk("id3 ", "even"), chunk("LIST", "odd")])
  piece_size = each(1, 5, 1000)
  for rest in [tags, copy tags[..tags.size - 1], copy tags[..11]] {
    expect read_in_pieces(empty + rest, piece_size) == "8000 [] "
  }

  for rest in [
    concat(["a"]),
    concat(["loud sound that reads as text"]),
    concat([tags[..10]]),
    concat([tags, "more"]),
    concat([tags, List.filled(16, u8(0))]),
    concat([List.filled(16, u8(0)), tags]),
  ] {
    expect read_in_pieces(empty + rest, piece_size) == "8000 {samples_in(1, 1, 8, rest)} unfinished"
  }
}

test "a sample that isn't finite ends an unfinished file, but a tag isn't a sample" {
  empty = file(format_of(:float32, 1), [])
  tag = chunk("LIST", F32.nan().bits().le_bytes())
  expect parse(empty + tag).samples == []
  expect read_in_pieces(concat([empty, tag, "more"]), 5) == "8000 [32767, 0] bad_sample clipped"
}

test "no frame counts after a bad sample, in whichever piece it comes" {
  sound = sound_of(:float32, [0.5, 0.5, 0.25, F64.nan(), 9.0, -5.0, 0.5, 0.5])
  bytes = file(format_of(:float32, 2), sound, stated_size: each(0, 33))
  expect read_in_pieces(bytes, each(1..=sound.size)) == "8000 [16384] bad_sample"
}

test "frames after a bad sample don't make a recording too long" {
  format = Format { rate: 8000, channels: 1, encoding: :float32 }
  var reader = Reader { stage: :sound(Extent.new(unknown_size), with_room_for_one(format)) }

  expect reader.add(sound_of(:float32, [0.5, F64.nan(), 0.5])) == [16_384]
  expect reader.add(List.filled(9, u8(0))) == []
    and reader.finish().size_fault == :unfinished(:bad_sample)
}

// Has the same answer whether the file is read whole or a few bytes at a time.
fn cancels(encoding: Encoding, channels: u16, steps: [Int], step: F64 = 1.0 / 128.0) -> Bool {
  format = format_of(encoding, channels)
  bytes = file(format, sound_of(encoding, steps.map(count => F64(count) * step)))
  found = read_in_pieces(bytes, bytes.size)
  expect read_in_pieces(bytes, 5) == found
  found.ends_with("cancel")
}

test "channels cancel below a tenth of their energy, over the whole recording" {
  encoding = each(Encoding.all)
  expect cancels(encoding, 2, [100, -100]) and cancels(encoding, 2, [100, -51])
  expect not cancels(encoding, 2, [100, -50])  // Exactly a tenth.
  expect not cancels(encoding, 2, [-128, -128]) and not cancels(encoding, 2, [100, 0])
  expect cancels(encoding, 3, [100, -60, -40]) and not cancels(encoding, 3, [100, -100, 100])

  // One live channel among ten is exactly a tenth.
  expect not cancels(encoding, 10, List.filled(9, 0) + [99])
  expect cancels(encoding, 11, List.filled(10, 0) + [99])

  // So is a stroke in phase that's a third as loud as one that cancels, in either order.
  expect not cancels(encoding, 2, [30, 30, 90, -90]) and cancels(encoding, 2, [30, 30, 91, -91])
  expect not cancels(encoding, 2, [90, -90, 30, 30]) and cancels(encoding, 2, [91, -91, 30, 30])
}

test "silence and a single channel never cancel" {
  encoding = each(Encoding.all)
  expect not cancels(encoding, 2, []) and not cancels(encoding, 2, [0, 0, 0, 0])
  expect not cancels(encoding, 1, [100, -100])
}

test "how loud the channels are has no part in whether they cancel" {
  (encoding, power) = each(
    (Encoding.signed16, -15),
    (Encoding.signed24, -23),
    (Encoding.signed32, -31),
    (Encoding.float32, -149),
    (Encoding.float32, 120),
    (Encoding.float64, -1000),
    (Encoding.float64, 1000),
  )

  step = 2.0.powi(power)
  expect cancels(encoding, 2, [1, -1], step) and cancels(encoding, 2, [1, 1, 4, -4], step)
  expect not cancels(encoding, 2, [1, 1], step) and not cancels(encoding, 2, [1, 1, 3, -3], step)
}

fn clips(encoding: Encoding, channels: u16, values: [F64]) -> Bool {
  format = format_of(encoding, channels)
  read_in_pieces(file(format, sound_of(encoding, values)), 5).contains("clipped")
}

test "a float is clipped from the first step past full scale" {
  (encoding, step) = each((Encoding.float32, 2.0.powi(-23)), (Encoding.float64, 2.0.powi(-52)))
  one = each(1.0, -1.0)
  past = one * (1.0 + step)
  expect not clips(encoding, 1, [one]) and not clips(encoding, 3, [one, one, one])
  expect clips(encoding, 1, [past, 0.0]) and clips(encoding, 2, [0.0, 0.0, past, past])
  expect not clips(encoding, 2, [3.0 * one, -one])  // Only the average counts.
}

test "the loudest integers aren't clipped" {
  encoding = each(Encoding.unsigned8, Encoding.signed16, Encoding.signed24, Encoding.signed32)
  loudest = each(-1.0, 1.0 - 2.0.powi(-31))
  expect not clips(encoding, each(1, 2, 3), List.filled(6, loudest))
}

test "no finite sample is a bad one, however loud it is" {
  most = F64.max_value()
  (channels, frame, mixed) = each(
    (1, copy [1e305][..], 32_767),
    (2, copy [-most, -most][..], -32_768),
    (7, [most, most] + List.filled(5, -most), -32_768),
  )

  sound = sound_of(:float64, frame + List.filled(channels, 0.5))
  format = format_of(:float64, u16(channels))
  expect read_in_pieces(file(format, sound), 5) == "8000 [{mixed}, 16384]  clipped"
  expect read_in_pieces(file(format, sound, stated_size: 0), 5)
    == "8000 [{mixed}, 16384] unfinished clipped"
}
