// Reads a WAV file as one channel of 16-bit samples, and writes such files.
import ./meter { Meter }
import ./mixing { Encoding, Format, finite_frames, mix }
import ./tone { SampleCount, SampleRate, max_samples }

pub data Recording { rate: SampleRate, samples: List<i16> } where samples.size <= max_samples

pub table Problem | message: LogLine {
  not_wav         | "it isn't a WAV file"
  truncated       | "it ends before its sound does"
  bad_format      | "its description of the sound is missing or impossible"
  unsupported     | "its samples aren't integers of 8, 16, 24 or 32 bits, or floats of 32 or 64"
  not_a_number    | "one of its samples isn't a finite number"
  too_long        | "it has more samples than a 16-bit WAV file can hold"
}

Problem is Shown {
  fn text(self) -> LogLine { @message }
}

// This tag says that the real one comes later in the chunk.
const extensible_tag = 0xfffe

// A program that writes to a pipe can't go back to fill in the size, and leaves this.
const unknown_size = 0xffff_ffff

// Whether a file that begins with these four bytes is a WAV file, even of the form that's too large
// to be read here.
pub fn is_mark(bytes: [u8]) -> Bool { bytes == "RIFF".bytes or bytes == "RF64".bytes }

pub fn parse(bytes: [u8]) -> Recording fails Problem {
  var reader = Reader.new()
  samples = reader.add(bytes)
  ending = reader.finish()
  Recording { rate: ending.rate, samples: samples + ending.last_samples }
}

// Reads a file a piece at a time, so that it's seldom in memory as a whole.
pub type Reader {
  unread: List<u8> = [],  // Part of a header, a chunk or a frame, or what may be tags or sound.
  stage: Stage = :start,
  pub readonly sample_count: SampleCount = 0,  // Those that it has returned.
  to_come: Size = 0,                           // The bytes that the stated size still lacks.
  has_bad_sample: Bool = false,                // Frames are dropped from that one on.
  tail: Tail = Tail {},
  meter: Meter = Meter.new(),
  given: ProofOnly<Count> = proof_only(Count { bytes: 0, dropped_frames: 0 }),
}
  claim @given.dropped_frames >= 0 and @has_bad_sample == (@given.dropped_frames > 0)
  claim if @stage is :sound(format, stated_size) {
    frames = @sample_count + @given.dropped_frames
    frames * format.frame_size() + @unread.size == bytes_kept(@given.bytes, stated_size)
      and @to_come == max(stated_size - @given.bytes, 0)
      and (stated_size > 0 or @tail.is_other or frames == 0)
  } else {
    @sample_count == 0 and @given.bytes == 0 and not @has_bad_sample
  }

// All from where the sound begins.
spec data Count { bytes: Int, dropped_frames: Int }

spec fn bytes_kept(given: Int, stated_size: Int) -> Int {
  if stated_size == 0 or stated_size == unknown_size { given } else { min(given, stated_size) }
}

type Stage = start | chunks(Format?) | sound(Format, stated_size: Size)

// What's only known at the end of a file.
pub data Ending {
  rate: SampleRate,
  last_samples: List<i16>,
  size_fault: SizeFault?,
  channels_cancel: Bool,
  is_clipped: Bool,  // The average of some frame's channels was past full scale.
}

pub type SizeFault = unfinished(read_to: End) | goes_on

// Where the reading of an unfinished file ended.
pub type End = file_end | bad_sample

// In the order that they're printed.
pub fn Ending.warnings(self) -> List<Str> {
  var warnings = List<Str>()
  if @size_fault is some(fault) { warnings.push(size_warning(fault)) }
  if @channels_cancel {
    warnings.push("the channels cancel each other, so most of the sound is lost")
  }

  if @is_clipped {
    warnings.push("the sound goes past full scale, and is clipped")
  }

  warnings
}

table size_warning(fault: SizeFault) -> Str {
  :unfinished(:file_end)   => "the WAV file is unfinished, and is read to its end"
  :unfinished(:bad_sample) => "the WAV file is unfinished, and reading it stopped at a bad sample"
  :goes_on                 => "the WAV file goes on after the sound that its header counts, and the rest is left out"
}

pub fn Reader.new() -> Reader { Reader {} }

// Returns the samples that these bytes complete. They only count if `finish` succeeds.
pub fn Reader.add(edit self, bytes: [u8]) -> List<i16> fails Problem {
  claim never panics
  claim if succeeds { @sample_count == old @sample_count + result.size }
  claim if old @stage is :sound(_, _) { @given.bytes == old @given.bytes + bytes.size }

  if @stage is :sound(_, _) {
    @add_sound(bytes)
  } else {
    @unread.extend(bytes)
    rest = @read_header()
    @add_sound(rest)
  }

  @read_frames()
}

fn Reader.add_sound(edit self, bytes: [u8]) {
  :sound(_, stated_size) = @stage else return
  stated = min(@to_come, bytes.size)
  end = if stated_size == 0 or stated_size == unknown_size { bytes.size } else { stated }
  @to_come -= stated
  @unread.extend(bytes[..end])
  @tail.add(if stated_size == 0 { bytes } else { bytes[end..] })
  @given = proof_only(Count { ..@given, bytes: @given.bytes + bytes.size })
}

fn Reader.read_frames(edit self) -> List<i16> fails Problem {
  :sound(format, stated_size) = @stage else return []

  // Sound can begin like a chunk, so what follows a size of 0 waits for as long as it may be tags.
  if stated_size == 0 and not @tail.is_other { return [] }

  whole = @unread.size / format.frame_size()
  sound = @unread[..whole * format.frame_size()]
  count = if @has_bad_sample { 0 } else { finite_frames(sound, format) }
  @sample_count = SampleCount.of(@sample_count + count) else fail :too_long
  var samples = List.filled(count, i16(0))
  mix(sound[..count * format.frame_size()], format, edit samples, edit @meter)
  if count < whole { @has_bad_sample = true }
  @given = proof_only(Count { ..@given, dropped_frames: @given.dropped_frames + whole - count })
  @unread.remove_range(0, sound.size)
  samples
}

pub fn Reader.finish(take self) -> Ending fails Problem {
  claim never panics

  // A file gives just the samples that it states, unless it's unfinished or doesn't know its size.
  // Then it gives one for every whole frame, or else says that it stopped at a bad sample.
  claim if succeeds {
    @stage is :sound(format, stated_size)
      and result.rate == format.rate
      and if result.size_fault == :unfinished(:bad_sample) {
        @sample_count + result.last_samples.size < @given.bytes / format.frame_size()
      } else if result.size_fault == :unfinished(:file_end) or stated_size == unknown_size {
        @sample_count + result.last_samples.size == @given.bytes / format.frame_size()
      } else {
        (@sample_count + result.last_samples.size) * format.frame_size() == stated_size
      }
  }

  // A file is unfinished in just these three cases.
  claim if succeeds and @stage is :sound(format, stated_size) {
    (result.size_fault is some(:unfinished(_))) == match stated_size {
      0 => not @tail.is_only_chunks()
      wav.unknown_size => @given.bytes % format.frame_size() != 0
      else => @given.bytes < stated_size
    }
  }

  // Once its sound has begun, no file is refused for where it ends, unless it says itself that its
  // sound ends inside a frame.
  claim if fails :truncated and @stage is :sound(format, stated_size) {
    stated_size != unknown_size and stated_size % format.frame_size() != 0
  }

  // Nor is an unfinished file refused for a bad sample.
  claim if fails :not_a_number and @stage is :sound(format, stated_size) {
    match stated_size {
      0 => false
      wav.unknown_size => @given.bytes % format.frame_size() == 0
      else => @given.bytes >= stated_size
    }
  }

  if @stage is :start { fail :not_wav }
  :sound(format, stated_size) = @stage else fail :truncated
  @tail.is_other = not @tail.is_only_chunks()  // Part of a chunk will now never be whole.
  last_samples = @read_frames()
  is_unfinished = match stated_size {
    0 => @tail.is_other
    wav.unknown_size => not @unread.is_empty()
    else => @to_come > 0
  }

  var size_fault: SizeFault? = none
  if is_unfinished {
    size_fault = :unfinished(if @has_bad_sample { :bad_sample } else { :file_end })
  } else {
    if stated_size > 0 and not @unread.is_empty() { fail :truncated }
    if @has_bad_sample { fail :not_a_number }
    if @tail.is_other { size_fault = :goes_on }
  }

  Ending {
    rate: format.rate,
    last_samples,
    size_fault,
    channels_cancel: @meter.channels_cancel(),
    is_clipped: @meter.is_clipped,
  }
}

// What follows the sound, which should be whole chunks, such as tags.
type Tail {
  to_skip: Size = 0,      // The rest of a chunk, and the byte that pads an odd one.
  header: List<u8> = [],  // The start of the next.
  is_other: Bool = false,
}

fn Tail.add(edit self, bytes: [u8]) {
  for byte in bytes {
    if @is_other { return }
    if @to_skip > 0 {
      @to_skip -= 1
      continue
    }

    @header.push(byte)
    if @header.size == 8 {
      @is_other = not is_chunk_name(@header[..4])
      @to_skip = Int(@header.load_le32(4)).round_up(2)
      @header.clear()
    }
  }
}

// Some programs don't pad the last one.
fn Tail.is_only_chunks(self) -> Bool { not @is_other and @header.is_empty() and @to_skip <= 1 }

// "RIFF" would be the start of a second file.
fn is_chunk_name(name: [u8]) -> Bool {
  name.all(byte => byte is ' '..='~') and name != "RIFF".bytes
}

// Goes as far toward the sound as the bytes so far allow, and returns any that are past its start.
fn Reader.read_header(edit self) -> List<u8> fails Problem {
  var at = 0
  if @stage is :start and @unread.size >= 12 {
    if @unread[..4] != "RIFF".bytes or @unread[8..12] != "WAVE".bytes { fail :not_wav }
    (@stage, at) = (Stage.chunks(none), 12)
  }

  while @stage is :chunks(format) and at + 8 <= @unread.size {
    (name, size) = (@unread[at..at + 4], Int(@unread.load_le32(at + 4)))
    if name == "data".bytes {
      @stage = :sound(format else fail :bad_format, size)
      @to_come = size
      @tail = Tail { to_skip: size % 2 }
      rest = @unread.split_off(at + 8)
      @unread.clear()
      return rest
    }

    body = @unread.slice(at + 8, at + 8 + size.round_up(2)) else break
    if name == "fmt ".bytes { @stage = :chunks(parse_format(body)) }
    at += 8 + body.size
  }

  @unread.remove_range(0, at)
  []
}

fn parse_format(body: [u8]) -> Format fails Problem {
  if body.size < 16 { fail :bad_format }
  var tag = body.load_le16(0)
  if tag == extensible_tag { tag = body.le16(24) else fail :bad_format }
  channels = body.load_le16(2)
  rate = SampleRate.of(body.load_le32(4)) else fail :bad_format
  bits = body.load_le16(14)
  encoding = Encoding.all.first_where(known => known.tag == tag and known.size * 8 == bits)
    else fail :unsupported
  if channels == 0 or body.load_le16(12) != encoding.size * channels { fail :bad_format }
  Format { rate, channels, encoding }
}

// The start of a file, which `sample_bytes` of all its samples then follow.
pub fn header(rate: SampleRate, sample_count: SampleCount) -> List<u8> {
  claim result.size == 44 and result.load_le32(24) == rate
  claim result.load_le32(4) == 36 + 2 * sample_count and result.load_le32(40) == 2 * sample_count

  var bytes = copy "RIFF".bytes
  bytes.put_le32(u32(36 + 2 * sample_count))
  bytes.extend("WAVEfmt ")
  bytes.put_le32(16)
  bytes.put_le16(u16(Encoding.signed16.tag))
  bytes.put_le16(1)  // Channels
  bytes.put_le32(u32(rate))
  bytes.put_le32(u32(2 * rate))  // Bytes per second
  bytes.put_le16(2)              // Bytes per sample
  bytes.put_le16(16)             // Bits per sample
  bytes.extend("data")
  bytes.put_le32(u32(2 * sample_count))
  bytes
}

pub fn sample_bytes(samples: [i16]) -> List<u8> {
  claim result.size == 2 * samples.size
  claim every index, sample in samples { i16.wrap(result.load_le16(2 * index)) == sample }

  var bytes = List.filled(2 * samples.size, u8(0))
  for index, sample in samples { bytes.store_le16(2 * index, u16.wrap(sample)) }
  bytes
}
