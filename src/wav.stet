// Reads a WAV file as one channel of 16-bit samples, and writes such files.
import ./extent { Extent }
import ./mixer { Encoding, Format, Mixer }
import ./tone { SampleCount, SampleRate, max_samples }

pub data Recording { rate: SampleRate, samples: List<i16> } where samples.size <= max_samples

pub table Problem | message: LogLine {
  not_wav         | "it isn't a WAV file"
  truncated       | "it ends before its sound does"
  bad_format      | "its description of the sound is missing or impossible"
  unsupported     | "its samples aren't integers of 8, 16, 24 or 32 bits, or floats of 32 or 64"
  not_a_number    | "one of its samples isn't a finite number"
  too_long        | "it has more samples than a 16-bit WAV file can hold"
}

Problem is Shown {
  fn text(self) -> LogLine { @message }
}

// This tag says that the real one comes later in the chunk.
const extensible_tag = 0xfffe

// Whether a file that begins with these four bytes is a WAV file, even of the form that's too large
// to be read here.
pub fn is_mark(bytes: [u8]) -> Bool { bytes == "RIFF".bytes or bytes == "RF64".bytes }

// Reads a whole file, and ignores its warnings. Only tests call this, since the command has to read
// long recordings a piece at a time.
pub fn parse(bytes: [u8]) -> Recording fails Problem {
  var reader = Reader.new()
  samples = reader.add(bytes)
  ending = reader.finish()
  Recording { rate: ending.rate, samples: samples + ending.last_samples }
}

// Reads a file a piece at a time, so that it's seldom in memory as a whole.
pub type Reader {
  unread: List<u8> = [],  // Part of the header, or of a chunk that comes before the sound.
  stage: Stage = :start,
}
  // The mixer has all that may be sound, and has used none of it while it may be tags.
  claim if @stage is :sound(extent, mixer) {
    mixer.given() == extent.kept() and (mixer.frames_done() == 0 or not extent.may_be_tags())
  }

type Stage = start | chunks(Format?) | sound(Extent, Mixer)

// What's only known at the end of a file.
pub data Ending {
  rate: SampleRate,
  last_samples: List<i16>,
  size_fault: SizeFault?,
  channels_cancel: Bool,
  is_clipped: Bool,  // The average of some frame's channels was past full scale.
}

pub type SizeFault = unfinished(read_to: End) | goes_on

// Where the reading of an unfinished file ended.
pub type End = file_end | bad_sample

// In the order that they're printed.
pub fn Ending.warnings(self) -> List<Str> {
  var warnings = List<Str>()
  if @size_fault is some(fault) { warnings.push(size_warning(fault)) }
  if @channels_cancel {
    warnings.push("the channels cancel each other, so most of the sound is lost")
  }

  if @is_clipped {
    warnings.push("the sound goes past full scale, and is clipped")
  }

  warnings
}

table size_warning(fault: SizeFault) -> Str {
  :unfinished(:file_end)   => "the WAV file is unfinished, and is read to its end"
  :unfinished(:bad_sample) => "the WAV file is unfinished, and reading it stopped at a bad sample"
  :goes_on                 => "the WAV file goes on after the sound that its header counts, and the rest is left out"
}

pub fn Reader.new() -> Reader { Reader {} }

// The samples that it has returned.
pub fn Reader.sample_count(self) -> SampleCount {
  if @stage is :sound(_, mixer) { mixer.sample_count } else { 0 }
}

// Returns the samples that these bytes complete. They only count if `finish` succeeds.
pub fn Reader.add(edit self, bytes: [u8]) -> List<i16> fails Problem {
  claim never panics
  claim if succeeds { @sample_count() == (old self).sample_count() + result.size }
  claim if old @stage is :sound(before, _) {
    @stage is :sound(extent, _) and extent.given.bytes == before.given.bytes + bytes.size
  }

  if @stage is :sound(_, _) { return @add_sound(bytes) }
  @unread.extend(bytes)
  rest = @read_header()
  @add_sound(rest)
}

fn Reader.add_sound(edit self, bytes: [u8]) -> List<i16> fails Problem {
  if edit @stage is :sound(extent, mixer) {
    count = extent.add(bytes)
    mixer.add(bytes[..count])
    if not extent.may_be_tags() { return mixer.take_samples() else fail :too_long }
  }

  []
}

pub fn Reader.finish(take self) -> Ending fails Problem {
  claim never panics
  claim if succeeds { @sample_count() + result.last_samples.size <= max_samples }

  // A file gives just the samples that it states, unless it's unfinished or doesn't know its size.
  // Then it gives one for every whole frame, or else says that it stopped at a bad sample.
  claim if succeeds {
    @stage is :sound(extent, mixer) and result.rate == mixer.format.rate and {
      (count, frame_size) = (@sample_count() + result.last_samples.size, mixer.format.frame_size())
      whole_frames = extent.given.bytes / frame_size
      match (result.size_fault, extent.stated) {
        (some(:unfinished(:bad_sample)), _) => count < whole_frames
        (some(:unfinished(:file_end)), _) | (_, :unknown) => count == whole_frames
        (_, :zero) => count == 0
        (_, :exactly(size)) => count * frame_size == size
      }
    }
  }

  // An unfinished file gets a warning, and no other is called unfinished.
  claim if succeeds and @stage is :sound(extent, mixer) {
    (result.size_fault is some(:unfinished(_))) == is_unfinished(extent, mixer.format)
  }

  // Once its sound has begun, no file is refused for where it ends, unless it says itself that its
  // sound ends inside a frame.
  claim if fails :truncated and @stage is :sound(extent, mixer) {
    extent.stated is :exactly(size) and size % mixer.format.frame_size() != 0
  }

  // Nor is an unfinished file refused for a bad sample, or one that states no sound.
  claim if fails :not_a_number and @stage is :sound(extent, mixer) {
    extent.stated is not :zero and not is_unfinished(extent, mixer.format)
  }

  match take @stage {
    :start => fail :not_wav
    :chunks(_) => fail :truncated
    :sound(extent, mixer) => finish_sound(extent, mixer)
  }
}

fn finish_sound(extent: Extent, take mixer: Mixer) -> Ending fails Problem {
  verdict = extent.verdict(mixer.has_part_of_frame())
  var last_samples = List<i16>()
  if verdict is not :only_tags { last_samples = mixer.take_samples() else fail :too_long }
  size_fault: SizeFault? = match verdict {
    :unfinished => :unfinished(if mixer.has_bad_sample { :bad_sample } else { :file_end })
    :splits_frame => fail :truncated
    _ if mixer.has_bad_sample => fail :not_a_number
    :goes_on => :goes_on
    :correct | :only_tags => none
  }

  Ending {
    rate: mixer.format.rate,
    last_samples,
    size_fault,
    channels_cancel: mixer.meter.channels_cancel(),
    is_clipped: mixer.meter.is_clipped,
  }
}

// A file is unfinished in just these three cases.
spec fn is_unfinished(extent: Extent, format: Format) -> Bool {
  match extent.stated {
    :exactly(size) => extent.given.bytes < size
    :zero => not extent.tail.is_only_chunks()
    :unknown => extent.given.bytes % format.frame_size() != 0
  }
}

// Goes as far toward the sound as the bytes so far allow, and returns any that are past its start.
fn Reader.read_header(edit self) -> List<u8> fails Problem {
  var at = 0
  if @stage is :start and @unread.size >= 12 {
    if @unread[..4] != "RIFF".bytes or @unread[8..12] != "WAVE".bytes { fail :not_wav }
    (@stage, at) = (Stage.chunks(none), 12)
  }

  while @stage is :chunks(format) and at + 8 <= @unread.size {
    (name, size) = (@unread[at..at + 4], @unread.load_le32(at + 4))
    if name == "data".bytes {
      @stage = :sound(Extent.new(size), Mixer.new(format else fail :bad_format))
      rest = @unread.split_off(at + 8)
      @unread.clear()
      return rest
    }

    body = @unread.slice(at + 8, at + 8 + Int(size).round_up(2)) else break
    if name == "fmt ".bytes { @stage = :chunks(parse_format(body)) }
    at += 8 + body.size
  }

  @unread.remove_range(0, at)
  []
}

fn parse_format(body: [u8]) -> Format fails Problem {
  if body.size < 16 { fail :bad_format }
  var tag = body.load_le16(0)
  if tag == extensible_tag { tag = body.le16(24) else fail :bad_format }
  channels = body.load_le16(2)
  rate = SampleRate.of(body.load_le32(4)) else fail :bad_format
  bits = body.load_le16(14)
  encoding = Encoding.all.first_where(known => known.tag == tag and known.size * 8 == bits)
    else fail :unsupported
  if channels == 0 or body.load_le16(12) != encoding.size * channels { fail :bad_format }
  Format { rate, channels, encoding }
}

// The start of a file, which `sample_bytes` of all its samples then follow.
pub fn header(rate: SampleRate, sample_count: SampleCount) -> List<u8> {
  claim result.size == 44 and result.load_le32(24) == rate
  claim result.load_le32(4) == 36 + 2 * sample_count and result.load_le32(40) == 2 * sample_count

  var bytes = copy "RIFF".bytes
  bytes.put_le32(u32(36 + 2 * sample_count))
  bytes.extend("WAVEfmt ")
  bytes.put_le32(16)
  bytes.put_le16(u16(Encoding.signed16.tag))
  bytes.put_le16(1)  // Channels
  bytes.put_le32(u32(rate))
  bytes.put_le32(u32(2 * rate))  // Bytes per second
  bytes.put_le16(2)              // Bytes per sample
  bytes.put_le16(16)             // Bits per sample
  bytes.extend("data")
  bytes.put_le32(u32(2 * sample_count))
  bytes
}

pub fn sample_bytes(samples: [i16]) -> List<u8> {
  claim result.size == 2 * samples.size
  claim every index, sample in samples { i16.wrap(result.load_le16(2 * index)) == sample }

  var bytes = List.filled(2 * samples.size, u8(0))
  for index, sample in samples { bytes.store_le16(2 * index, u16.wrap(sample)) }
  bytes
}
