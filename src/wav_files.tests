// Builds WAV files for the tests of the reader and of the command.
import ./mixer { Encoding }
import ./stream_files { from_hex }
import ./wav

// A program that writes to a pipe states this.
pub const unknown_size = 0xffff_ffff

// It states the size of its body, unless it's given another.
pub fn chunk(name: Str, body: [u8], stated_size: Int? = none) -> List<u8> {
  size = u32(stated_size else body.size)
  concat([name, size.le_bytes(), body, List.filled(body.size % 2, u8(0))])
}

pub fn format_body(tag: u16, channels: u16, bits: u16, rate: u32 = 8000) -> List<u8> {
  var body = List<u8>()
  body.put_le16(tag)
  body.put_le16(channels)
  body.put_le32(rate)
  body.put_le32(rate * u32(channels * bits / 8))
  body.put_le16(channels * bits / 8)
  body.put_le16(bits)
  body
}

pub fn format_of(encoding: Encoding, channels: u16, rate: u32 = 8000) -> List<u8> {
  format_body(u16(encoding.tag), channels, u16(8 * encoding.size), rate)
}

// Each value is a fraction of full scale.
pub fn sound_of(encoding: Encoding, values: [F64]) -> List<u8> {
  values.flat_map(value => match encoding {
    :unsigned8 => concat([[u8((128.0 + 128.0 * value).to_int_clamped(0, 255))]])
    :signed16 | :signed24 | :signed32 => {
      word = u32.wrap((value * 2.0.powi(31)).to_int() else panic("it's past full scale"))
      concat([word.le_bytes()[4 - encoding.size..]])
    }
    :float32 => concat([F32(value).bits().le_bytes()])
    :float64 => concat([value.bits().le_bytes()])
  })
}

// The bytes that `wav_file` has before its sound.
pub const wav_header_size = 44

pub fn wav_file(format: [u8], sound: [u8], stated_size: Int? = none) -> List<u8> {
  chunk("RIFF", concat(["WAVE", chunk("fmt ", format), chunk("data", sound, stated_size)]))
}

// 24 samples, in 48 bytes.
pub fn short_take(stated_size: Int? = none) -> List<u8> {
  samples = List.filled_by(24, n => i16(4096 * min(n % 6, 6 - n % 6)))
  wav_file(format_of(:signed16, 1, rate: 4096), wav.sample_bytes(samples), stated_size)
}

pub fn stereo_file(frames: [(i16, i16)], stated_size: Int? = none) -> List<u8> {
  sound = frames.flat_map(((left, right)) => wav.sample_bytes([left, right]))
  wav_file(format_of(:signed16, 2, rate: 4096), sound, stated_size)
}

// The samples of each frame's channels come in turn.
pub fn float_file(channels: u16, samples: [F32], stated_size: Int? = none) -> List<u8> {
  sound = samples.flat_map(sample => concat([sample.bits().le_bytes()]))
  wav_file(format_of(:float32, channels, rate: 4096), sound, stated_size)
}

// A loud song of 64 samples, then 16 of talk, 32 of a soft song and 16 of silence.
pub fn day_recording() -> List<u8> {
  wav.header(4096, 128) + concat([
    from_hex("50467f3e3f2d7e187f07190070044c127f237f317f3673307f21401075033b00"),
    from_hex("68074e1557237f2a7f287f1d7f0e4b032b0076067f12051e7f227f1e6c134b07"),
    from_hex("6c0020027f0a7f157f1b3e1a7f117f067c007f0170097f1239177f14350c7f03"),
    from_hex("000079034c0b7f117f12630d660557007f017f07270e07107f0b08055d004401"),
    from_hex("00000070".repeat(8)),
    from_hex("78005d002a000500050025004900550041001d00030004001b0034003c002d00"),
    from_hex("140002000300130025002a0020000e00010002000e001a001e00160009000100"),
    from_hex("00".repeat(32)),
  ])
}
