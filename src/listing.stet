// Describes streams in seconds, hertz and decibels, for people to read.
import unicode
import ./encoder { Encoded }
import ./stream { Stream, tone_size }
import ./tone { Tone, eighths_of, frequency_of }

const headings: List<Text> = [
  "rank", "bytes", "start s", "length s", "from Hz", "halfway Hz", "peak dB",
]

// The size of a new stream, and how close it comes to the recording.
pub fn summarize(encoded: Encoded) -> Text {
  size = "{encoded.stream.tones.size.with_noun("tone", "tones")} in {encoded.stream.size()} bytes"
  if encoded.error == 0 { return "{size}, with no error" }
  ratio = 10.0 * (F64(encoded.energy) / F64(encoded.error)).log10()
  "{size}, with the error {ratio.to_fixed(1)} dB below the sound"
}

pub fn describe(stream: Stream) -> Text {
  (rate, header_size) = (F64(stream.header.rate), stream.header.size())
  var rows: List<List<Text>> = [headings]
  for index, tone in stream.tones {
    peak = F64(eighths_of(tone.level)) / 8.0 / 32_768.0
    rows.push([
      "{index + 1}",
      "{header_size + (index + 1) * tone_size}",
      (F64(tone.start) / rate).to_fixed(4),
      (F64(tone.length()) / rate).to_fixed(4),
      (frequency_at(tone, 0.0) * rate).to_fixed(1),
      (frequency_at(tone, 0.5) * rate).to_fixed(1),
      (20.0 * peak.log10()).to_fixed(1),
    ])
  }

  seconds = (F64(stream.header.sample_count) / rate).to_fixed(3)
  var summary =
    "{stream.tones.size.with_noun("tone", "tones")}, {seconds} s at {stream.header.rate} Hz"
  for index, song in stream.header.songs {
    (start, end) = ((F64(song.start) / rate).to_fixed(3), (F64(song.end) / rate).to_fixed(3))
    tones = stream.tones.count(tone => song.has(tone)).with_noun("tone", "tones")
    summary.add("\nsong {index + 1}, {start} s to {end} s, {tones}: {song.name}")
  }

  "{summary}\n{unicode.format_table(rows, List.filled(headings.size, unicode.Align.right))}"
}

// The frequency that's heard at the fraction u of a tone's length, in cycles per sample.
fn frequency_at(tone: Tone, u: F64) -> F64 {
  bend = (F64(tone.glide) * u + 3.0 * F64(tone.curve) * u * u) / F64(tone.length())
  frequency = frequency_of(tone.pitch) + bend

  // One that glides below zero or above half the sample rate is heard as its mirror image.
  (frequency - frequency.round()).abs()
}
