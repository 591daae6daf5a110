// Compares the encoder with the plain one, on recordings that are too long for an ordinary test.
import math { tau }
import random
import /src/encoder
import /src/header { Header }
import /src/song { Song }
import /src/tile
import /src/wav { Recording }
import ./encoder as plain
import ./medley

table Sound | sample_count: Size | max_tones: Size {
  drums     | 1_500_000          | 2500
  clipped   | 400_001            | 600
  shaker    | 524_288            | 1500
  clicks    | 700_000            | 400
  repeating | 655_359            | 400
  hum       | 900_000            | 150
  whisper   | 40_000             | 100_000
}

// Strokes that each bend in their own way, one in every `period` samples.
fn strokes(n: Int, period: Int) -> F64 {
  (stroke, t) = (F64(n / period), F64(n % period) / 48_000.0)
  cycles = (170.0 + 40.0 * stroke.sin()) * t + 4.0 * (3.0 * stroke).cos() * (-t / 0.1).exp()
  ring = (tau * cycles).sin() + 0.3 * (1.59 * tau * cycles).sin()
  (0.6 + 0.4 * (7.0 * stroke).sin()) * (-t / 0.08).exp() * ring
}

fn Sound.at(self, n: Int, edit rng: random.Rng) -> F64 {
  match self {
    :drums => 14_000.0 * strokes(n, 17_001) + 9000.0 * strokes(n, 41_003) + 20.0 * rng.normal()
    :clipped => 150_000.0 * strokes(n, 23_456) + 3000.0 * rng.normal()
    :shaker => 900.0 * strokes(n, 30_011) + 2000.0 * rng.normal() * (-F64(n % 8150) / 600.0).exp()
    :clicks => if rng.below(9000) == 0 or n % 65_536 == 65_535 {
      9000.0 * rng.normal()
    } else {
      0.0
    }
    :repeating => 20_000.0 * strokes(n % 16_384, 16_384)
    :hum => 32_000.0 * (F64(n) * 0.0065).sin() + 5.0 * rng.normal()
    :whisper => 1.2 * strokes(n, 31_000)
  }
}

// The songs start partway through pages and tiles, and two of them touch.
fn agree_on_songs(recording: Recording, max_tones: Size) -> Bool {
  size = recording.samples.size
  songs = [(1001, size / 7), (size / 7, size / 3), (size / 2, size)].map(((start, end)) => {
    Song { start, end, name: "song" }
  })

  header = Header { rate: recording.rate, sample_count: size, songs }
  encoder.encode_songs(tile.tiles_of(recording.samples), header, max_tones).stream.tones
    == medley.tones_of(recording, songs, max_tones)
}

fn main() -> u8 {
  for sound in Sound.all {
    var rng = random.new(1)
    samples = List.filled_by(sound.sample_count, n => {
      i16(sound.at(n, edit rng).round().to_int_clamped(-32_768, 32_767))
    })

    recording = Recording { rate: 48_000, samples }
    expected = plain.encode(recording, sound.max_tones)
    encoded = encoder.encode(recording, sound.max_tones)
    if encoded.stream != expected.stream or encoded.error != expected.error {
      Log.line("the encoders disagree on {sound.name}")
      return 1
    }

    if not agree_on_songs(recording, sound.max_tones / 2) {
      Log.line("the encoders disagree on the songs of {sound.name}")
      return 1
    }
  }

  0
}
