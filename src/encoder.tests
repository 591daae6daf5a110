import math { tau }
import random
import /test/plain/encoder as plain
import /test/plain/medley as plain_medley
import ./sounds { any_residual, energy_of }
import ./stream
import ./tone { SampleCount }

fn played_in_full(coded: Stream) -> List<i16> {
  var played = List<i16>()
  player.play(coded, block => played.extend(block))
  played
}

// Plays each prefix of the saved bytes, and returns its squared error, which leaves out any talk
// between songs. Checks that each has the full length and improves on the one before, that each
// song plays alike when it's taken out, and that the report is exact.
fn errors_by_prefix(encoded: Encoded, samples: [i16]) -> List<Int> {
  (bytes, songs) = (encoded.stream.bytes(), encoded.stream.header.songs)
  var errors = List<Int>()
  for size in encoded.stream.header.size()..=bytes.size by 11 {
    piece = stream.parse(bytes[..size]).stream
    played = played_in_full(piece)
    expect played.size == samples.size
    for song in songs {
      expect played_in_full(piece.take_out(song)) == played[song.start..song.end]
    }

    var error = 0
    for at, sample in samples {
      is_talk = not songs.is_empty() and not songs.any(song => song.start <= at < song.end)
      if not is_talk { error += (Int(sample) - played[at]).pow(2) }
    }

    if errors.last() is some(previous) { expect error < previous }
    errors.push(error)
  }

  expect errors[0] == encoded.energy and errors.last() == encoded.error
  errors
}

// Checks that it encodes as the plain encoder does, and returns the error of each prefix.
fn checked_errors(samples: [i16], max_tones: Size) -> List<Int> {
  encoded = encode(Recording { rate: 8000, samples }, max_tones)
  expect encoded.stream == plain.encode(Recording { rate: 8000, samples }, max_tones).stream
  errors_by_prefix(encoded, samples)
}

fn song_between(start: SampleCount, end: SampleCount) -> Song { Song { start, end, name: "song" } }

fn encoded_by_song(samples: [i16], songs: [Song], max_tones: Size) -> Encoded {
  header = Header { rate: 8000, sample_count: samples.size, songs }
  encode_songs(tile.tiles_of(samples), header, max_tones)
}

// Checks that it encodes the songs as the plain encoder does, and checks each prefix.
fn checked_medley(samples: [i16], songs: [Song], max_tones: Size) -> Stream {
  encoded = encoded_by_song(samples, songs, max_tones)
  expect encoded.stream.header.songs == songs
  expect encoded.stream.tones
    == plain_medley.tones_of(Recording { rate: 8000, samples }, songs, max_tones)
  _ = errors_by_prefix(encoded, samples)
  encoded.stream
}

// A stroke whose pitch swings up and levels off, which no tone matches exactly.
fn stroke(n: Int, loudness: F64) -> F64 {
  if n < 0 { return 0.0 }
  t = F64(n) / 8000.0
  cycles = 260.0 * t - 80.0 * 0.05 * (1.0 - (-t / 0.05).exp())
  loudness * (-t / 0.04).exp() * (tau * cycles).sin()
}

fn recorded(count: Size, sound: fn(Int) -> F64) -> List<i16> {
  List.filled_by(count, n => i16(sound(n).round().to_int_clamped(-32_768, 32_767)))
}

test "one tone captures a bending stroke" {
  errors = checked_errors(recorded(2000, n => stroke(n - 300, 20_000.0)), 4)
  expect errors[1] < errors[0] / 100 and errors[4] < errors[0] / 1000
}

test "the loudest stroke comes first, wherever it is" {
  samples = recorded(6000, n => {
    stroke(n, 3000.0) + stroke(n - 2000, 20_000.0) + stroke(n - 4000, 9000.0)
  })

  tones = encode(Recording { rate: 8000, samples }, 3).stream.tones
  expect tones.map(tone => (tone.start + 100) / 2000) == [1, 2, 0]
}

test "a limit that falls inside a round keeps that round's first tones" {
  // Equal strokes tie, so one round takes them all.
  samples = recorded(3 * 1024, n => stroke(4 * (n % 1024) - 400, 9000.0))
  var tiles = tile.tiles_of(samples).into_tiles()
  search.prepare(edit tiles)
  while rounds.next(edit tiles, usual_caution, any_residual()) is some(steps) {
    if steps.is_empty() { continue }  // It only woke frames.
    expect steps.size > 2
    break
  }

  expect checked_errors(samples, 2) == checked_errors(samples, 4)[..3]
}

test "the usual search is nearly as good as an exact one" {
  samples = recorded(3000, n => stroke(n - 100, 9000.0) + stroke(2 * n - 1500, 20_000.0))
  recording = Recording { rate: 8000, samples }
  max_tones = each(3, 12)
  expect encode(recording, max_tones).error < encode(recording, max_tones, 1.0).error * 5 / 4
}

table Awkward | gain_in_db: F64 {
  clipped     | 15.0
  cut_off     | 20.0
  constant    | 15.0
  alternating | 15.0
  clicks      | 20.0
  whisper     | 5.0
  noise       | 1.0
}

test "awkward sounds improve with each tone" {
  kind = each(Awkward.all)
  var rng = random.new(1)
  samples = recorded(700, n => match kind {
    :clipped => stroke(n, 200_000.0)
    :cut_off => stroke(n - 500, 20_000.0)
    :constant => -32_768.0
    :alternating => if n % 2 == 0 { 32_767.0 } else { -32_768.0 }
    :clicks => if n % 300 == 0 { 30_000.0 } else { 0.0 }
    :whisper => stroke(n, 3.0)
    :noise => rng.normal() * 9000.0
  })

  errors = checked_errors(samples, 16)
  expect 10.0 * (F64(errors[0]) / F64(errors[errors.size - 1])).log10() > kind.gain_in_db
}

test "any short recording improves with each tone" (samples: List<i16>) {
  _ = checked_errors(samples.first_items(24), 3)
}

test "with no limit, it stops when it finds no tone that helps" {
  samples = recorded(40, n => stroke(n, 50.0))
  errors = checked_errors(samples, 1 << 40)

  // Every tone fades out inside the recording, so none can do much for its last two samples.
  tones = encode(Recording { rate: 8000, samples }, 1 << 40).stream.tones
  played = player.samples_between(tones, 0, 38)
  left = List.filled_by(38, at => F32(samples[at] - played[at]))
  expect energy_of(left) < F64(errors[0]) / 100.0
}

test "it finds tones in a recording of any one tone" (drawn: Tone) {
  tone = Tone {
    ..drawn,
    start: drawn.start % 100,
    span: drawn.span % 28,
    glide: drawn.glide % 8,
    curve: drawn.curve % 2,
    level: 64 + drawn.level % 64,
  }

  samples = player.samples_between([tone], 0, tone.end() + 50)
  encoded = encode(Recording { rate: 8000, samples }, 4)

  // It only stops short when what's left averages under a step for each sample, or when a tone has
  // overshot, as in the next test.
  played = player.samples_between(encoded.stream.tones, 0, samples.size)
  has_overshot = any at in 0..samples.size {
    played[at] is -32_768 | 32_767 and played[at] != samples[at]
  }

  expect encoded.stream.tones.size == 4 or encoded.error <= samples.size or has_overshot

  // The dictionary has nothing shorter than this, so it takes many tones for a quicker sweep.
  if tone.length() >= 128 { expect encoded.error <= encoded.energy / 2 + samples.size }
}

// The search doesn't know how far past full scale a sum is, so the quiet tones that it proposes
// there change nothing. Their frames then give up, and leave the sound around that sample too.
test "a sample that a tone has overshot can stay at full scale" {
  click = Tone { start: 1, span: 3, attack: 2, pitch: 0, glide: 0, curve: 0, phase: 1, level: 122 }
  samples = player.samples_between([click], 0, 58)
  errors = checked_errors(samples, 100)
  expect errors.size == 4 and errors[3] < errors[0] / 30_000

  tones = encode(Recording { rate: 8000, samples }, 100).stream.tones
  expect samples[1] == 32_558 and player.samples_between(tones, 1, 2) == [32_767]
}

test "songs share the tones by length, however soft they are" {
  samples = recorded(1500, n => stroke(n % 150, if n < 600 { 20_000.0 } else { 200.0 }))
  songs = [song_between(0, 400), song_between(600, 1400), song_between(1400, 1500)]
  whole = checked_medley(samples, songs, 14)
  expect whole.tones.map(tone => songs.find_where(song => song.has(tone)) else -1)
    == [0, 1, 2, 1, 0, 1, 1, 0, 1, 1, 0, 1, 1, 0]

  for fewer in [0, 1, 2, 5] {
    expect encoded_by_song(samples, songs, fewer).stream.tones == whole.tones[..fewer]
  }
}

test "with no limit, songs drop out one by one until all have" {
  samples = recorded(100, n => if n < 20 { 0.0 } else { stroke(n % 30, 40.0) })
  songs = [song_between(0, 20), song_between(20, 21), song_between(30, 42), song_between(60, 100)]
  tones = checked_medley(samples, songs, 1 << 40).tones
  counts = songs.map(song => song.own_tones(tones).size)
  expect counts[..2] == [0, 0] and 0 < counts[2] < counts[3]
}

test "any songs of a short recording are encoded as they would be alone" (
  drawn: List<i16>,
  spacing: [(u8, u8); 3],
) {
  var songs = List<Song>(), end = 0
  for (gap, length) in spacing {
    start = end + gap % 3
    end = start + 1 + length % 12
    songs.push(song_between(start, end))
  }

  samples = List.filled_by(end + 1, n => drawn.get(n % max(drawn.size, 1)) else 0)
  _ = checked_medley(samples, songs, 5)
}
