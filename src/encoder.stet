// Turns a recording into a stream, by matching pursuit.
import ./player { heard }
import ./rounds
import ./search
import ./stream { Header, Stream }
import ./tile { Tile }
import ./tone { SampleRate, Tone }
import ./wav { Recording }

// On the demo, this is over twice as fast as an exact search, and the error is within 0.1 dB.
const usual_caution: F32 = 0.1

spec fn miss_squared(target: [i16], tones: [Tone], at: Int) -> Int {
  miss = Int(target.get(at) else 0) - heard(tones, at)
  miss * miss
}

// The squared error between the recording and what these tones play.
spec fn error_of(target: [i16], tones: [Tone]) -> Int { error_before(target, tones, target.size) }

spec fn error_before(target: [i16], tones: [Tone], end: Int) -> Int {
  if end <= 0 {
    0
  } else {
    error_before(target, tones, end - 1) + miss_squared(target, tones, end - 1)
  }
}

spec fn always_improves(target: [i16], tones: [Tone]) -> Bool {
  every count in 0..tones.size {
    error_of(target, tones[..count + 1]) < error_of(target, tones[..count])
  }
}

// `energy` is the sum of the squares of the recording, and `error` that of what's still missing.
pub data Encoded { stream: Stream, energy: Int, error: Int }

// Stops at `max_tones`, or sooner if it finds no tone that would help. The limit plays no other
// part, so a shorter stream is always the start of a longer one.
pub fn encode(recording: Recording, max_tones: Size, caution: F32 = usual_caution) -> Encoded {
  // Each tone lowers the squared error of what's played.
  tested claim always_improves(recording.samples, result.stream.tones)
  tested claim result.error == error_of(recording.samples, result.stream.tones)
  tested claim result.stream.header.sample_count == recording.samples.size
  claim result.stream.header.rate == recording.rate
  claim result.stream.tones.size <= max_tones

  encode_tiles(tile.tiles_of(recording.samples), recording.rate, max_tones, caution)
}

// The same, for a recording that was cut into tiles as it was read.
pub fn encode_tiles(
  take tiles: List<Tile>,
  rate: SampleRate,
  max_tones: Size,
  caution: F32 = usual_caution,
) -> Encoded {
  claim result.stream.header.rate == rate and result.stream.tones.size <= max_tones

  sample_count = tiles[0].sample_count
  energy = tiles.sum(each_tile => each_tile.energy)
  var encoded = Encoded { stream: Stream.new(Header { rate, sample_count }), energy, error: energy }
  search.prepare(edit tiles)
  while encoded.stream.tones.size < max_tones {
    steps = rounds.next(edit tiles, caution) else break
    for step in steps.first_items(max_tones - encoded.stream.tones.size) {
      encoded.stream.push(step.tone)
      encoded.error -= step.gain
    }
  }

  encoded
}
