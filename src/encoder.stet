// Turns a recording into a stream, by matching pursuit.
import ./pursuit { Step, after, all_gain, one_more }
import ./residual { Residual }
import ./rounds
import ./search
import ./stream { Header, Stream }
import ./tile { Tiled, hold }
import ./tone { SampleRate }
import ./wav { Recording }

// On the demo, this is over twice as fast as an exact search, and the error is within 0.1 dB.
const usual_caution: F32 = 0.1

// `energy` is the sum of the squares of the recording, and `error` that of what's still missing.
pub data Encoded { stream: Stream, energy: Int, error: Int }

spec fn Encoded.left_of(self, recording: [i16]) -> Residual {
  Residual { recording, tones: @stream.tones }
}

// Stops at `max_tones`, or sooner if it finds no tone that would help. The limit plays no other
// part, so a shorter stream is always the start of a longer one.
pub fn encode(recording: Recording, max_tones: Size, caution: F32 = usual_caution) -> Encoded {
  claim result.left_of(recording.samples).always_improves()
  claim result.error == result.left_of(recording.samples).error()
  claim result.stream.header
    == Header { rate: recording.rate, sample_count: recording.samples.size }
  claim result.stream.tones.size <= max_tones

  encode_tiles(tile.tiles_of(recording.samples), recording.rate, max_tones, caution)
}

// The same, for a recording that was cut into tiles as it was read.
pub fn encode_tiles(
  take recording: Tiled,
  rate: SampleRate,
  max_tones: Size,
  caution: F32 = usual_caution,
) -> Encoded {
  // Each tone lowers the squared error of what's played.
  claim result.left_of(recording.samples).always_improves()
  claim result.error == result.left_of(recording.samples).error()
  claim result.energy == result.left_of(recording.samples).first(0).error()
  claim result.stream.header.sample_count == recording.samples.size
  claim result.stream.header.rate == rate and result.stream.tones.size <= max_tones

  (samples, energy) = (recording.samples, recording.energy)
  header = Header { rate, sample_count: recording.sample_count() }
  var encoded = Encoded { stream: Stream.new(header), energy, error: energy }
  var tiles = recording.into_tiles()
  search.prepare(edit tiles)
  while encoded.stream.tones.size < max_tones {
    spec so_far = encoded.left_of(samples)

    invariant so_far.always_improves() and encoded.error == so_far.error()
    invariant encoded.stream.tones.size == max_tones or hold(tiles, so_far)
    invariant encoded.stream.header == header
      and encoded.energy == energy
      and encoded.stream.tones.size <= max_tones

    start: ProofOnly<Residual> = proof_only(so_far)
    steps = rounds.next(edit tiles, caution, start) else break
    encoded.add(steps, max_tones - encoded.stream.tones.size, start)
  }

  encoded
}

// Adds at most the first `room` of a round's steps.
fn Encoded.add(edit self, steps: [Step], room: Size, start: ProofOnly<Residual>) {
  proved require start.tones == @stream.tones
    and start.always_improves()
    and @error == start.error()
  proved require all_gain(start, steps)
  spec left = after(start, steps[..min(room, steps.size)])

  claim @stream.tones == left.tones and left.always_improves() and @error == left.error()
  claim @stream.header == old @stream.header and @energy == old @energy

  for done, step in steps.first_items(room) {
    spec so_far = after(start, steps[..done])

    invariant @stream.tones == so_far.tones
      and so_far.always_improves()
      and @error == so_far.error()

    proof {
      one_more(start, steps[..done], step)
      residual.still_improves(so_far, step.tone)
    }

    prove steps[..done] + [step] == steps[..done + 1]
    @stream.push(step.tone)
    @error -= step.gain
  }
}
