// Turns a recording into a stream, by matching pursuit.
part medley, proofs/alone, proofs/encoder, proofs/medley, proofs/turns

import ./header { Header }
import ./player
import ./pursuit { Step, after, all_gain, one_more }
import ./residual { Residual, unplayed }
import ./rounds
import ./search
import ./song { Song, songs_fit }
import ./stream { Stream }
import ./tile { Tile, Tiled, hold }
import ./tone { SampleRate, Tone, max_samples }
import ./wav { Recording }

// On the demo, this is over twice as fast as an exact search, and the error is within 0.1 dB.
const usual_caution: F32 = 0.1

// `energy` is the sum of the squares of the recording, and `error` that of what's still missing.
pub data Encoded { stream: Stream, energy: Int, error: Int }

// What its tones leave of a recording.
spec fn Encoded.left_of(self, recording: [i16]) -> Residual {
  Residual { recording, tones: @stream.tones }
}

// Stops at `max_tones`, or sooner if it finds no tone that would help.
//
// The command doesn't call this. The tests do, and the claims on songs use it to say what encoding
// a song alone gives.
pub fn encode(recording: Recording, max_tones: Size, caution: F32 = usual_caution) -> Encoded {
  claim result.left_of(recording.samples).always_improves()
  claim result.error == result.left_of(recording.samples).error()
  claim result.stream.header
    == Header { rate: recording.rate, sample_count: recording.samples.size }
  claim result.stream.tones.size <= max_tones

  encode_tiles(tile.tiles_of(recording.samples), recording.rate, max_tones, caution)
}

// The same, for a recording that was cut into tiles as it was read. The command calls this one.
pub fn encode_tiles(
  take recording: Tiled,
  rate: SampleRate,
  max_tones: Size,
  caution: F32 = usual_caution,
) -> Encoded {
  // Each tone lowers the squared error of what's played.
  claim result.left_of(recording.samples).always_improves()
  claim result.error == result.left_of(recording.samples).error()
  claim result.energy == result.left_of(recording.samples).first(0).error()
  claim result.stream.header.sample_count == recording.samples.size
  claim result.stream.header.rate == rate and result.stream.tones.size <= max_tones

  // It only stops short when the search has nothing left.
  claim result.stream.tones.size == max_tones or last rounds.next returned none

  start: ProofOnly<Residual> = proof_only(unplayed(recording.samples))
  header = Header { rate, sample_count: recording.sample_count() }
  energy = recording.energy
  steps = find_steps(recording, max_tones, caution)
  Encoded.new(header, energy, steps.first_items(max_tones), start)
}

// The limit only says where to stop, so encoding to a size gives the same stream as cutting to it.
pub proof fn shorter_is_a_cut(
  recording: Tiled,
  rate: SampleRate,
  fewer: Size,
  more: Size,
  caution: F32,
) {
  require fewer <= more

  claim if encode_tiles(recording, rate, fewer, caution) returns short
      and encode_tiles(recording, rate, more, caution) returns long {
    short.stream.header == long.stream.header
      and short.stream.tones == long.stream.tones.first_items(fewer)
  }

  steps_agree(recording, fewer, more, caution)
}

// Takes whole rounds until it has at least `count` steps, or there are no more.
fn find_steps(take recording: Tiled, count: Size, caution: F32) -> List<Step> {
  claim all_gain(unplayed(recording.samples), result)
  claim result.size >= count or last rounds.next returned none

  var progress = Progress.new(recording)
  while progress.steps.size < count {
    if not progress.take_round(caution) { break }
  }

  take progress.steps
}

// The steps of the rounds so far, and what they've left in the tiles.
type Progress { tiles: List<Tile>, steps: List<Step>, start: ProofOnly<Residual> }
  claim all_gain(@start, @steps) and hold(@tiles, after(@start, @steps))

fn Progress.new(take recording: Tiled) -> Progress {
  claim result.start == unplayed(recording.samples)

  start: ProofOnly<Residual> = proof_only(unplayed(recording.samples))
  var tiles = recording.into_tiles()
  search.prepare(edit tiles)
  Progress { tiles, steps: [], start }
}

// Returns false if the search has nothing left.
fn Progress.take_round(edit self, caution: F32) -> Bool {
  claim @start == old @start and (old @steps).is_prefix_of(@steps)
  claim result or (@steps == old @steps and last rounds.next returned none)

  round = rounds.next(edit @tiles, caution, proof_only(after(@start, @steps))) else return false
  @steps.append(round)
  true
}

fn Encoded.new(header: Header, energy: Int, steps: [Step], start: ProofOnly<Residual>) -> Encoded {
  proved require start.tones.is_empty() and all_gain(start, steps)
  proved require header.songs.is_empty()
    or every step in steps { header.songs.any(song => song.has(step.tone)) }

  claim result.stream.header == header and result.energy == energy
  claim result.stream.tones == steps.map(step => step.tone)
  claim after(start, steps).always_improves()
  claim energy - result.error == start.error() - after(start, steps).error()

  var stream = Stream.new(header), error = energy
  for done, step in steps {
    spec so_far = after(start, steps[..done])

    proof {
      one_more(start, steps[..done], step)
      residual.still_improves(so_far, step.tone)
    }

    stream.push(step.tone)
    error -= step.gain
  }

  Encoded { stream, energy, error }
}
