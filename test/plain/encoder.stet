// Matching pursuit: find the best match to the remaining sound, round it, subtract it, and repeat.
//
// This folder has the plain encoder, which takes one step at a time on one core. The one in src/
// has to choose exactly the same tones, and the tests compare them.
import ./approximation { Approximation, always_improves }
import ./bands { Bands }
import ./fit
import ./search { Search }
import /src/wav { Recording }

// A tone that delivers less than this share of what its frame promised waits for a later turn.
const least_share = 0.5

// On the demo, this is over twice as fast as an exact search, and the error is within 0.1 dB.
const usual_caution: F32 = 0.1

// The recording is copied into the search in pieces of this many samples.
const piece_size = 1 << 16

// Stops at `max_tones`, or sooner if it finds no tone that would help. The limit plays no other
// part, so a shorter stream is always the start of a longer one.
pub fn encode(
  take recording: Recording,
  max_tones: Size,
  caution: F32 = usual_caution,
) -> Approximation {
  claim always_improves(old recording.samples, result.stream.tones)
  claim result.stream.header.sample_count == old recording.samples.size
  claim result.stream.header.rate == old recording.rate
  claim result.stream.tones.size <= max_tones

  sample_count = recording.samples.size
  var approximation = Approximation.new(recording)
  var residual = Bands.silent(sample_count)
  for from in 0..sample_count by piece_size {
    _ = residual.write(from, approximation.residual(from, min(from + piece_size, sample_count)))
  }

  var search = Search.new(residual, sample_count, caution)
  while approximation.stream.tones.size < max_tones {
    found = search.best() else break
    tone = fit.tuned_tone(found.draft, search.residual, found.depth, sample_count) else {
      search.demote(found, 0)
      continue
    }

    least_gain = (least_share * found.gain).to_int() else panic("gains are finite")
    match approximation.offer(tone, least_gain) {
      :added => search.write(tone.start, approximation.residual(tone.start, tone.end()))
      :declined(gain) => search.demote(found, gain)
    }
  }

  approximation
}
