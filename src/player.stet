// Turns a stream's tones into 16-bit samples.
import parallel
import ./stream { Stream }
import ./tone { SampleCount, Tone }

// A block's sums stay in the processor's cache, and a batch of blocks is shared among the cores.
const block_size = 1 << 16
const batch_size = 1 << 21

// What's played for a sum of tones.
pub inline fn limited(sum: Int) -> i16 { i16(sum.clamp(-32_768, 32_767)) }

// Passes all of the recording's samples to `emit`, in order, a block at a time. The memory that it
// needs doesn't depend on the length that the header gives.
pub fn play<E>(stream: Stream, emit: fn([i16]) fails E) {
  sample_count = stream.header.sample_count
  for from in 0..sample_count by batch_size {
    to = min(from + batch_size, sample_count)
    sounding = stream.tones.filter(tone => tone.start < to and from < tone.end())
    blocks = parallel.filled_by((to - from).ceil_div(block_size), index => {
      start = from + index * block_size
      samples_between(sounding, start, min(start + block_size, to))
    })

    for block in blocks { emit(block) }
  }
}

// The samples at the positions from `from` up to `to`.
pub fn samples_between(tones: [Tone], from: SampleCount, to: SampleCount) -> List<i16> {
  require from <= to

  var sums = List.filled(to - from, 0)
  for tone in tones { add_tone(edit sums, from, tone) }
  sums.map(sum => limited(sum))
}

// Adds the part of a tone that falls within `sums`, whose first item is at the position `from`.
fn add_tone(edit sums: [Int], from: SampleCount, tone: Tone) {
  first = max(tone.start, from)
  end = min(tone.end(), from + sums.size)
  if first >= end { return }
  voice = tone.voice()
  for at in first..end { sums[at - from] += voice.sample(at - tone.start) }
}
