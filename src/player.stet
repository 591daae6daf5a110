// Turns a stream's tones into 16-bit samples.
import parallel
import ./song { Song }
import ./stream { Stream }
import ./tone { SampleCount, Tone, max_amplitude }

// A block's sums stay in the processor's cache, and a batch of blocks is shared among the cores.
const block_size = 1 << 16
const batch_size = 1 << 21

// The sum of this many tones fits in 32 bits.
const group_size = (1 << 31) / max_amplitude

// What one tone adds at a position in the recording.
pub spec fn sample_of(tone: Tone, at: Int) -> Int {
  claim -max_amplitude <= result <= max_amplitude

  if tone.start <= at < tone.end() { Int(tone.voice().sample(at - tone.start)) } else { 0 }
}

pub spec fn exact_sum(tones: [Tone], at: Int) -> Int {
  claim -max_amplitude * tones.size <= result <= max_amplitude * tones.size

  tones.sum(tone => sample_of(tone, at))
}

// What a listener should get: the exact sum, or full scale of the same sign if that's too loud.
pub spec fn heard(tones: [Tone], at: Int) -> Int { max(-32_768, min(exact_sum(tones, at), 32_767)) }

// A song that's taken out plays exactly as it does in the whole.
pub proof fn song_plays_alike(stream: Stream, song: Song, at: Int) {
  require stream.header.songs.has(song), song.start <= at < song.end

  claim heard(stream.take_out(song).tones, at - song.start) == heard(stream.tones, at)

  sum_of_part(song, stream.tones, at)
}

// Everything between songs plays as silence.
pub proof fn talk_is_silent(stream: Stream, at: Int) {
  require stream.header.songs.size > 0
  require every song in stream.header.songs { at < song.start or song.end <= at }

  claim heard(stream.tones, at) == 0
}

pub proof fn sum_of_part(song: Song, tones: [Tone], at: Int) {
  require song.start <= at < song.end
  require every tone in tones { song.has(tone) or not tone.overlaps(song.start, song.end) }

  claim exact_sum(song.part_of(tones), at - song.start) == exact_sum(tones, at)

  if tones.size > 0 {
    (earlier, tone) = (tones[..tones.size - 1], tones[tones.size - 1])
    sum_of_part(song, earlier, at)
    prove song.part_of(tones) == song.part_of(earlier) + song.part_of([tone])
    prove exact_sum(song.part_of([tone]), at - song.start) == sample_of(tone, at)
  }
}

// What's played for a sum of tones.
pub inline fn limited(sum: Int) -> i16 { i16(sum.clamp(-32_768, 32_767)) }

// Passes all of the recording's samples to `emit`, in order, a block at a time. The memory that it
// needs doesn't depend on the length that the header gives.
pub fn play<E>(stream: Stream, emit: fn([i16]) fails E) {
  // Each block starts where the one before it ended, and has all of the tones that sound in it.
  claim before pass_on(block, _) {
    from = pass_on.calls.size * block_size
    block.size == min(block_size, stream.header.sample_count - from)
      and every k in 0..block.size { block[k] == heard(stream.tones, from + k) }
  }

  // They last as long as the recording, however few tones there are.
  claim if succeeds {
    pass_on.calls.size == stream.header.sample_count.ceil_div(block_size)
  }

  sample_count = stream.header.sample_count
  for from in 0..sample_count by batch_size {
    blocks = blocks_between(stream.tones, from, min(from + batch_size, sample_count))
    for index, block in blocks {
      invariant pass_on.calls.size * block_size == from + index * block_size

      pass_on(block, emit)
    }
  }
}

// A claim can't name the calls of `emit` itself, so they all go through here.
fn pass_on<E>(block: [i16], emit: fn([i16]) fails E) { emit(block) }

fn blocks_between(tones: [Tone], from: SampleCount, to: SampleCount) -> List<List<i16>> {
  require from <= to

  claim result.size == (to - from).ceil_div(block_size)
  claim every index, block in result {
    start = from + index * block_size
    block.size == min(block_size, to - start)
      and every k in 0..block.size { block[k] == heard(tones, start + k) }
  }

  sounding = tones.filter(tone => tone.overlaps(from, to))
  prove every at in from..to { exact_sum(sounding, at) == exact_sum(tones, at) }
  parallel.filled_by((to - from).ceil_div(block_size), index => {
    start = from + index * block_size
    samples_between(sounding, start, min(start + block_size, to))
  })
}

// The samples at the positions from `from` up to `to`.
pub simd fn samples_between(tones: [Tone], from: SampleCount, to: SampleCount) -> List<i16> {
  require from <= to

  claim result.size == to - from
  claim every k in 0..to - from { result[k] == heard(tones, from + k) }

  // However loud it gets, no sample has the wrong sign.
  claim every k in 0..to - from { (result[k] < 0) == (exact_sum(tones, from + k) < 0) }

  if tones.size <= group_size {
    return sums_between(tones, from, to).map(sum => limited(sum))
  }

  var totals = List.filled(to - from, i128(0))
  for first in 0..tones.size by group_size {
    invariant every k in 0..to - from { totals[k] == exact_sum(tones.first_items(first), from + k) }

    group = tones[first..min(first + group_size, tones.size)]
    for k, sum in sums_between(group, from, to) { totals[k] += sum }
  }

  totals.map(total => i16(total.clamp(-32_768, 32_767)))
}

// The tones' sums at the positions from `from` up to `to`. They're exact wherever they fit.
pub fn sums_between(tones: [Tone], from: Size, to: Size) -> List<i32> {
  require from <= to

  claim result.size == to - from
  claim every k in 0..to - from { result[k] == i32.wrap(exact_sum(tones, from + k)) }

  var sums = List.filled(to - from, i32(0))
  for done, tone in tones {
    invariant every k in 0..to - from { sums[k] == i32.wrap(exact_sum(tones[..done], from + k)) }

    add_tone(edit sums, from, tone)
  }

  sums
}

// Adds the part of a tone that falls within `sums`, whose first item is at the position `from`.
pub fn add_tone(edit sums: [i32], from: Int, tone: Tone) {
  claim every k in 0..sums.size {
    sums[k] == i32.wrap((old sums)[k] + sample_of(tone, from + k))
  }

  first = max(tone.start, from)
  end = min(tone.end(), from + sums.size)
  if first < end {
    tone.voice().add_to(edit sums[first - from..end - from], first - tone.start)
  }
}
