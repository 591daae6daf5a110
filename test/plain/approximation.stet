// A stream that's being built, and how close it is to the recording. The search only proposes
// tones. This module decides, in exact integers, whether one would help the listener.
import /src/player { exact_sum, heard, limited, sample_of }
import /src/header { Header }
import /src/stream { Stream }
import /src/tone { Tone }
import /src/wav { Recording }

spec fn miss_squared(target: [i16], tones: [Tone], at: Int) -> Int {
  miss = Int(target.get(at) else 0) - heard(tones, at)
  miss * miss
}

// The squared error between the recording and what these tones play.
pub spec fn error_of(target: [i16], tones: [Tone]) -> Int {
  error_before(target, tones, target.size)
}

spec fn error_before(target: [i16], tones: [Tone], end: Int) -> Int {
  if end <= 0 {
    0
  } else {
    error_before(target, tones, end - 1) + miss_squared(target, tones, end - 1)
  }
}

pub spec fn always_improves(target: [i16], tones: [Tone]) -> Bool {
  every count in 0..tones.size {
    error_of(target, tones[..count + 1]) < error_of(target, tones[..count])
  }
}

pub type Approximation {
  pub readonly target: List<i16>,
  pub readonly stream: Stream,
  pub readonly error: Int,  // The sum of the squares of what's missing.
  sums: List<i32>,
}
  claim @stream.header.songs.is_empty()
  claim @target.size == @stream.header.sample_count and @sums.size == @target.size
  claim every at in 0..@sums.size { @sums[at] == exact_sum(@stream.tones, at) }
  claim @error == error_of(@target, @stream.tones)

  // Each tone lowers the squared error of what's played.
  claim always_improves(@target, @stream.tones)

pub fn Approximation.new(take recording: Recording) -> Approximation {
  claim result.target == old recording.samples and result.stream.tones.is_empty()
  claim result.stream.header.rate == old recording.rate

  proof error_of_silence(recording.samples, recording.samples.size)
  Recording { rate, samples } = take recording
  Approximation {
    stream: Stream.new(Header { rate, sample_count: samples.size }),
    error: samples.sum(sample => Int(sample) * Int(sample)),
    sums: List.filled(samples.size, i32(0)),
    target: samples,
  }
}

// A tone that's declined comes with how far it would have lowered the error, if at all.
pub type Verdict = added | declined(Size)

// Adds the tone if it lies inside the recording and lowers the error by more than `least_gain`.
pub fn Approximation.offer(edit self, tone: Tone, least_gain: Size) -> Verdict {
  claim (result is :added)
    == (tone.end() <= @target.size
      and error_of(@target, old @stream.tones) - error_of(@target, old @stream.tones + [tone])
        > least_gain)
  claim @target == old @target and @stream.header == old @stream.header
  claim @stream.tones
    == if result is :added { old @stream.tones + [tone] } else { old @stream.tones }

  if not tone.fits(@stream.header.sample_count) { return :declined(0) }
  voice = tone.voice()
  wave = List.filled_by(tone.length(), n => voice.sample(n))
  gain = gain_of(wave, @target[tone.start..tone.end()], @sums[tone.start..tone.end()])
  proof gain_is_exact(@target, @stream.tones, @sums, tone, wave, @target.size)
  if gain <= least_gain { return :declined(max(gain, 0)) }

  for n, sample in wave { @sums[tone.start + n] += sample }
  @stream.push(tone)
  @error -= gain
  :added
}

// How far the squared error would fall if the wave were added to the sums.
simd fn gain_of(wave: [i32], target: [i16], sums: [i32]) -> Int {
  require target.size == wave.size, sums.size == wave.size

  claim result == gain_before(wave, target, sums, wave.size)

  var gain = 0
  for n in 0..wave.size {
    before = Int(target[n]) - limited(sums[n])
    after = Int(target[n]) - limited(Int(sums[n]) + wave[n])
    gain += before * before - after * after
  }

  gain
}

// The sound that's still missing, at the positions from `from` up to `to`.
pub simd fn Approximation.residual(self, from: Size, to: Size) -> List<F32> {
  (target, sums) = (@target[from..to], @sums[from..to])
  List.filled_by(to - from, n => F32(i32(target[n]) - limited(sums[n])))
}

// The rest of this file is only for the proofs.

spec fn gain_at(wanted: Int, sum: Int, added: Int) -> Int {
  before = wanted - max(-32_768, min(sum, 32_767))
  after = wanted - max(-32_768, min(sum + added, 32_767))
  before * before - after * after
}

spec fn gain_before(wave: [i32], target: [i16], sums: [i32], end: Int) -> Int {
  require end <= wave.size, end <= target.size, end <= sums.size

  if end <= 0 { return 0 }
  gain_before(wave, target, sums, end - 1) + gain_at(target[end - 1], sums[end - 1], wave[end - 1])
}

proof fn error_of_silence(target: [i16], end: Int) {
  require 0 <= end <= target.size

  claim error_before(target, [], end) == target[..end].sum(sample => Int(sample) * Int(sample))

  if end > 0 { error_of_silence(target, end - 1) }
}

// Up to any position, a tone changes the error by what it gains over its own samples.
proof fn gain_is_exact(
  target: [i16],
  tones: [Tone],
  sums: [i32],
  tone: Tone,
  wave: [i32],
  end: Int,
) {
  require sums.size == target.size, tone.end() <= target.size, wave.size == tone.length()
  require every at in 0..sums.size { sums[at] == exact_sum(tones, at) }
  require every n in 0..wave.size { wave[n] == sample_of(tone, tone.start + n) }
  require 0 <= end <= target.size

  claim error_before(target, tones, end) - error_before(target, tones + [tone], end) == gain_before(
    wave,
    target[tone.start..tone.end()],
    sums[tone.start..tone.end()],
    max(0, min(end - tone.start, wave.size)),
  )

  if end > 0 {
    gain_is_exact(target, tones, sums, tone, wave, end - 1)
    prove exact_sum(tones + [tone], end - 1) == sums[end - 1] + sample_of(tone, end - 1)
    prove miss_squared(target, tones, end - 1) - miss_squared(target, tones + [tone], end - 1)
      == gain_at(target[end - 1], sums[end - 1], sample_of(tone, end - 1))
  }
}
