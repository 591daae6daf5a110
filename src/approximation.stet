// A stream that's being built, and how close it is to the recording. The search only proposes
// tones. This module decides, in exact integers, whether one would help the listener.
import ./player { limited }
import ./stream { Header, Stream }
import ./tone { Tone }
import ./wav { Recording }

pub type Approximation {
  pub readonly target: List<i16>,
  pub readonly stream: Stream,
  pub readonly error: Int,  // The sum of the squares of what's missing.
  sums: List<i32>,
}

pub fn Approximation.new(take recording: Recording) -> Approximation {
  Recording { rate, samples } = take recording
  Approximation {
    stream: Stream.new(Header { rate, sample_count: samples.size }),
    error: samples.sum(sample => Int(sample) * Int(sample)),
    sums: List.filled(samples.size, i32(0)),
    target: samples,
  }
}

// A tone that's declined comes with how far it would have lowered the error, if at all.
pub type Verdict = added | declined(Size)

// Adds the tone if it lies inside the recording and lowers the error by more than `least_gain`.
pub fn Approximation.offer(edit self, tone: Tone, least_gain: Size) -> Verdict {
  if not tone.fits(@stream.header.sample_count) { return :declined(0) }
  voice = tone.voice()
  wave = List.filled_by(tone.length(), n => voice.sample(n))
  gain = gain_of(wave, @target[tone.start..tone.end()], @sums[tone.start..tone.end()])
  if gain <= least_gain { return :declined(max(gain, 0)) }

  for n, sample in wave { @sums[tone.start + n] += sample }
  @stream.push(tone)
  @error -= gain
  :added
}

// How far the squared error would fall if the wave were added to the sums.
simd fn gain_of(wave: [i32], target: [i16], sums: [i32]) -> Int {
  require target.size == wave.size, sums.size == wave.size

  var gain = 0
  for n in 0..wave.size {
    before = Int(target[n]) - limited(sums[n])
    after = Int(target[n]) - limited(Int(sums[n]) + wave[n])
    gain += before * before - after * after
  }

  gain
}

// The sound that's still missing, at the positions from `from` up to `to`.
pub simd fn Approximation.residual(self, from: Size, to: Size) -> List<F32> {
  (target, sums) = (@target[from..to], @sums[from..to])
  List.filled_by(to - from, n => F32(i32(target[n]) - limited(sums[n])))
}
