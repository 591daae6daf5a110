// A stream that's being built, and how close it is to the recording. The search only proposes
// tones. This module decides, in exact integers, whether one would help the listener.
import ./player { limited }
import ./stream { Header, Stream }
import ./tone { Tone }
import ./wav { Recording }

pub type Approximation {
  pub readonly target: List<i16>,
  pub readonly stream: Stream,
  pub readonly error: Int,  // The sum of the squares of what's missing.
  sums: List<i32>,
}

pub fn Approximation.new(take recording: Recording) -> Approximation {
  Recording { rate, samples } = take recording
  Approximation {
    stream: Stream.new(Header { rate, sample_count: samples.size }),
    error: samples.sum(sample => Int(sample) * Int(sample)),
    sums: List.filled(samples.size, i32(0)),
    target: samples,
  }
}

// Adds the tone if it lies inside the recording and lowers the error, and says whether it did.
pub fn Approximation.try_add(edit self, tone: Tone) -> Bool {
  if not tone.fits(@stream.header.sample_count) { return false }
  voice = tone.voice()
  wave = List.filled_by(tone.length(), n => voice.sample(n))
  gain = gain_of(wave, @target[tone.start..tone.end()], @sums[tone.start..tone.end()])
  if gain <= 0 { return false }

  for n, sample in wave { @sums[tone.start + n] += sample }
  @stream.push(tone)
  @error -= gain
  true
}

// How far the squared error would fall if the wave were added to the sums.
simd fn gain_of(wave: [i32], target: [i16], sums: [i32]) -> Int {
  require target.size == wave.size, sums.size == wave.size

  var gain = 0
  for n in 0..wave.size {
    before = Int(target[n]) - limited(sums[n])
    after = Int(target[n]) - limited(Int(sums[n]) + wave[n])
    gain += before * before - after * after
  }

  gain
}

// Writes the sound that's still missing, from the position `from` on.
pub simd fn Approximation.write_residual(self, from: Size, edit out: [F32]) {
  target = @target[from..from + out.size]
  sums = @sums[from..from + out.size]
  for n in 0..out.size { out[n] = F32(i32(target[n]) - limited(sums[n])) }
}
