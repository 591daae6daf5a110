// A short run of the recording, and exactly what the tones so far leave of it.
import cpu/simd512
import ./player { limited }

pub const page_size = 2048

// Nearly every page is *narrow*: the tones' sums can't have reached full scale, so it only keeps
// what's missing. A *wide* one keeps the recording's samples and the sums.
pub type Page {
  peak: i32 where 0 <= it <= 32_768,  // Of the recording.
  sums: List<i32>,                    // Empty in a narrow page.
  samples: [i16; page_size],
}

// Silence follows the recording's last sample.
pub simd fn Page.new(recorded: [i16]) -> Page {
  require recorded.size <= page_size

  var samples = [i16(0); page_size], low = i16(0), high = i16(0)
  samples[..recorded.size].copy_from(recorded)
  for sample in recorded { (low, high) = (min(low, sample), max(high, sample)) }
  Page { peak: max(-i32(low), i32(high)), sums: [], samples }
}

// The sound that's still missing, from the position `at` on.
pub simd fn Page.read(self, at: Size, edit out: [F32]) {
  simd512.enable()
  samples = @samples[at..at + out.size]
  if @sums.is_empty() {
    for n in 0..out.size { out[n] = F32(samples[n]) }
  } else {
    sums = @sums[at..at + out.size]
    for n in 0..out.size { out[n] = F32(i32(samples[n]) - limited(sums[n])) }
  }
}

pub inline fn Page.prefetch(self, at: Size) { @samples.prefetch(at) }

// How far the squared error would fall if a tone's wave were added at `at`. Returns none if the
// page has to be widened first.
pub simd fn Page.gain_of(self, at: Size, wave: [i32]) -> Int? {
  simd512.enable()
  samples = @samples[at..at + wave.size]
  var gain = 0
  if @sums.is_empty() {
    // A tone's samples have 17 bits, so none of this wraps.
    var low = i32(0), high = i32(0)
    for n in 0..wave.size {
      after = i32(samples[n]) -% wave[n]
      gain = gain +% Int(wave[n]) * Int(after +% i32(samples[n]))
      (low, high) = (min(low, after), max(high, after))
    }

    // Each sum is the recording's sample less what's missing.
    return if max(-Int(low), Int(high)) + @peak <= 32_767 { gain } else { none }
  }

  sums = @sums[at..at + wave.size]
  for n in 0..wave.size {
    before = Int(samples[n]) - limited(sums[n])
    after = Int(samples[n]) - limited(Int(sums[n]) + wave[n])
    gain += before * before - after * after
  }

  gain
}

// `sums` has the sums of all the waves that have been added.
pub fn Page.widen(edit self, take sums: List<i32>) {
  require @sums.is_empty(), sums.size == page_size

  for n, sum in sums { @samples[n] = i16(sum + @samples[n]) }
  @sums = sums
}

// Adds a wave that `gain_of` has measured, or the opposite of the last one added. Leaves `wave` as
// the change in what's played, which is less where a sum is held at full scale.
pub simd fn Page.add(edit self, at: Size, edit wave: [i32]) {
  simd512.enable()
  if @sums.is_empty() {
    edit missing = @samples[at..at + wave.size]
    for n in 0..wave.size { missing[n] = missing[n] -% i16.wrap(wave[n]) }  // `gain_of` saw it fit.
  } else {
    for n, edit sum in @sums[at..at + wave.size] {
      before = limited(sum)
      sum += wave[n]
      wave[n] = i32(limited(sum)) - before
    }
  }
}
