// A short run of the recording, and exactly what the tones so far leave of it.
part proofs/page

import cpu/simd512
import ./player { limited }
import ./residual { Residual, squared_miss }
import ./tone { max_amplitude }

pub const page_size = 2048

// Nearly every page is *narrow*: the tones' sums can't have reached full scale, so it only keeps
// what's missing. A *wide* one keeps the recording's samples and the sums.
pub type Page {
  peak: i32 where 0 <= it <= 32_768,  // Of the recording.
  sums: List<i32>,                    // Empty in a narrow page.
  samples: [i16; page_size],
  pub readonly recorded: ProofOnly<List<i16>>,
}
  claim @recorded.size == page_size and (@sums.is_empty() or @sums.size == page_size)
  claim every n in 0..page_size {
    if @is_wide() {
      @samples[n] == @recorded[n]
    } else {
      -@peak <= @recorded[n] <= @peak and is_16_bits(@sum(n))
    }
  }

pub spec fn Page.is_wide(self) -> Bool { @sums.size > 0 }

// The exact sum of the waves that have been added at n.
pub spec fn Page.sum(self, n: Int) -> Int {
  if @is_wide() {
    Int(@sums.get(n) else 0)
  } else {
    Int(@recorded.get(n) else 0) - (@samples.get(n) else 0)
  }
}

// Whether this is the residual's page that starts at the position `start`.
pub spec fn Page.holds(self, residual: Residual, start: Int) -> Bool {
  opaque

  every n in 0..page_size {
    @recorded.get(n) is some(sample)
      and sample == residual.recorded(start + n)
      and @sum(n) == residual.sum(start + n)
  }
}

pub spec fn is_16_bits(n: Int) -> Bool { -32_768 <= n <= 32_767 }

// Whether the page could keep this sum at n, as it is.
pub spec fn Page.has_room(self, n: Int, sum: Int) -> Bool {
  @is_wide() or (is_16_bits(sum) and is_16_bits(Int(@recorded.get(n) else 0) - sum))
}

// How far the squared error would fall if the first `count` samples of a wave were added at `at`.
pub spec fn Page.exact_gain(self, at: Int, wave: [i32], count: Int) -> Int {
  if count <= 0 { return 0 }
  (recorded, sum) = (Int(@recorded.get(at + count - 1) else 0), @sum(at + count - 1))
  @exact_gain(at, wave, count - 1)
    + squared_miss(recorded, sum)
    - squared_miss(recorded, sum + (wave.get(count - 1) else 0))
}

pub simd fn Page.new(recorded: [i16]) -> Page {
  require recorded.size == page_size

  claim result.recorded == recorded and every n in 0..page_size { result.sum(n) == 0 }

  var samples = [i16(0); page_size], low = i16(0), high = i16(0)
  samples.copy_from(recorded)
  for sample in recorded { (low, high) = (min(low, sample), max(high, sample)) }
  Page { peak: max(-i32(low), i32(high)), sums: [], samples, recorded: proof_only(recorded) }
}

// The recording's samples, before any wave has been added.
pub fn Page.untouched(self) -> [i16] {
  proved require every n in 0..page_size { @sum(n) == 0 }

  claim result == @recorded

  @samples[..]
}

// The sound that's still missing, from the position `at` on.
pub simd fn Page.read(self, at: Size, edit out: [F32]) {
  simd512.enable()
  samples = @samples[at..at + out.size]
  if @sums.is_empty() {
    for n in 0..out.size { out[n] = F32(samples[n]) }
  } else {
    sums = @sums[at..at + out.size]
    for n in 0..out.size { out[n] = F32(i32(samples[n]) - limited(sums[n])) }
  }
}

pub inline fn Page.prefetch(self, at: Size) { @samples.prefetch(at) }

// How far the squared error would fall if a tone's wave were added at `at`. Returns none if the
// page has to be widened first.
pub simd fn Page.gain_of(self, at: Size, wave: [i32]) -> Int? {
  proved require every sample in wave { -max_amplitude <= sample <= max_amplitude }

  claim if result is some(gain) {
    gain == @exact_gain(at, wave, wave.size)
      and every n in 0..wave.size { @has_room(at + n, @sum(at + n) + wave[n]) }
  } else {
    not @is_wide()
  }

  simd512.enable()
  samples = @samples[at..at + wave.size]
  var gain = 0
  if @sums.is_empty() {
    // A tone's samples have 17 bits, so none of this wraps.
    var low = i32(0), high = i32(0)
    for n in 0..wave.size {
      invariant -(n << 34) <= gain <= n << 34
      invariant every k in 0..n { low <= Int(samples[k]) - wave[k] <= high }
      invariant if max(-Int(low), Int(high)) + @peak <= 32_767 { gain == @exact_gain(at, wave, n) }

      proof difference_of_squares(samples[n], wave[n])
      after = i32(samples[n]) -% wave[n]
      gain = gain +% Int(wave[n]) * Int(after +% i32(samples[n]))
      (low, high) = (min(low, after), max(high, after))
      prove if max(-Int(low), Int(high)) + @peak <= 32_767 {
        squared_miss(@recorded[at + n], @sum(at + n)) == Int(samples[n]) * samples[n]
          and squared_miss(@recorded[at + n], @sum(at + n) + wave[n]) == Int(after) * after
      } by {
        miss_in_range(@recorded[at + n], @sum(at + n), samples[n])
      }
    }

    // Each sum is the recording's sample less what's missing.
    return if max(-Int(low), Int(high)) + @peak <= 32_767 { gain } else { none }
  }

  sums = @sums[at..at + wave.size]
  for n in 0..wave.size {
    before = Int(samples[n]) - limited(sums[n])
    after = Int(samples[n]) - limited(Int(sums[n]) + wave[n])
    gain += before * before - after * after
  }

  gain
}

// `sums` has the sums of all the waves that have been added.
pub fn Page.widen(edit self, take sums: List<i32>) {
  require @sums.is_empty(), sums.size == page_size

  proved require every n in 0..page_size { sums[n] == @sum(n) }

  claim @is_wide() and @recorded == old @recorded
  claim every n in 0..page_size { @sum(n) == (old self).sum(n) }

  for n, sum in sums { @samples[n] = i16(sum + @samples[n]) }
  @sums = sums
}

// Adds a wave that `gain_of` has measured. Leaves `wave` as the change in what's played, which is
// less where a sum is held at full scale.
pub simd fn Page.add(edit self, at: Size, edit wave: [i32]) {
  proved require every n in 0..wave.size { @has_room(at + n, @sum(at + n) + wave[n]) }

  claim @recorded == old @recorded
  claim every n in 0..page_size {
    @sum(n) == (old self).sum(n) + ((old wave).get(n - at) else 0)
  }

  simd512.enable()
  if @sums.is_empty() {
    edit missing = @samples[at..at + wave.size]
    for n in 0..wave.size { missing[n] = missing[n] -% i16.wrap(wave[n]) }  // `gain_of` saw it fit.
  } else {
    for n, edit sum in @sums[at..at + wave.size] {
      before = limited(sum)
      sum += wave[n]
      wave[n] = i32(limited(sum)) - before
    }
  }
}
