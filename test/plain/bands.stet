// The remaining sound at the full sample rate, at half of it, at a quarter and so on. A long, low
// tone has few samples in a deep band, so it's as cheap to look for as a short one.
//
// Sample j of the band at depth d belongs to the recording's position j * 2^d.
import math { pi }
import ./fft

pub const max_depth = 6
pub type Depth = Int where 0 <= it <= max_depth

// A band is faithful up to this many cycles per sample of its own.
pub const passband = 0.39

// Changes are measured in blocks of this many samples.
pub const block_size = 16

// Each band has this much silence on both sides, so that no loop needs a case for its ends, even
// over a frame that starts on the last sample.
const margin = fft.max_size

const tap_count = 8

// The odd taps of a half-band filter, which is a sinc under a Hamming window. The middle tap is a
// half, and the other even ones are zero.
const taps = List.filled_by(tap_count, k => {
  n = F64(2 * k + 1)
  F32((pi * n / 2.0).sin() / (pi * n) * (0.54 + 0.46 * (pi * n / F64(2 * tap_count)).cos()))
})

pub type Bands { padded: List<List<F32>> }

// The sum of the squares of how far a band's samples moved, in each of a run of blocks.
pub data Change { first_block: Size, energies: List<F32> }

pub fn Bands.silent(sample_count: Size) -> Bands {
  Bands {
    padded: List.filled_by(max_depth + 1, depth => {
      List.filled(sample_count.ceil_div(block_size << depth) * block_size + 2 * margin, F32(0))
    }),
  }
}

// A band's samples, and then the silence that follows them.
pub fn Bands.at(self, depth: Depth) -> [F32] { @padded[depth][margin..] }

// A run of a band's samples, which may hang over either end of the recording.
pub fn Bands.window(self, depth: Depth, from: Int, count: Size) -> [F32] {
  @padded[depth][margin + from..margin + from + count]
}

// Replaces the sound from the position `from` on, and returns the change at each depth.
pub fn Bands.write(edit self, from: Size, sound: [F32]) -> List<Change> {
  var first = from - from % block_size, end = (from + sound.size).round_up(block_size)
  var fresh = copy @at(0)[first..end]
  fresh[from - first..from - first + sound.size].copy_from(sound)

  var changes = List<Change>()
  for depth in 0..=max_depth {
    if depth > 0 {
      first = max(first / 2 - block_size, 0)
      first -= first % block_size
      end = min((end / 2 + tap_count).round_up(block_size), @at(depth).size - margin)
      fresh = halved(@padded[depth - 1], margin + 2 * first, end - first)
    }

    energies = overwrite(edit @padded[depth][margin + first..margin + end], fresh)
    changes.push(Change { first_block: first / block_size, energies })
  }

  changes
}

// Filters out the upper half of the frequencies, and returns every second sample from `from` on.
simd fn halved(sound: [F32], from: Size, count: Size) -> List<F32> {
  around = sound[from - 2 * tap_count..from + 2 * (count + tap_count)]
  var odd = List.filled(count + 2 * tap_count, F32(0)), out = List.filled(count, F32(0))
  for j in 0..count + 2 * tap_count { odd[j] = around[2 * j + 1] }
  for j in 0..count { out[j] = 0.5 * around[2 * (j + tap_count)] }
  for k, tap in taps {
    for j in 0..count {
      out[j] += tap * (odd[j + tap_count - 1 - k] + odd[j + tap_count + k])
    }
  }

  out
}

// Returns the energy of the change in each block.
simd fn overwrite(edit sound: [F32], fresh: [F32]) -> List<F32> {
  require sound.size == fresh.size

  var energies = List.filled(sound.size / block_size, F32(0))
  for block in 0..sound.size / block_size {
    var squares = [F32(0); 8]
    for k in 0..8 {
      at = block * block_size + k
      (early, late) = (fresh[at] - sound[at], fresh[at + 8] - sound[at + 8])
      squares[k] = early * early + late * late
    }

    energies[block] = fft.total(squares)
  }

  sound.copy_from(fresh)
  energies
}
