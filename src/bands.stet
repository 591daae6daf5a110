// The remaining sound at the full sample rate, at half of it, at a quarter and so on. A long, low
// tone has few samples in a deep band, so it's as cheap to look for as a short one.
//
// Sample j of the band at depth d belongs to the recording's position j * 2^d.
import math { pi }
import parallel
import cpu/simd512
import ./approximation { Wave, strip_size }
import ./page { page_size }
import ./rows { Row, fold_pairs, load, minus, pick, plus, row, store, times, width }
import ./tile { Tile, check_reach, each_piece, pages_per_tile, tile_size }
import ./tone { Tone }

pub const max_depth = 6
pub type Depth = Int where 0 <= it <= max_depth

// A band is faithful up to this many cycles per sample of its own.
pub const passband = 0.39

// Changes are measured in blocks of this many samples.
pub const block_size = 16

const tap_count = 8

// The odd taps of a half-band filter, which is a sinc under a Hamming window. The middle tap is a
// half, and the other even ones are zero.
const taps = List.filled_by(tap_count, k => {
  n = F64(2 * k + 1)
  F32((pi * n / 2.0).sin() / (pi * n) * (0.54 + 0.46 * (pi * n / F64(2 * tap_count)).cos()))
})

// A tile's pages are its first band. It has this many samples of a deeper one, which also start at
// this index of its `bands`.
fn samples_per_tile(depth: Depth) -> Size { tile_size >> depth }

// Copies a run of a band's samples, which may hang over either end of the recording.
pub simd fn read(tiles: [Tile], depth: Depth, from: Int, edit out: [F32]) {
  simd512.enable()
  first = tiles[0].index
  silent = (-from).clamp(0, out.size)
  if silent > 0 { out[..silent].fill(0.0) }
  edit heard = out[silent..]
  start = max(from, 0)
  if depth == 0 {
    each_piece(start, start + heard.size, page_size, (index, at, done, count) => {
      page = tiles[index / pages_per_tile - first].pages[index % pages_per_tile]
      page.read(at, edit heard[done..done + count])
    })
  } else {
    each_piece(
      start << depth,
      (start + heard.size) << depth,
      tile_size,
      (index, at, done, count) => {
        band = tiles[index - first].bands[samples_per_tile(depth) + (at >> depth)..]
        heard[done >> depth..(done + count) >> depth].copy_from(band[..count >> depth])
      },
    )
  }
}

// Starts to fetch what `read` would need, as far as it's in this tile.
pub fn prefetch(tile: Tile, depth: Depth, from: Int, count: Size) {
  start = from - tile.index * samples_per_tile(depth)
  (first, end) = (max(start, 0), min(start + count, samples_per_tile(depth)))
  if depth == 0 {
    for at in first..end by 32 { tile.pages[at / page_size].prefetch(at % page_size) }
  } else {
    for at in first..end by 16 { tile.bands.prefetch(samples_per_tile(depth) + at) }
  }
}

// Part of one band, for many reads that are close together.
pub type Excerpt {
  tiles: [Tile],
  pub readonly depth: Depth,
  from: Int = 0,
  samples: List<F32> = [],
}

pub fn Excerpt.new(tiles: [Tile], depth: Depth) -> Excerpt { Excerpt { tiles, depth } }

pub fn Excerpt.window(edit self, from: Size, count: Size) -> edit [F32] fails tile.OutOfReach {
  if from < @from or from + count > @from + @samples.size {
    check_reach(@tiles, from << @depth, (from + count) << @depth)
    low = @tiles[0].index * samples_per_tile(@depth)
    high = low + @tiles.size * samples_per_tile(@depth)
    @from = max(from - count / 4, low)
    @samples.clear()
    @samples.grow_to(min(from + count + count / 2, high) - @from, 0.0)
    read(@tiles, @depth, @from, edit @samples)
  }

  @samples[from - @from..from - @from + count]
}

// The filter needs this many samples on each side of those that it halves.
const margin = 2 * tap_count

// Works out the deeper bands of a whole recording.
pub fn fill(edit tiles: [Tile]) {
  filled = parallel.filled_by(tiles.size, index => bands_of_tile(tiles, index))
  for index, bands in take filled { tiles[index].bands = bands }
}

// Starts with enough of the tile's neighbors to need none of their bands.
fn bands_of_tile(tiles: [Tile], index: Size) -> List<F32> {
  var extra = margin * ((1 << max_depth) - 1), bands = List.filled(tile_size, F32(0))
  var sound = List.filled(tile_size + 2 * extra + 2 * strip_size, F32(0))
  read(tiles, 0, index * tile_size - extra, edit sound[..extra + tile_size])
  if index + 1 < tiles.size {
    read(tiles, 0, (index + 1) * tile_size, edit sound[extra + tile_size..])
  }

  var filter = Filter {}, strip = [F32(0); strip_size]
  for depth in 1..=max_depth {
    extra = (extra - margin) / 2
    count = samples_per_tile(depth)
    for at in 0..count + 2 * extra by strip_size {
      filter.halve(sound[2 * at..], edit strip)
      sound[at..at + strip_size].copy_from(strip)
    }

    from = index * count - extra
    sound[..max(-from, 0)].fill(0.0)
    sound[(band_size(tiles, depth) - from).clamp(0, sound.size)..].fill(0.0)
    bands[count..2 * count].copy_from(sound[extra..extra + count])
  }

  bands
}

// A band is silent after this many samples.
fn band_size(tiles: [Tile], depth: Depth) -> Size {
  tiles[0].sample_count.ceil_div(block_size << depth) * block_size
}

type Filter { odd: [F32; strip_size + margin] = [0.0; strip_size + margin] }

// Filters out the upper half of the frequencies, and keeps every second sample. The sound starts
// with a margin.
simd fn Filter.halve(edit self, sound: [F32], edit strip: [F32; strip_size]) {
  simd512.enable()
  around = sound[..2 * (strip_size + margin)]
  for at in 0..strip_size + margin by width {
    store(edit @odd, at, every_second(around, 2 * at, 1))
  }

  for at in 0..strip_size by width {
    even = every_second(around, 2 * at + margin, 0)
    var sum = row(k => 0.5 * even[k])
    for tap in 0..tap_count {
      pair = plus(load(@odd, at + tap_count - 1 - tap), load(@odd, at + tap_count + tap))
      sum = row(k => sum[k] + taps[tap] * pair[k])
    }

    store(edit strip, at, sum)
  }
}

inline fn every_second(sound: [F32], at: Size, first: Size) -> Row {
  pick(load(sound, at), load(sound, at + width), k => 2 * k + first)
}

// The sum of the squares in each block from `first` up to `end`.
pub type Energies { pub readonly first: Size, pub readonly end: Size, padded: List<F32> }

// Blocks of zero on each side, which are enough for any row of frames that overlaps the others.
const padding = 192

fn Energies.new(from: Size, to: Size) -> Energies {
  (first, end) = (from / block_size, to.ceil_div(block_size))
  Energies { first, end, padded: List.filled(end - first + 2 * padding, F32(0)) }
}

// The energies from this block on.
pub fn Energies.from(self, block: Int) -> [F32] { @padded[block - @first + padding..] }

// Measures the strip that starts at the position `at`, given a way to get each of its blocks.
inline fn Energies.measure(edit self, at: Size, block: fn(Int) -> Row) {
  var sums = [[F32(0); width]; width]
  for index in 0..width {
    samples = block(index)
    sums[index] = times(samples, samples)
  }

  for index in 0..8 {
    sums[index] = fold_pairs(sums[2 * index], sums[2 * index + 1], 8)
  }

  for index in 0..4 {
    sums[index] = fold_pairs(sums[2 * index], sums[2 * index + 1], 4)
  }

  for index in 0..2 {
    sums[index] = fold_pairs(sums[2 * index], sums[2 * index + 1], 2)
  }

  store(edit @padded, at / block_size - @first + padding, fold_pairs(sums[0], sums[1], 1))
}

// Of whole strips of sound, counting from its start.
pub simd fn Energies.of(sound: [F32]) -> Energies {
  var energies = Energies.new(0, sound.size)
  for at in 0..sound.size by strip_size {
    strip = sound[at..at + strip_size]
    energies.measure(at, block => load(strip, block * width))
  }

  energies
}

// Of the remaining sound from `from` up to `to`.
pub simd fn loudness(tiles: [Tile], from: Size, to: Size) -> Energies {
  simd512.enable()
  var energies = Energies.new(from, to), strip = [F32(0); strip_size]
  for at in from - from % strip_size..min(to, tiles[0].sample_count) by strip_size {
    read(tiles, 0, at, edit strip)
    energies.measure(at, block => load(strip, block * width))
  }

  energies
}

// Brings the deeper bands up to date with a tone's wave, and returns how far each band has moved.
pub simd fn refresh(edit tiles: [Tile], tone: Tone, wave: Wave) -> List<Energies> {
  simd512.enable()
  var change = Energies.new(tone.start, tone.end())
  for at in 0..wave.samples.size by strip_size {
    strip = wave.samples[at..at + strip_size]
    change.measure(wave.from + at, block => row(k => F32(strip[block * width + k])))
  }

  var changes: List<Energies> = [change]
  for depth in 1..=max_depth {
    above = changes[depth - 1]
    from = max(above.first * block_size / 2 - block_size, 0)
    to = min(above.end * block_size / 2 + tap_count, band_size(tiles, depth))
    changes.push(refresh_band(edit tiles, depth, from, to))
  }

  changes
}

simd fn refresh_band(edit tiles: [Tile], depth: Depth, from: Size, to: Size) -> Energies {
  require depth > 0

  simd512.enable()
  (first, size) = (tiles[0].index, band_size(tiles, depth))
  var change = Energies.new(from, to), filter = Filter {}
  var sound = [F32(0); 2 * (strip_size + margin)], fresh = [F32(0); strip_size]
  for at in from - from % strip_size..to by strip_size {
    index = (at << depth) / tile_size - first
    place = samples_per_tile(depth) + (at & (samples_per_tile(depth) - 1))
    for block in 0..width {
      tiles[index].bands.prefetch(place + strip_size + block * width)
    }

    read(tiles, depth - 1, 2 * at - margin, edit sound)
    filter.halve(sound, edit fresh)
    if at + strip_size > size { fresh[size - at..].fill(0.0) }

    edit strip = tiles[index].bands[place..place + strip_size]
    change.measure(at, block => {
      (before, after) = (load(strip, block * width), load(fresh, block * width))
      store(edit strip, block * width, after)
      minus(after, before)
    })
  }

  change
}
