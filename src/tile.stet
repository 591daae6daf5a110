// The encoder keeps all that it knows about a stretch of the recording together, in a tile. Its
// functions work on any run of tiles, and count positions from the start of the recording.
part proofs/tile

import ./bank
import ./frames { Frames, Rank }
import ./page { Page, page_size }
import ./player { exact_sum }
import ./residual { Residual, energy_of, error_of_silence, unplayed }
import ./tone { SampleCount, Tone }

pub const tile_size = 1 << 15
pub const pages_per_tile = tile_size / page_size

pub data Tile {
  index: Size,
  sample_count: SampleCount = 0,         // Of the whole recording.
  energy: Int where 0 <= it <= 1 << 45,  // The sum of the squares of its part of the recording.
  pages: List<Page>,
  tones: List<Tone> = [],   // Those that it or its short frames overlap, in the order they came.
  floors: List<Rank> = [],  // For each, the lowest rank that was taken since the tone before it.
  bands: List<F32> = [],
  frames: Frames = Frames {},
}

// The first tile that lists a tone, and the one after the last.
pub fn tiles_near(tone: Tone) -> (Size, Size) {
  (max(tone.start - bank.max_size, 0) / tile_size, (tone.end() + bank.max_size).ceil_div(tile_size))
}

pub spec fn is_near(tone: Tone, index: Int) -> Bool {
  tiles_near(tone).0 <= index < tiles_near(tone).1
}

// The tones that the tile with this index lists.
pub spec fn near(tones: [Tone], index: Int) -> [Tone] { tones.filter(tone => is_near(tone, index)) }

pub spec fn Tile.page_start(self, page: Int) -> Int { @index * tile_size + page * page_size }

// Whether the tile has exactly its part of the residual. Its bands and frames only guide the
// search.
pub spec fn Tile.holds(self, residual: Residual) -> Bool {
  @sample_count == residual.recording.size
    and @tones == near(residual.tones, @index)
    and @pages.size == pages_per_tile
    and every p in 0..pages_per_tile { @pages[p].holds(residual, @page_start(p)) }
}

// The same, of a run of neighbors.
pub spec fn hold(tiles: [Tile], residual: Residual) -> Bool {
  tiles.size > 0 and every k in 0..tiles.size {
    tiles[k].index == tiles[0].index + k and tiles[k].holds(residual)
  }
}

// Whether a run has every tile that lists this tone.
pub spec fn surround(tiles: [Tile], tone: Tone) -> Bool {
  tiles.size > 0
    and tiles[0].index <= tiles_near(tone).0
    and tiles_near(tone).1 <= tiles[0].index + tiles.size
}

// Whether two runs have the same tiles, with the same tones, whatever their pages have.
pub spec fn same_lists(tiles: [Tile], others: [Tile]) -> Bool {
  tiles.size == others.size and every k in 0..tiles.size {
    tiles[k].index == others[k].index
      and tiles[k].sample_count == others[k].sample_count
      and tiles[k].tones == others[k].tones
      and tiles[k].pages.size == others[k].pages.size
  }
}

// Adds the tiles that come next in the recording.
pub fn join(edit tiles: List<Tile>, take next: List<Tile>) {
  require tiles.is_empty() or next[0].index == tiles[0].index + tiles.size

  claim identical(tiles, old tiles + next)

  if tiles.is_empty() { tiles = next } else { tiles.append(next) }
}

// A step needs a tile outside the run that it was given.
pub data OutOfReach {}

pub fn check_reach(tiles: [Tile], from: Int, to: Int) {
  start = tiles[0].index * tile_size
  if max(from, 0) < start or to > start + tiles.size * tile_size { fail OutOfReach {} }
}

// Whether it has the samples from `from` on, and no tones yet.
spec fn Tile.is_new(self, samples: [i16], from: Int) -> Bool {
  @tones.is_empty() and @pages.size == pages_per_tile and every p in 0..pages_per_tile {
    every n in 0..page_size {
      @pages[p].sum(n) == 0 and @pages[p].recorded.get(n) == samples.get(from + p * page_size + n)
    }
  }
}

simd fn Tile.new(index: Size, samples: [i16]) -> Tile {
  require samples.size == tile_size

  claim result.index == index and result.is_new(samples, 0)
  claim result.energy == energy_of(samples)

  pages = List.filled_by(pages_per_tile, page => Page.new(samples.chunk(page, page_size)))
  var energy = 0
  for sample in samples { energy += i32(sample) * i32(sample) }
  Tile { index, energy, pages }
}

// Cuts a recording into tiles as it's read.
pub type Tiler {
  tiles: List<Tile> = [],
  pending: List<i16> = [],
  pub readonly samples: ProofOnly<List<i16>> = proof_only([]),  // All that it has been given.
}
  claim @pending.size < tile_size and @samples.size == @tiles.size * tile_size + @pending.size
  claim @pending == @samples[@tiles.size * tile_size..]
  claim every k, tile in @tiles { tile.index == k and tile.is_new(@samples, k * tile_size) }
  claim @tiles.sum(tile => tile.energy) == energy_of(@samples[..@tiles.size * tile_size])

pub fn Tiler.new() -> Tiler {
  claim result.samples.is_empty()

  Tiler {}
}

pub fn Tiler.add(edit self, samples: [i16]) {
  claim @samples == old @samples + samples

  var done: Size = 0
  while done < samples.size {
    piece = samples[done..].first_items(tile_size - @pending.size)
    @add_to_tile(piece)
    done += piece.size
  }
}

fn Tiler.add_to_tile(edit self, piece: [i16]) {
  require @pending.size + piece.size <= tile_size

  claim @samples == old @samples + piece

  @pending.extend(piece)
  @samples = proof_only(@samples + piece)
  if @pending.size == tile_size {
    @tiles.push(Tile.new(@tiles.size, @pending))
    @pending.clear()
  }
}

// A whole recording in tiles, with no tones yet.
pub type Tiled {
  pub readonly tiles: List<Tile>,
  pub readonly energy: Int,  // The sum of the squares of its samples.
  pub readonly samples: ProofOnly<List<i16>>,
}
  claim hold(@tiles, unplayed(@samples))
  claim @tiles[0].index == 0
  claim @energy == unplayed(@samples).error()

pub fn Tiled.sample_count(self) -> SampleCount {
  claim result == @samples.size

  @tiles[0].sample_count
}

pub fn Tiled.samples_between(self, from: Size, to: Size) -> List<i16> {
  require from <= to <= @sample_count()

  claim result == @samples[from..to]

  var samples = List<i16>()
  while samples.size < to - from {
    invariant samples.size <= to - from and samples == @samples[from..from + samples.size]

    at = from + samples.size
    (tile, number) = (@tiles[at / tile_size], at % tile_size / page_size)
    page = tile.pages[number]
    prove page.holds(unplayed(@samples), tile.page_start(number))
    samples.extend(page.untouched()[at % page_size..].first_items(to - at))
  }

  samples
}

pub fn Tiled.into_tiles(take self) -> List<Tile> { take @tiles }

// The last tile is all silence, for the frames that hang over the recording's end.
pub fn Tiler.finish(take self) -> Tiled {
  claim result.samples == @samples

  samples: ProofOnly<List<i16>> = @samples
  sample_count = @tiles.size * tile_size + @pending.size
  silence = List.filled((sample_count.ceil_div(tile_size) + 1) * tile_size - sample_count, i16(0))
  @add(silence)
  proof error_of_silence(samples, samples.size)
  prove @samples[..@tiles.size * tile_size] == samples + silence
  energy = @tiles.sum(tile => tile.energy)
  prove energy == energy_of(samples)
  spec padded = @samples
  var tiles = take @tiles
  for edit tile in tiles { tile.sample_count = sample_count }
  prove every k in 0..tiles.size { tiles[k].holds(unplayed(samples)) } by {
    new_tile_holds(tiles[k], samples, padded)
  }

  Tiled { tiles, energy, samples }
}

pub fn tiles_of(samples: [i16]) -> Tiled {
  claim result.samples == samples

  var tiler = Tiler.new()
  tiler.add(samples)
  tiler.finish()
}

// Cuts the positions from `from` up to `to` at each multiple of `size`. For each piece, `visit`
// gets the multiple that it's in, its offset there, the positions before it and its own count.
pub inline fn each_piece(from: Size, to: Int, size: Size, visit: fn(Size, Size, Size, Size)) {
  require size > 0

  var at = from
  while at < to {
    count = min(size - at % size, to - at)
    visit(at / size, at % size, at - from, count)
    at += count
  }
}
