// The encoder keeps all that it knows about a stretch of the recording together, in a tile. Its
// functions work on any run of tiles, and count positions from the start of the recording.
import ./bank
import ./frames { Frames, Rank }
import ./page { Page, page_size }
import ./tone { SampleCount, Tone }

pub const tile_size = 1 << 15
pub const pages_per_tile = tile_size / page_size

pub data Tile {
  index: Size,
  sample_count: SampleCount = 0,  // Of the whole recording.
  energy: Int,                    // The sum of the squares of its part of the recording.
  pages: List<Page>,
  tones: List<Tone> = [],   // Those that it or its short frames overlap, in the order they came.
  floors: List<Rank> = [],  // For each, the lowest rank that was taken since the tone before it.
  bands: List<F32> = [],
  frames: Frames = Frames {},
}

// The first tile that lists a tone, and the one after the last.
pub fn tiles_near(tone: Tone) -> (Size, Size) {
  (max(tone.start - bank.max_size, 0) / tile_size, (tone.end() + bank.max_size).ceil_div(tile_size))
}

// Adds the tiles that come next in the recording.
pub fn join(edit tiles: List<Tile>, take next: List<Tile>) {
  require tiles.is_empty() or next[0].index == tiles[0].index + tiles.size

  if tiles.is_empty() { tiles = next } else { tiles.append(next) }
}

// A step needs a tile outside the run that it was given.
pub data OutOfReach {}

pub fn check_reach(tiles: [Tile], from: Int, to: Int) {
  start = tiles[0].index * tile_size
  if max(from, 0) < start or to > start + tiles.size * tile_size { fail OutOfReach {} }
}

simd fn Tile.new(index: Size, samples: [i16]) -> Tile {
  require samples.size == tile_size

  pages = List.filled_by(pages_per_tile, page => Page.new(samples.chunk(page, page_size)))
  var energy = 0
  for sample in samples { energy += i32(sample) * i32(sample) }
  Tile { index, energy, pages }
}

// Cuts a recording into tiles as it's read.
pub type Tiler {
  tiles: List<Tile> = [],
  pending: List<i16> = [],
  pub readonly samples: ProofOnly<List<i16>> = proof_only([]),  // All that it has been given.
}
  claim @pending.size < tile_size and @samples.size == @tiles.size * tile_size + @pending.size

pub fn Tiler.new() -> Tiler { Tiler {} }

pub fn Tiler.add(edit self, samples: [i16]) {
  claim @samples == old @samples + samples

  var done: Size = 0
  while done < samples.size {
    invariant done <= samples.size and @samples == old @samples + samples[..done]

    piece = samples[done..].first_items(tile_size - @pending.size)
    @add_to_tile(piece)
    done += piece.size
  }
}

fn Tiler.add_to_tile(edit self, piece: [i16]) {
  require @pending.size + piece.size <= tile_size

  claim @samples == old @samples + piece

  @pending.extend(piece)
  @samples = proof_only(@samples + piece)
  if @pending.size == tile_size {
    @tiles.push(Tile.new(@tiles.size, @pending))
    @pending.clear()
  }
}

// The last tile is all silence, for the frames that hang over the recording's end.
pub fn Tiler.finish(take self) -> List<Tile> {
  sample_count = @tiles.size * tile_size + @pending.size
  @add(List.filled((sample_count.ceil_div(tile_size) + 1) * tile_size - sample_count, i16(0)))
  for edit tile in @tiles { tile.sample_count = sample_count }
  take @tiles
}

pub fn tiles_of(samples: [i16]) -> List<Tile> {
  var tiler = Tiler.new()
  tiler.add(samples)
  tiler.finish()
}

// Cuts the positions from `from` up to `to` at each multiple of `size`. For each piece, `visit`
// gets the multiple that it's in, its offset there, the positions before it and its own count.
pub inline fn each_piece(from: Size, to: Int, size: Size, visit: fn(Size, Size, Size, Size)) {
  require size > 0

  var at = from
  while at < to {
    count = min(size - at % size, to - at)
    visit(at / size, at % size, at - from, count)
    at += count
  }
}
