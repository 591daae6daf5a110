// The encoder keeps all that it knows about a stretch of the recording together, in a tile. Its
// functions work on any run of tiles, and count positions from the start of the recording.
import ./bank
import ./frames { Frames, Rank }
import ./page { Page, page_size }
import ./tone { SampleCount, Tone }

pub const tile_size = 1 << 15
pub const pages_per_tile = tile_size / page_size

pub data Tile {
  index: Size,
  sample_count: SampleCount = 0,  // Of the whole recording.
  energy: Int,                    // The sum of the squares of its part of the recording.
  pages: List<Page>,
  tones: List<Tone> = [],   // Those that it or its short frames overlap, in the order they came.
  floors: List<Rank> = [],  // For each, the lowest rank that was taken since the tone before it.
  bands: List<F32> = [],
  frames: Frames = Frames {},
}

// The first tile that lists a tone, and the one after the last.
pub fn tiles_near(tone: Tone) -> (Size, Size) {
  (max(tone.start - bank.max_size, 0) / tile_size, (tone.end() + bank.max_size).ceil_div(tile_size))
}

// A step needs a tile outside the run that it was given.
pub data OutOfReach {}

pub fn check_reach(tiles: [Tile], from: Int, to: Int) {
  start = tiles[0].index * tile_size
  if max(from, 0) < start or to > start + tiles.size * tile_size { fail OutOfReach {} }
}

// Cuts a recording into tiles as it's read.
pub type Tiler { tiles: List<Tile> = [], pending: List<i16> = [] }

pub fn Tiler.new() -> Tiler { Tiler {} }

pub fn Tiler.add(edit self, samples: [i16]) {
  each_piece(@pending.size, @pending.size + samples.size, tile_size, (_, _, done, count) => {
    @pending.extend(samples[done..done + count])
    if @pending.size == tile_size { @close_tile() }
  })
}

simd fn Tiler.close_tile(edit self) {
  @pending.grow_to(tile_size, 0)
  pages = List.filled_by(pages_per_tile, page => Page.new(@pending.chunk(page, page_size)))
  var energy = 0
  for sample in @pending[..tile_size] { energy += i32(sample) * i32(sample) }
  @tiles.push(Tile { index: @tiles.size, energy, pages })
  @pending.clear()
}

// The last tile is all silence, for the frames that hang over the recording's end.
pub fn Tiler.finish(take self) -> List<Tile> {
  sample_count = @tiles.size * tile_size + @pending.size
  if not @pending.is_empty() { @close_tile() }
  @close_tile()
  for edit tile in @tiles { tile.sample_count = sample_count }
  take @tiles
}

pub fn tiles_of(samples: [i16]) -> List<Tile> {
  var tiler = Tiler.new()
  tiler.add(samples)
  tiler.finish()
}

// Cuts the positions from `from` up to `to` at each multiple of `size`. For each piece, `visit`
// gets the multiple that it's in, its offset there, the positions before it and its own count.
pub inline fn each_piece(from: Size, to: Int, size: Size, visit: fn(Size, Size, Size, Size)) {
  require size > 0

  var at = from
  while at < to {
    count = min(size - at % size, to - at)
    visit(at / size, at % size, at - from, count)
    at += count
  }
}
