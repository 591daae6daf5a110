// Why a tile only needs the tones that it lists, and why a new one holds its recording.
part of tile

// A tile lists every tone that sounds in it.
pub proof fn sum_of_near(tones: [Tone], index: Int, at: Int) {
  require index * tile_size <= at < (index + 1) * tile_size

  claim exact_sum(near(tones, index), at) == exact_sum(tones, at)
}

// A tile doesn't depend on the tones that it doesn't list.
pub proof fn holds_alike(tile: Tile, a: Residual, b: Residual) {
  require tile.holds(a),
    a.recording == b.recording,
    near(a.tones, tile.index) == near(b.tones, tile.index)

  claim tile.holds(b)

  prove every at in tile.index * tile_size..(tile.index + 1) * tile_size {
    a.sum(at) == b.sum(at) and a.recorded(at) == b.recorded(at)
  } by {
    sum_of_near(a.tones, tile.index, at)
    sum_of_near(b.tones, tile.index, at)
  }
}

proof fn new_tile_holds(tile: Tile, samples: [i16], padded: [i16]) {
  require tile.is_new(padded, tile.index * tile_size), tile.sample_count == samples.size
  require (tile.index + 1) * tile_size <= padded.size
  require every at in 0..padded.size { padded[at] == (samples.get(at) else 0) }

  claim tile.holds(unplayed(samples))
}
