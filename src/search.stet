// Finds the frame of the dictionary that best matches the remaining sound.
//
// Every frame is scored once. After that, a change to the sound only touches the frames that it
// overlaps. Even those aren't scored again right away: each is marked as stale and raised by a
// share of what it could have gained, and is only scored if that brings it to the top.
import parallel
import ./bands { Energies, block_size }
import ./dictionary { Spectrum, hops_per_frame, scales }
import ./draft { Draft }
import ./frames { Frame, Frames, Rank, frame_of, frames_per_tile, score_of }
import ./tile { Tile, each_piece }

// Works out a whole recording's bands and scores.
pub fn prepare(edit tiles: [Tile]) {
  bands.fill(edit tiles)
  scored = parallel.filled_by(tiles.size, index => first_scores(tiles, index))
  for index, frames in take scored { tiles[index].frames = frames }
}

fn first_scores(tiles: [Tile], tile: Size) -> Frames {
  var frames = Frames.new(), spectrum = Spectrum.new()
  for index, scale in scales {
    first = Frame { scale: index, number: tile * frames_per_tile(index) }
    count =
      (scale.frame_count(tiles[0].sample_count) - first.number).clamp(0, frames_per_tile(index))
    frames.scores.update(first.slot(), count, (edit scores) => {
      for k, edit score in scores { score = scale.score(tiles, first.number + k, edit spectrum) }
    })
  }

  frames
}

// A search in one run of tiles, which is passed to each method.
pub type Search {
  ranks: List<Rank>,  // A binary tree, whose leaves are the tiles' tops and whose root is item 1.
  spectrum: Spectrum,
  caution: F32,
}

// A frame, the best tone in it, and about how far that tone would lower the squared error.
pub type Match {
  frame: Frame,
  pub readonly draft: Draft,
  pub readonly depth: bands.Depth,
  pub readonly gain: F64,
}

// `caution` is that share. At 1, the search always finds the very best frame. But subtracting a
// good match lowers nearly every score around it, so far less will do.
pub fn Search.new(tiles: [Tile], caution: F32) -> Search {
  var search = Search {
    ranks: List.filled(2 * tiles.size, u64(0)),
    spectrum: Spectrum.new(),
    caution,
  }

  for place in 0..tiles.size { search.rerank(tiles, place) }
  search
}

fn Search.rerank(edit self, tiles: [Tile], place: Size) {
  var node = tiles.size + place, rank = tiles[place].frames.top(tiles[place].index)
  while node > 0 {
    @ranks[node] = rank
    (rank, node) = (max(rank, @ranks[node ^ 1]), node / 2)
  }
}

// Returns none if no frame could lower the squared error by even 1.
pub fn Search.best(edit self, edit tiles: [Tile]) -> Match? {
  loop {
    (score, frame) = (score_of(@ranks[1]), frame_of(@ranks[1]))
    if score < 1.0 { return none }
    (scale, place) = (scales[frame.scale], frame.tile() - tiles[0].index)
    if tiles[place].frames.states[frame.slot()] is :fresh {
      draft = scale.best_match(tiles, frame.number, edit @spectrum)
      return Match { frame, draft, depth: scale.depth, gain: F64(score).powi(2) }
    }

    @set(edit tiles, frame, scale.score(tiles, frame.number, edit @spectrum), :fresh)
  }
}

fn Search.set(edit self, edit tiles: [Tile], frame: Frame, score: F32, state: frames.State) {
  place = frame.tile() - tiles[0].index
  tiles[place].frames.scores.set(frame.slot(), score)
  tiles[place].frames.states[frame.slot()] = state
  @rerank(tiles, place)
}

// Ranks a match by what it turned out to be worth, until the sound in its frame changes.
pub fn Search.demote(edit self, edit tiles: [Tile], found: Match, gain: Size) {
  @set(edit tiles, found.frame, F32(gain).sqrt(), :fresh)
}

// Takes account of how far each band has moved.
pub simd fn Search.mark_stale(edit self, edit tiles: [Tile], changes: [Energies]) {
  first_tile = tiles[0].index
  var low = tiles.size, high = 0
  for index, scale in scales {
    change = changes[scale.depth]
    (first, end) = frames_over(scale, change, tiles[0].sample_count)
    rises = scale.limits(change, first, end - first, @caution)
    each_piece(first, end, frames_per_tile(index), (tile, _, done, count) => {
      edit frames = tiles[tile - first_tile].frames
      slot = Frame { scale: index, number: first + done }.slot()
      amounts = rises[done..done + count]
      frames.scores.update(slot, count, (edit scores) => {
        for k in 0..count { scores[k] += amounts[k] }
      })

      frames.states[slot..slot + count].fill(:stale)
      (low, high) = (min(low, tile - first_tile), max(high, tile - first_tile))
    })
  }

  for place in low..=high { @rerank(tiles, place) }
}

// The first frame that overlaps a change, and the one after the last. Frame k starts at hop k,
// counting from the one before the recording.
fn frames_over(scale: dictionary.Scale, change: Energies, sample_count: Size) -> (Size, Size) {
  blocks_per_hop = scale.hop() / block_size
  first = max(change.first / blocks_per_hop + 2 - hops_per_frame, 0)
  (first, min(change.end.ceil_div(blocks_per_hop) + 1, scale.frame_count(sample_count)))
}
