// Finds the frame of the dictionary that best matches the remaining sound.
//
// The result is as if every frame were scored once. After that, a change to the sound only touches
// the frames that it overlaps. Even those aren't scored again right away: each is marked as stale
// and raised by a share of what it could have gained, and is only scored if that brings it to the
// top.
//
// Most frames are short, and few of those ever win. So the frames of the first band start *asleep*,
// ranked by a cheap upper limit on their true score. One that reaches the top even by its true
// score is woken, by replaying its past. It then has just the score that it would have had all
// along.
import parallel
import cpu/simd512
import ./bands { Energies, block_size }
import ./dictionary { Workspace, hops_per_frame, max_frame_size, scales }
import ./draft { Draft }
import ./frames {
  Frame, Frames, Rank, Revision, State, frame_at, frame_of, frames_per_tile, score_of,
}
import ./player { add_tone, limited }
import ./rows { higher }
import ./tile { Tile, check_reach, each_piece, tile_size, tiles_near }
import ./tone { Tone }

// A limit is raised by this factor, which is far more than rounding could add to a score.
const slack: F32 = 1.001

// Works out a whole recording's bands and scores.
pub fn prepare(edit tiles: [Tile]) {
  bands.fill(edit tiles)
  scored = parallel.filled_by(tiles.size, index => first_scores(tiles, index))
  for index, frames in take scored { tiles[index].frames = frames }
}

fn first_scores(tiles: [Tile], tile: Size) -> Frames {
  var frames = Frames.new(), workspace = Workspace.new()
  loudness = loudness_around(tiles, tile * tile_size, (tile + 1) * tile_size)
  for index, scale in scales {
    first = Frame { scale: index, number: tile * frames_per_tile(index) }
    count =
      (scale.frame_count(tiles[0].sample_count) - first.number).clamp(0, frames_per_tile(index))
    frames.scores.update(first.slot(), count, (edit scores) => {
      if scale.depth == 0 {
        scores.copy_from(scale.limits(loudness, first.number, count, slack))
      } else {
        for k, edit score in scores { score = scale.score(tiles, first.number + k, edit workspace) }
      }
    })

    if scale.depth == 0 {
      frames.states[first.slot()..first.slot() + count].fill(:bounded)
    }
  }

  frames.find_best_known()
  frames
}

// Covers every frame of the first band that overlaps these positions.
fn loudness_around(tiles: [Tile], from: Size, to: Size) -> Energies {
  bands.loudness(tiles, max(from - max_frame_size, 0), to + max_frame_size)
}

// What would become of each of a tile's frames that ranks at or above the bar.
pub fn preview(tiles: [Tile], tile: Size, bar: F32) -> List<Revision> {
  frames = tiles[tile].frames
  var revisions = List<Revision>(), workspace = Workspace.new()
  frames.scores.each_from(bar, (slot, _) => {
    revisions.push(revise(tiles, frame_at(tile, slot), frames.states[slot], bar, edit workspace))
    bar
  })

  revisions.sort_by(revision => revision.frame.slot())
  revisions
}

// Scores a frame, unless it's asleep and a cheaper limit puts it under the bar.
fn revise(
  tiles: [Tile],
  frame: Frame,
  state: State,
  bar: F32,
  edit workspace: Workspace,
) -> Revision {
  scale = scales[frame.scale]
  if state.is_asleep() {
    limit = scale.limit(tiles, frame.number, edit workspace) * slack
    if limit < bar { return Revision { frame, score: limit, state: :bounded } }
  }

  score = scale.score(tiles, frame.number, edit workspace)

  // A sleeping frame that no tone has overlapped has no past to replay, so it wakes for nothing.
  from = scale.frame_start(frame.number)
  past = tiles[frame.tile() - tiles[0].index].tones
  sleeps_on = state.is_asleep() and past.any(tone => tone.overlaps(from, from + scale.size))
  Revision { frame, score, state: if sleeps_on { :measured } else { :fresh } }
}

// The scores and states that a search has overwritten, in runs of neighbors.
pub type Journal {
  runs: List<(Frame, Size)> = [],
  scores: List<F32> = [],
  states: List<State> = [],
}

pub fn Journal.new() -> Journal { Journal {} }

fn Journal.note(edit self, frames: Frames, first: Frame, count: Size) {
  @runs.push((first, count))
  @scores.extend(frames.scores.scores[first.slot()..first.slot() + count])
  @states.extend(frames.states[first.slot()..first.slot() + count])
}

pub fn Journal.undo(self, edit tiles: [Tile]) {
  var end = @scores.size
  for (first, count) in reverse @runs {
    edit frames = tiles[first.tile() - tiles[0].index].frames
    frames.scores.update(
      first.slot(),
      count,
      (edit scores) => scores.copy_from(@scores[end - count..end]),
    )
    frames.states[first.slot()..first.slot() + count].copy_from(@states[end - count..end])
    end -= count
  }
}

// A search in one run of tiles, which is passed to each method.
pub type Search {
  ranks: List<Rank>,  // A binary tree, whose leaves are the tiles' tops and whose root is item 1.
  floor: Rank,  // The lowest that has been taken since the last tone.
  floors: List<Rank>,  // For each tile, the lowest between its own last tone and that one.
  pub readonly lowest: Rank = u64.max_value(),  // Of all that have been taken.
  journal: Journal = Journal {},
  is_changed: List<Bool>,  // For each tile, whether its best known score may be gone.
  workspace: Workspace,
  caution: F32,
  bar: F32,
}

// A frame, the best tone in it, and about how far that tone would lower the squared error.
pub type Match {
  frame: Frame,
  pub readonly draft: Draft,
  pub readonly depth: bands.Depth,
  pub readonly gain: F64,
}

// `caution` is that share. At 1, the search always finds the very best frame. But subtracting a
// good match lowers nearly every score around it, so far less will do.
pub fn Search.new(tiles: [Tile], caution: F32, bar: F32 = 1.0) -> Search {
  var search = Search {
    ranks: List.filled(2 * tiles.size, u64(0)),
    floor: u64.max_value(),
    floors: List.filled(tiles.size, u64.max_value()),
    workspace: Workspace.new(),
    is_changed: List.filled(tiles.size, false),
    caution,
    bar,
  }

  for tile in tiles { tile.frames.prefetch_from(bar) }
  for place in 0..tiles.size { search.rerank(tiles, place) }
  search
}

fn Search.rerank(edit self, tiles: [Tile], place: Size) {
  tile = tiles[place]
  var node = tiles.size + place, rank = u64(0)
  if tile.frames.scores.highest >= @bar {
    rank = tile.frames.top(tile.index)
    frame = frame_of(rank)
    scale = scales[frame.scale]
    tile.frames.states.prefetch(frame.slot())
    bands.prefetch(tile, scale.depth, scale.frame_start(frame.number), scale.size)
  }

  while node > 0 {
    @ranks[node] = rank
    (rank, node) = (max(rank, @ranks[node ^ 1]), node / 2)
  }
}

pub fn Search.finish(take self, edit tiles: [Tile]) -> Journal {
  for place, edit tile in tiles {
    if @is_changed[place] { tile.frames.find_best_known() }
  }

  take @journal
}

// Returns none if no frame reaches the bar.
pub fn Search.best(edit self, edit tiles: [Tile]) -> Match? {
  loop {
    score = score_of(@ranks[1])
    if score < @bar { return none }
    frame = frame_of(@ranks[1])
    @floor = min(@floor, @ranks[1])
    @lowest = min(@lowest, @floor)
    scale = scales[frame.scale]
    frames = tiles[frame.tile() - tiles[0].index].frames
    state = frames.states[frame.slot()]
    if frames.foreseen_for(frame) is some(revision) {
      @set(edit tiles, revision)
      continue
    }

    from = scale.frame_start(frame.number) * (1 << scale.depth)
    check_reach(tiles, from, from + (scale.size << scale.depth))
    revision = match state {
      :fresh => {
        draft = scale.best_match(tiles, frame.number, edit @workspace)
        return Match { frame, draft, depth: scale.depth, gain: F64(score).powi(2) }
      }
      :measured => @wake(tiles, frame)
      :stale | :bounded => revise(tiles, frame, state, @bar, edit @workspace)
    }

    @set(edit tiles, revision)
  }
}

// Starts from the recording, and takes a sleeping frame through each tone that has overlapped it.
simd fn Search.wake(edit self, tiles: [Tile], frame: Frame) -> Revision {
  scale = scales[frame.scale]
  tile = tiles[frame.tile() - tiles[0].index]
  from = scale.frame_start(frame.number)
  var sound = [F32(0); max_frame_size], change = [F32(0); max_frame_size]
  var sums = [i32(0); max_frame_size]
  bands.read(tiles, 0, from, edit sound[..scale.size])
  for tone in tile.tones { add_tone(edit sums[..scale.size], from, tone) }
  for n in 0..max_frame_size { sound[n] += F32(limited(sums[n])) }
  recorded = sound
  sums.fill(0)

  var score = scale.score_sound(sound, edit @workspace.spectrum), state = State.fresh
  var floor = u64.max_value()
  for index, tone in tile.tones {
    floor = min(floor, tile.floors[index])
    if not tone.overlaps(from, from + scale.size) { continue }
    if state is :stale and frame.rank(score) > floor {
      score = scale.score_sound(sound, edit @workspace.spectrum)
    }

    add_tone(edit sums[..scale.size], from, tone)
    for n in 0..max_frame_size {
      left = recorded[n] - F32(limited(sums[n]))
      (change[n], sound[n]) = (left - sound[n], left)
    }

    score += scale.limits(Energies.of(change), 1, 1, @caution)[0]
    (state, floor) = (State.stale, u64.max_value())
  }

  Revision { frame, score, state }
}

fn Search.set(edit self, edit tiles: [Tile], revision: Revision) {
  (place, slot) = (revision.frame.tile() - tiles[0].index, revision.frame.slot())
  edit frames = tiles[place].frames
  @journal.note(frames, revision.frame, 1)
  if frames.states[slot].is_known() { @is_changed[place] = true }
  if revision.state.is_known() {
    frames.best_known = higher(frames.best_known, revision.score)
  }

  frames.scores.set(slot, revision.score)
  frames.states[slot] = revision.state
  @rerank(tiles, place)
}

// Ranks a match by what it turned out to be worth, until the sound in its frame changes.
pub fn Search.demote(edit self, edit tiles: [Tile], found: Match, gain: Size) {
  @set(edit tiles, Revision { frame: found.frame, score: F32(gain).sqrt(), state: :fresh })
}

// Takes account of a tone, given how far it has moved each band.
pub fn Search.mark_stale(edit self, edit tiles: [Tile], tone: Tone, changes: [Energies]) {
  @note_floors(edit tiles, tone)
  loudness = loudness_around(tiles, tone.start, tone.end())
  first_tile = tiles[0].index
  var low = tiles.size, high = 0
  for index, scale in scales {
    change = changes[scale.depth]
    (first, end) = frames_over(scale, change, tiles[0].sample_count)
    rises = scale.limits(change, first, end - first, @caution)
    limits = if scale.depth == 0 { scale.limits(loudness, first, end - first, slack) } else { [] }
    each_piece(first, end, frames_per_tile(index), (tile, _, done, count) => {
      edit frames = tiles[tile - first_tile].frames
      frame = Frame { scale: index, number: first + done }
      @journal.note(frames, frame, count)
      slot = frame.slot()
      if scale.depth == 0 {
        raise_or_bound(edit frames, slot, rises[done..done + count], limits[done..], @caution)
      } else {
        raise(edit frames, slot, rises[done..done + count])
      }

      (low, high) = (min(low, tile - first_tile), max(high, tile - first_tile))
    })
  }

  for place in low..=high {
    tiles[place].frames.foreseen.clear()
    @is_changed[place] = true
    @rerank(tiles, place)
  }
}

fn Search.note_floors(edit self, edit tiles: [Tile], tone: Tone) {
  latest = replace(edit @floor, u64.max_value())
  for edit floor in @floors { floor = min(floor, latest) }
  (first, end) = tiles_near(tone)
  for place in first - tiles[0].index..end - tiles[0].index {
    tiles[place].floors.push(replace(edit @floors[place], u64.max_value()))
  }
}

simd fn raise(edit frames: Frames, slot: Size, rises: [F32]) {
  frames.scores.update(slot, rises.size, (edit scores) => {
    for k in 0..rises.size { scores[k] += rises[k] }
  })

  frames.states[slot..slot + rises.size].fill(:stale)
}

// A sleeping frame gets all that it could have gained, unless the sound is now too quiet for that.
simd fn raise_or_bound(edit frames: Frames, slot: Size, rises: [F32], limits: [F32], caution: F32) {
  require limits.size >= rises.size, caution > 0.0

  simd512.enable()
  in_full = 1.0 / caution
  edit states = frames.states[slot..slot + rises.size]
  frames.scores.update(slot, rises.size, (edit scores) => {
    for k in 0..rises.size {
      most = (scores[k] + rises[k] * in_full) * slack
      limit = if limits[k] < most { limits[k] } else { most }
      scores[k] = if states[k].is_asleep() { limit } else { scores[k] + rises[k] }
    }
  })

  for edit state in states {
    state = if state.is_asleep() { :bounded } else { :stale }
  }
}

// The first frame that overlaps a change, and the one after the last. Frame k starts at hop k,
// counting from the one before the recording.
fn frames_over(scale: dictionary.Scale, change: Energies, sample_count: Size) -> (Size, Size) {
  blocks_per_hop = scale.hop() / block_size
  first = max(change.first / blocks_per_hop + 2 - hops_per_frame, 0)
  (first, min(change.end.ceil_div(blocks_per_hop) + 1, scale.frame_count(sample_count)))
}
