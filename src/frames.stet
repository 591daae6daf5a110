// The scores of one tile's frames, at every scale, and the order that frames are taken in.
import ./tournament { Tournament, capacity }

pub type ScaleIndex = Int where 0 <= it < 9

// A frame's number counts from the start of the recording.
pub data Frame { scale: ScaleIndex, number: Int where 0 <= it < 1 << 28 }

pub fn frames_per_tile(scale: ScaleIndex) -> Size { (capacity / 2) >> scale }

pub fn Frame.tile(self) -> Size { @number >> (11 - @scale) }

// Its place among its tile's frames, which go from the shortest scale to the longest.
pub fn Frame.slot(self) -> Size {
  capacity - (capacity >> @scale) + (@number & (frames_per_tile(@scale) - 1))
}

// A score and its frame, as one number. The highest score comes first, then the shortest scale, and
// then the earliest frame.
pub type Rank = u64

pub fn Frame.rank(self, score: F32) -> Rank {
  (u64(score.bits()) << 32) | u64(~u32((@scale << 28) | @number))
}

pub fn score_of(rank: Rank) -> F32 { F32.from_bits(u32(rank >> 32)) }

pub fn frame_of(rank: Rank) -> Frame {
  id = Int(~u32.wrap(rank))
  Frame { scale: id >> 28, number: id & 0xfff_ffff }
}

pub type State =
  | fresh
  | stale     // Its sound has changed since it was scored.
  | bounded   // It's asleep, and has an upper limit in place of a score.
  | measured  // It's asleep, and that limit is its true score.

pub inline fn State.is_asleep(self) -> Bool { self is :bounded | :measured }
pub inline fn State.is_known(self) -> Bool { self is :fresh | :measured }

// What becomes of a frame when it reaches the top, if it isn't a match.
pub data Revision { frame: Frame, score: F32, state: State }

pub data Frames {
  scores: Tournament = Tournament.empty(),
  states: List<State> = [],
  foreseen: List<Revision> = [],  // By slot. They hold until the sound changes or the round ends.
  best_known: F32 = 0.0,  // The highest true score that's known. It only guides where rounds cut.
}

pub fn Frames.new() -> Frames {
  Frames { scores: Tournament.new(), states: List.filled(capacity, State.fresh) }
}

// The rank of the first frame in the tile that has this index.
pub fn Frames.top(self, tile: Size) -> Rank {
  frame_at(tile, @scores.winner()).rank(@scores.highest)
}

pub fn frame_at(tile: Size, slot: Size) -> Frame {
  scale = 12 - (capacity - 1 - slot).bit_width()
  count = frames_per_tile(scale)
  Frame { scale, number: tile * count + (slot & (count - 1)) }
}

pub simd fn Frames.prefetch_from(self, bar: F32) {
  @scores.each_row_from(bar, (first, _) => {
    @scores.scores.prefetch(first)
    @states.prefetch(first)
    bar
  })
}

pub simd fn Frames.find_best_known(edit self) {
  var best = F32(0.5)  // This is under every bar.
  @scores.each_from(best, (slot, score) => {
    if @states[slot].is_known() { best = score }
    best
  })

  @best_known = best
}

pub fn Frames.foreseen_for(self, frame: Frame) -> Revision? {
  revision =
    try @foreseen.get(@foreseen.partition_point(known => known.frame.slot() < frame.slot()))
  if revision.frame != frame { return none }

  // It's out of date if it has been used, or the frame has woken since.
  state = @states[frame.slot()]
  if state is :bounded or (state is :stale and revision.state is :fresh) { revision } else { none }
}
