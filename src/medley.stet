// Encodes a recording song by song. Each song has a search of its own, which hears nothing else,
// and the songs take turns to give the stream a tone.
part of encoder

// Stops at `max_tones`, or sooner if no song has any more. Its energy and error are the songs'.
pub fn encode_songs(take recording: Tiled, header: Header, max_tones: Size) -> Encoded {
  require header.sample_count == recording.sample_count(), header.songs.size > 0

  // Each tone lowers the squared error of what's played.
  claim result.left_of(recording.samples).always_improves()
  claim result.stream.header == header and result.stream.tones.size <= max_tones

  start: ProofOnly<Residual> = proof_only(Residual { recording: recording.samples, tones: [] })
  excerpts = cut_into(recording, header.songs)
  energy = excerpts.sum(excerpt => excerpt.energy)
  Encoded.new(header, energy, share_steps(header.songs, excerpts, max_tones), start)
}

// It takes the recording, so that it's freed before the searches begin.
fn cut_into(take recording: Tiled, songs: [Song]) -> List<Tiled> {
  songs.map(song => tile.tiles_of(recording.samples_between(song.start, song.end)))
}

// The count only says where to stop, so encoding to a size gives the same stream as cutting to it.
fn share_steps(songs: [Song], take excerpts: List<Tiled>, count: Size) -> List<Step> {
  var medley = Medley.new(songs, excerpts)
  while medley.steps.size < count {
    if not medley.take_turn() { break }
  }

  take medley.steps
}

// The stream's steps so far, in their places in the whole recording, and the songs' searches.
type Medley { shares: List<Share>, steps: List<Step> }

fn Medley.new(songs: [Song], take excerpts: List<Tiled>) -> Medley {
  var shares = List<Share>()
  for index, excerpt in take excerpts {
    shares.push(Share { song: songs[index], progress: Progress.new(excerpt) })
  }

  Medley { shares, steps: [] }
}

// Takes a step from the song whose turn it is, or else searches for one. Returns false if no song
// has any more.
fn Medley.take_turn(edit self) -> Bool {
  index = whose_turn(@shares) else return false
  if @shares[index].has_step() {
    @steps.push(@shares[index].take_step())
  } else {
    @shares.parallel_each((_, edit share) => share.search_ahead())
  }

  true
}

// The song with the fewest tones so far per sample, and the earliest on a tie.
fn whose_turn(shares: [Share]) -> Size? {
  var best: Size? = none
  for index, share in shares {
    if share.is_finished and not share.has_step() { continue }
    if best is some(other) and not share.is_behind(shares[other]) { continue }
    best = index
  }

  best
}

// A song's search, whose positions count from the song's start.
type Share {
  song: Song,
  progress: Progress,
  is_finished: Bool = false,  // Whether the search has nothing left.
  taken: Size = 0,            // How many of its steps the stream has.
}

fn Share.has_step(self) -> Bool { @taken < @progress.steps.size }

fn Share.is_behind(self, other: Share) -> Bool {
  @taken * other.song.length() < other.taken * @song.length()
}

fn Share.take_step(edit self) -> Step {
  step = @progress.steps[@taken]
  @taken += 1
  Step { ..step, tone: step.tone.moved(@song.start) }
}

// A short song can't keep the cores busy by itself. So when one song needs a step, they all search,
// until they're a little ahead of the stream.
fn Share.search_ahead(edit self) {
  while not @is_finished and @progress.steps.size <= @taken + @taken / 32 {
    @is_finished = not @progress.take_round(usual_caution)
  }
}
