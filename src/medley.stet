// Encodes a recording song by song. Each song has a search of its own, which hears nothing else,
// and the songs take turns to give the stream a tone.
part of encoder

// Stops at `max_tones`, or sooner if no song has any more. Its energy and error are the songs'.
pub fn encode_songs(take recording: Tiled, header: Header, max_tones: Size) -> Encoded {
  require header.sample_count == recording.sample_count(), header.songs.size > 0

  spec left = result.left_of(old recording.samples)

  // Each tone lowers the squared error of what's played, and the report is exact.
  claim left.always_improves()
  claim result.energy == header.songs.sum(song => unplayed_song(song, recording.samples).error())
  claim result.energy - result.error == left.first(0).error() - left.error()
  claim result.stream.header == header and result.stream.tones.size <= max_tones

  // A song's tones are exactly those that encoding it alone gives, for that many.
  claim every song in header.songs {
    own = song.part_of(result.stream.tones)
    encodes_to(unplayed_song(song, recording.samples).recording, own.size, own)
  }

  // No song has a tone that another was due first, unless that one has no more.
  claim every song in header.songs {
    every other in header.songs {
      (own, others) = (song.part_of(result.stream.tones), other.part_of(result.stream.tones))
      own.is_empty()
        or goes_first(song, own.size - 1, other, others.size)
        or has_no_more(other, recording.samples, result.stream.tones)
    }
  }

  // It only stops short when no song has any more.
  claim result.stream.tones.size == max_tones
    or every song in header.songs { has_no_more(song, recording.samples, result.stream.tones) }

  start: ProofOnly<Residual> = proof_only(unplayed(recording.samples))
  excerpts = cut_into(recording, header.songs)
  energy = excerpts.sum(excerpt => excerpt.energy)
  prove energy == header.songs.sum(song => unplayed_song(song, start.recording).error()) by {
    prove every k, song in header.songs {
      excerpts[k].energy == unplayed_song(song, start.recording).error()
    }
  }

  medley = take_turns(Medley.new(header.songs, excerpts, start), max_tones)
  prove every k in 0..header.songs.size {
    own = header.songs[k].part_of(after(start, medley.steps).tones)
    encodes_to(unplayed_song(header.songs[k], start.recording).recording, own.size, own)
  } by {
    search_is_alone(medley.searches[k], medley.searches[k].taken)
  }

  prove every k in 0..header.songs.size {
    if medley.searches[k].has_dropped_out() {
      has_no_more(header.songs[k], start.recording, after(start, medley.steps).tones)
    }
  } by {
    search_is_alone(medley.searches[k], medley.searches[k].taken + 1)
  }

  Encoded.new(header, energy, medley.steps, start)
}

// The limit only says where to stop, so encoding to a size gives the same stream as cutting to it.
pub proof fn shorter_medley_is_a_cut(recording: Tiled, header: Header, fewer: Size, more: Size) {
  require header.sample_count == recording.sample_count(), header.songs.size > 0, fewer <= more

  claim if encode_songs(recording, header, fewer) returns short
      and encode_songs(recording, header, more) returns long {
    short.stream.header == long.stream.header
      and short.stream.tones == long.stream.tones.first_items(fewer)
  }

  if encode_songs(recording, header, fewer) returns _ {
    start = unplayed(recording.samples)
    medleys_agree(
      Medley.new(header.songs, cut_into(recording, header.songs), proof_only(start)),
      fewer,
      more,
    )
  }
}

// Whether a song with `count` tones has fewer per sample than another, or as many and is no later.
spec fn goes_first(song: Song, count: Int, other: Song, other_count: Int) -> Bool {
  (own, others) = (count * (other.end - other.start), other_count * (song.end - song.start))
  own < others or (own == others and song.start <= other.start)
}

// Whether a song has all the tones that encoding it alone can give.
spec fn has_no_more(song: Song, recording: [i16], tones: [Tone]) -> Bool {
  own = song.part_of(tones)
  encodes_to(unplayed_song(song, recording).recording, own.size + 1, own)
}

// Whether `encode` gives just these tones for these samples, when it's asked for `count`.
spec fn encodes_to(samples: [i16], count: Int, tones: [Tone]) -> Bool {
  opaque

  every alone: Recording {
    every limit: Size {
      if alone.samples == samples and limit == count and encode(alone, limit) returns encoded {
        encoded.stream.tones == tones
      }
    }
  }
}

// A song's samples, with no tones yet.
spec fn unplayed_song(song: Song, recording: [i16]) -> Residual {
  unplayed(recording.slice(song.start, song.end) else [])
}

// It takes the recording, so that it's freed before the searches begin.
fn cut_into(take recording: Tiled, songs: [Song]) -> List<Tiled> {
  claim result.size == songs.size and every k in 0..songs.size {
    result[k].samples == unplayed_song(songs[k], recording.samples).recording
      and is_plainly_tiled(result[k])
  }

  songs.map(song => tile.tiles_of(recording.samples_between(song.start, song.end)))
}

// Takes turns until it has `count` steps, or there are no more.
fn take_turns(take first: Medley, count: Size) -> Medley {
  proved require first.steps.is_empty()

  claim result.start == first.start and result.songs() == first.songs()
  claim result.steps.size <= count
  claim result.steps.size == count or result.searches.all(search => search.has_dropped_out())

  var medley = first
  while medley.steps.size < count {
    if not medley.take_turn() { break }
  }

  medley
}

// The stream's steps so far, in their places in the whole recording, and the songs' searches.
type Medley { searches: List<SongSearch>, steps: List<Step>, start: ProofOnly<Residual> }
  claim are_songs_of(@searches, @start) and all_gain(@start, @steps)
  claim are_given(@searches, after(@start, @steps).tones) and are_fair(@searches)

spec fn Medley.songs(self) -> [Song] { @searches.map(search => search.song) }

fn Medley.new(songs: [Song], take excerpts: List<Tiled>, start: ProofOnly<Residual>) -> Medley {
  proved require start.tones.is_empty() and start.recording.size <= max_samples
  proved require songs_fit(songs, start.recording.size)
  proved require excerpts.size == songs.size and every k in 0..songs.size {
    excerpts[k].samples == unplayed_song(songs[k], start.recording).recording
      and is_plainly_tiled(excerpts[k])
  }

  claim result.start == start and result.songs() == songs and result.steps.is_empty()

  var searches = List<SongSearch>()
  for index, excerpt in take excerpts {
    invariant searches.size == index and every k in 0..index {
      searches[k].song == songs[k]
        and searches[k].taken == 0
        and searches[k].progress.start == unplayed_song(songs[k], start.recording)
    }

    searches.push(SongSearch.new(songs[index], excerpt))
  }

  Medley { searches, steps: [], start }
}

// Takes a step from the song whose turn it is, or else searches for one. Returns false if no song
// has any more.
fn Medley.take_turn(edit self) -> Bool {
  claim @start == old @start and @songs() == (old self).songs()
  claim (old @steps).is_prefix_of(@steps) and @steps.size <= (old @steps).size + 1
  claim result or (@steps == old @steps and @searches.all(search => search.has_dropped_out()))

  index = whose_turn(@searches) else return false
  if @searches[index].has_step() {
    step = @searches[index].take_step()
    proof {
      step_in_place(old @searches, @start, @steps, index, step)
      one_more_given(old @searches, @searches, after(@start, @steps).tones, index, step, @start)
      one_more(@start, @steps, step)
      stays_fair(old @searches, @searches, index)
    }

    @steps.push(step)
  } else {
    search_ahead(edit @searches)
    prove every k in 0..@searches.size { @searches[k].tones() == (old @searches)[k].tones() }
  }

  true
}

// A search runs ahead by one step for each this many that the stream has taken from it. So the
// cores meet less often as the stream grows, and running ahead adds only about 3% to the steps that
// are found. This changes the time that it takes, and never the tones.
const taken_per_step_ahead = 32

// A short song can't keep the cores busy by itself. So when one song needs a step, they all search,
// until they're a little ahead of the stream.
fn search_ahead(edit searches: [SongSearch]) {
  claim every k in 0..searches.size { has_searched_on(searches[k], (old searches)[k]) }

  searches.parallel_each((_, edit search) => {
    search.search_until(search.taken + search.taken / taken_per_step_ahead + 1)
  })
}

// The song with the fewest tones so far per sample, and the earliest on a tie.
fn whose_turn(searches: [SongSearch]) -> Size? {
  proved require every k in 0..searches.size {
    every earlier in 0..k { searches[earlier].song.start < searches[k].song.start }
  }

  claim if result is some(index) { index < searches.size }
  claim every k in 0..searches.size {
    searches[k].has_dropped_out() or (result is some(index) and is_before(searches, index, k))
  }

  var best: Size? = none
  for index, search in searches {
    invariant if best is some(other) { other < index }

    if search.has_dropped_out() { continue }
    if best is some(other) and not search.is_behind(searches[other]) { continue }
    best = index
  }

  best
}

// A song's search, whose positions count from the song's start.
type SongSearch {
  song: Song,
  progress: Progress,
  is_finished: Bool = false,  // Whether the search has nothing left.
  taken: Size = 0,            // How many of its steps the stream has.
  excerpt: ProofOnly<Tiled>,
  rounds: ProofOnly<RoundCount> = proof_only(RoundCount { count: 0 }),
}
  claim @taken <= @progress.steps.size
  claim is_plainly_tiled(@excerpt) and @progress.start.recording == @excerpt.samples
  claim has_reached(@excerpt, @rounds.count, @progress, @is_finished)

fn SongSearch.new(song: Song, take tiled: Tiled) -> SongSearch {
  proved require is_plainly_tiled(tiled)

  claim result.song == song and result.taken == 0
  claim result.progress.start == unplayed(tiled.samples)

  excerpt: ProofOnly<Tiled> = proof_only(tiled)
  SongSearch { song, progress: Progress.new(tiled), excerpt }
}

fn SongSearch.has_step(self) -> Bool { @taken < @progress.steps.size }

fn SongSearch.has_dropped_out(self) -> Bool { @is_finished and not @has_step() }

fn SongSearch.is_behind(self, other: SongSearch) -> Bool {
  @taken * other.song.length() < other.taken * @song.length()
}

fn SongSearch.take_step(edit self) -> Step {
  require @has_step()

  claim (old self).is_next(result)
    and identical(self, SongSearch { ..old self, taken: old @taken + 1 })

  step = @progress.steps[@taken]
  if not step.tone.fits(@song.length()) { panic("a search only finds tones that fit") }
  @taken += 1
  Step { ..step, tone: step.tone.moved(@song.start) }
}

fn SongSearch.search_until(edit self, count: Int) {
  claim has_searched_on(self, old self)

  while not @is_finished and @progress.steps.size < count {
    // However often it has stopped, it's where a search that never stopped would be.
    invariant has_reached(@excerpt, @rounds.count, @progress, @is_finished)

    if @progress.take_round(usual_caution) {
      @rounds = proof_only(RoundCount { count: @rounds.count + 1 })
    } else {
      @is_finished = true
    }
  }
}
