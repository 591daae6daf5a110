// Why a song's steps gain as much in the whole recording as they do in the song alone.
part of encoder

// The tones that the stream has of this song, counting from the song's start.
spec fn SongSearch.tones(self) -> [Tone] {
  @progress.steps.first_items(@taken).map(step => step.tone)
}

// Whether these are the searches of separate songs of the recording.
spec fn are_songs_of(searches: [SongSearch], start: Residual) -> Bool {
  start.tones.is_empty() and every k in 0..searches.size {
    searches[k].song.end <= start.recording.size
      and searches[k].progress.start == unplayed_song(searches[k].song, start.recording)
      and every earlier in 0..k { searches[earlier].song.end <= searches[k].song.start }
  }
}

// Whether these tones are just those that the songs have given.
spec fn are_given(searches: [SongSearch], tones: [Tone]) -> Bool {
  (every tone in tones {
    any k in 0..searches.size { searches[k].song.has(tone) }
  }) and every k in 0..searches.size { searches[k].song.part_of(tones) == searches[k].tones() }
}

// Whether it has at most found more steps since then.
spec fn has_searched_on(search: SongSearch, before: SongSearch) -> Bool {
  search.song == before.song
    and search.taken == before.taken
    and search.progress.start == before.progress.start
    and before.progress.steps.is_prefix_of(search.progress.steps)
    and (search.has_dropped_out() or not before.has_dropped_out())
}

proof fn gain_in_place(song: Song, whole: Residual, own: Residual, tone: Tone, placed: Tone) {
  require song.end <= whole.recording.size, own.recording == whole.recording[song.start..song.end]
  require own.tones == song.part_of(whole.tones)
  require every other in whole.tones { song.has(other) or not other.overlaps(song.start, song.end) }
  require song.has(placed), song.part_of([placed]) == [tone]

  claim whole.gain_of(placed) == own.gain_of(tone)

  prove every at in song.start..song.end {
    whole.sum(at) == own.sum(at - song.start)
      and whole.plus(placed).sum(at) == own.plus(tone).sum(at - song.start)
  } by {
    player.sum_of_part(song, whole.tones, at)
    player.sum_of_part(song, whole.plus(placed).tones, at)
  }

  prove every at in 0..whole.recording.size {
    if at < song.start or song.end <= at { whole.plus(placed).sum(at) == whole.sum(at) }
  }

  same_fall(song, whole, whole.plus(placed), own, own.plus(tone), whole.recording.size)
}

// The error falls as far from `a` to `b` in the whole as from `own_a` to `own_b` in the song.
proof fn same_fall(
  song: Song,
  a: Residual,
  b: Residual,
  own_a: Residual,
  own_b: Residual,
  end: Int,
) {
  require a.recording == b.recording, own_a.recording == own_b.recording
  require song.end <= a.recording.size, own_a.recording == a.recording[song.start..song.end]
  require end <= a.recording.size
  require every at in song.start..song.end {
    a.sum(at) == own_a.sum(at - song.start) and b.sum(at) == own_b.sum(at - song.start)
  }

  require every at in 0..a.recording.size {
    if at < song.start or song.end <= at { b.sum(at) == a.sum(at) }
  }

  spec own_end = min(end, song.end) - song.start

  claim a.error_before(end) - b.error_before(end)
    == own_a.error_before(own_end) - own_b.error_before(own_end)

  if end > 0 { same_fall(song, a, b, own_a, own_b, end - 1) }
}

// `step` is the next one of the song at `index`, moved to its place.
proof fn step_in_place(
  searches: [SongSearch],
  start: Residual,
  steps: [Step],
  index: Int,
  step: Step,
) {
  require 0 <= index < searches.size, searches[index].taken < searches[index].progress.steps.size
  require are_songs_of(searches, start), are_given(searches, after(start, steps).tones)
  require all_gain(start, steps), searches[index].is_next(step)

  claim all_gain(start, steps + [step])

  search = searches[index]
  own = after(search.progress.start, search.progress.steps[..search.taken])
  next = search.progress.steps[search.taken]
  prove next.gain > 0 and next.gain == own.gain_of(next.tone)
  gain_in_place(search.song, after(start, steps), own, next.tone, step.tone)
}

// Whether this is its next step, moved to its place.
spec fn SongSearch.is_next(self, step: Step) -> Bool {
  @progress.steps.get(@taken) is some(next)
    and step.gain == next.gain
    and @song.has(step.tone)
    and @song.part_of([step.tone]) == [next.tone]
}

proof fn one_more_given(
  before: [SongSearch],
  searches: [SongSearch],
  tones: [Tone],
  index: Int,
  step: Step,
  start: Residual,
) {
  require 0 <= index < before.size, searches.size == before.size
  require are_songs_of(before, start), are_given(before, tones), before[index].is_next(step)
  require every k in 0..searches.size {
    searches[k].song == before[k].song
      and searches[k].progress.steps == before[k].progress.steps
      and searches[k].taken == before[k].taken + (if k == index { 1 } else { 0 })
  }

  claim are_given(searches, tones + [step.tone])

  prove every k in 0..searches.size {
    searches[k].song.part_of(tones + [step.tone]) == searches[k].tones()
  } by {
    prove searches[k].song.part_of(tones + [step.tone])
      == searches[k].song.part_of(tones) + searches[k].song.part_of([step.tone])
    prove searches[k].song.has(step.tone) == (k == index)
  }
}
