// A song is a named stretch of a recording, which has tones of its own.
import ./tone { SampleCount, Tone }

// A stream's header has one byte for each of these.
pub const max_songs = 255
pub const max_name_size = 255

// It stops just before `end`.
pub data Song {
  start: SampleCount,
  end: SampleCount,
  name: Text where 1 <= it.size <= max_name_size and not it.has_controls(),
} where start < end

// In samples.
pub fn Song.length(self) -> SampleCount { @end - @start }

// Whether the tone lies wholly inside it.
pub fn Song.has(self, tone: Tone) -> Bool { @start <= tone.start and tone.end() <= @end }

// Its own tones among these, in their order, moved to start from 0.
pub spec fn Song.part_of(self, tones: [Tone]) -> [Tone] {
  tones.filter(tone => @has(tone)).map(tone => Tone { ..tone, start: max(tone.start - @start, 0) })
}

pub fn Song.own_tones(self, tones: [Tone]) -> List<Tone> {
  claim result == @part_of(tones)

  tones.filter(tone => @has(tone)).map(tone => tone.moved(-@start))
}

// Whether one recording can have all of these songs: they're in order and inside it, and none
// overlaps another.
pub fn songs_fit(songs: [Song], sample_count: SampleCount) -> Bool {
  songs.size <= max_songs and every later in 0..songs.size {
    songs[later].end <= sample_count
      and every earlier in 0..later { songs[earlier].end <= songs[later].start }
  }
}

// Why a song can't come next in a list or a header.
pub table Misfit | message: LogLine {
  too_many       | "there are more than 255 songs"
  outside        | "the song isn't inside the recording"
  empty          | "the song doesn't end after it starts"
  too_early      | "the song starts before the one before it ends"
  name_size      | "a name has to have 1 to 255 bytes"
  control        | "the name has a control character"
}

// The song that follows `earlier` in a recording, if the rules allow it.
pub fn next_song(
  earlier: [Song],
  sample_count: SampleCount,
  start: Size,
  end: Size,
  name: Str,
) -> Song fails Misfit {
  proved require songs_fit(earlier, sample_count)

  claim if succeeds { songs_fit(earlier + [result], sample_count) }
  claim if succeeds {
    result.start == start and result.end == end and result.name == name
  }

  claim succeeds
    == (earlier.size < 255
      and start < end <= sample_count
      and earlier.all(song => song.end <= start)
      and 1 <= name.size <= 255
      and not name.has_controls())

  if earlier.size >= max_songs { fail :too_many }
  if max(start, end) > sample_count { fail :outside }
  if end <= start { fail :empty }
  if earlier.last() is some(previous) and start < previous.end { fail :too_early }
  if not (1 <= name.size <= max_name_size) { fail :name_size }
  if name.has_controls() { fail :control }
  Song { start, end, name }
}
