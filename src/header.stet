// The start of a stream, which says what it's a recording of. Numbers are little-endian.
//
//   without songs   "GDS1", the sample rate (32 bits), the number of samples (32)
//   with songs      "GDS2", the same two numbers, the number of songs (8), and then each song
//   a song          its start (32), its end (32), the size of its name (8), the name in UTF-8
import ./song { Song, next_song, songs_fit }
import ./tone { SampleCount, SampleRate, Tone }

// The size of a header without songs.
pub const min_header_size = 12

const plain_magic: u32 = 0x3153_4447
const songs_magic: u32 = 0x3253_4447

// The bytes of a song before its name.
const name_offset = 9

pub data Header { rate: SampleRate, sample_count: SampleCount, songs: List<Song> = [] }
  where songs_fit(songs, sample_count)

// In bytes.
pub fn Header.size(self) -> Size {
  claim min_header_size <= result <= 70_000

  if @songs.is_empty() { min_header_size } else { size_with(@songs) }
}

fn size_with(songs: [Song]) -> Int {
  min_header_size + 1 + songs.sum(song => name_offset + song.name.size)
}

// How many samples can have tones: those of the songs, or all of them if there are no songs.
pub fn Header.coded_samples(self) -> Int {
  if @songs.is_empty() { @sample_count } else { @songs.sum(song => song.length()) }
}

// Whether a tone lies inside the recording. With songs, that means wholly inside one of them.
pub fn Header.has_room_for(self, tone: Tone) -> Bool {
  claim result
    == if @songs.is_empty() {
      tone.end() <= @sample_count
    } else {
      any song in @songs { song.start <= tone.start and tone.end() <= song.end }
    }

  tone.fits(@sample_count) and (@songs.is_empty() or @songs.any(song => song.has(tone)))
}

// Whether the bytes start with this header.
pub spec fn Header.begins(self, bytes: [u8]) -> Bool {
  bytes.size >= @size()
    and bytes.load_le32(0) == (if @songs.is_empty() { plain_magic } else { songs_magic })
    and bytes.load_le32(4) == @rate
    and bytes.load_le32(8) == @sample_count
    and (@songs.is_empty() or lists(bytes, @songs))
}

spec fn lists(bytes: [u8], songs: [Song]) -> Bool {
  bytes.size >= size_with(songs)
    and bytes[min_header_size] == songs.size
    and has_songs(bytes, songs)
}

spec fn has_songs(bytes: [u8], songs: [Song]) -> Bool {
  every index, song in songs { has_song_at(bytes, size_with(songs[..index]), song) }
}

spec fn has_song_at(bytes: [u8], at: Int, song: Song) -> Bool {
  0 <= at
    and at + name_offset + song.name.size <= bytes.size
    and bytes.load_le32(at) == song.start
    and bytes.load_le32(at + 4) == song.end
    and bytes[at + 8] == song.name.size
    and bytes[at + name_offset..at + name_offset + song.name.size] == song.name.bytes
}

pub fn Header.bytes(self) -> List<u8> {
  claim result.size == @size() and @begins(result)

  var bytes = List<u8>()
  bytes.put_le32(if @songs.is_empty() { plain_magic } else { songs_magic })
  bytes.put_le32(u32(@rate))
  bytes.put_le32(u32(@sample_count))
  if @songs.is_empty() { return bytes }
  bytes.push(u8(@songs.size))
  for done, song in @songs {
    // The songs so far are in place, and the next one starts where they end.
    invariant bytes.size == size_with(@songs[..done]) and has_songs(bytes, @songs[..done])

    bytes.put_le32(u32(song.start))
    bytes.put_le32(u32(song.end))
    bytes.push(u8(song.name.size))
    bytes.extend(song.name)
  }

  bytes
}

pub type Damaged = not_a_stream | short_header | bad_header | bad_songs

Damaged is Shown {
  fn text(self) -> LogLine {
    match self {
      :not_a_stream => "it isn't a drum stream"
      :short_header => "it ends inside its header"
      :bad_header => "its header has an impossible sample rate or length"
      :bad_songs => "its header has an impossible list of songs"
    }
  }
}

// Reads the header at the start of a stream.
pub fn parse_header(bytes: [u8]) -> Header fails Damaged {
  claim never panics
  claim if succeeds { result.begins(bytes) }

  // No good header is refused or misread.
  claim every header: Header {
    if header.begins(bytes) { succeeds and result == header }
  }

  if bytes.size >= 4 and bytes.load_le32(0) != plain_magic and bytes.load_le32(0) != songs_magic {
    fail :not_a_stream
  }

  if bytes.size < min_header_size { fail :short_header }
  rate = SampleRate.of(bytes.load_le32(4)) else fail :bad_header
  sample_count = SampleCount.of(bytes.load_le32(8)) else fail :bad_header
  if bytes.load_le32(0) == plain_magic { return Header { rate, sample_count } }
  Header { rate, sample_count, songs: parse_songs(bytes, sample_count) }
}

fn parse_songs(bytes: [u8], sample_count: SampleCount) -> List<Song> fails Damaged {
  claim never panics
  claim if succeeds {
    songs_fit(result, sample_count) and result.size > 0 and lists(bytes, result)
  }

  claim every listed: List<Song> {
    if songs_fit(listed, sample_count) and listed.size > 0 and lists(bytes, listed) {
      succeeds and result == listed
    }
  }

  count = bytes.get(min_header_size) else fail :short_header
  if count == 0 { fail :bad_songs }
  var songs = List<Song>(), at = min_header_size + 1
  for done in 0..count {
    invariant songs.size == done and at == size_with(songs) and at <= bytes.size
    invariant every listed: List<Song> {
      if lists(bytes, listed) { songs == listed[..done] }
    }

    prove every listed: List<Song> {
      if songs_fit(listed, sample_count) and lists(bytes, listed) {
        has_song_at(bytes, at, listed[done])
          and listed[done].end <= sample_count
          and songs.all(song => song.end <= listed[done].start)
      }
    }

    if bytes.size - at < name_offset { fail :short_header }
    (start, end) = (bytes.load_le32(at), bytes.load_le32(at + 4))
    name_bytes =
      bytes.slice(at + name_offset, at + name_offset + bytes[at + 8]) else fail :short_header
    name = name_bytes.utf8() else fail :bad_songs
    next = next_song(songs, sample_count, start, end, name) catch _ { fail :bad_songs }
    songs.push(next)
    at += name_offset + name.size
  }

  songs
}
