// Names the file that a song is saved in, as in "02 The bride arrives.drum".
import ./song { Song }

// How many bytes of a song's name are kept.
const max_kept_size = 100

// The name for the song at this index. Its number sets it apart from songs with the same name.
pub fn file_name(songs: [Song], index: Size) -> Text {
  require index < songs.size

  claim never panics
  claim result.bytes
    == zero_padded(index + 1, if songs.size >= 100 { 3 } else { 2 })
      + " ".bytes
      + underscored(songs[index].name.first_bytes(100))
      + ".drum".bytes

  // It can't lead to another folder, and a phone accepts it.
  claim every byte in result.bytes { not is_refused(byte) }

  number = (index + 1).zero_pad(if songs.size < 100 { 2 } else { 3 })
  name = replace_refused(songs[index].name.first_bytes(max_kept_size))
  "{number} {name}.drum"
}

// Phones refuse some characters in a file's name.
fn replace_refused(name: Str) -> Text {
  claim result.bytes == underscored(name)

  var safe = ""
  for char in name.chars {
    invariant safe.bytes + underscored(_rest) == underscored(name)

    safe.push_char(
      if char is '/' | '\\' | ':' | '*' | '?' | '"' | '<' | '>' | '|' { '_' } else { char }
    )
  }

  safe
}

spec fn is_refused(byte: u8) -> Bool { `/\:*?"<>|`.bytes.has(byte) }

spec fn underscored(name: [u8]) -> [u8] {
  name.map(byte => if is_refused(byte) { u8('_') } else { byte })
}

// No two songs share a file. Their numbers differ, so that holds even where a disk ignores case.
pub proof fn names_differ(songs: [Song], first: Size, second: Size) {
  require first < second < songs.size

  claim file_name(songs, first).bytes.cut(' ').0 != file_name(songs, second).bytes.cut(' ').0
}
