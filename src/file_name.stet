// Names the file that a song is saved in, as in "02 The bride arrives.drum".
import ./song { Song }

// How many bytes of a song's name are kept.
const max_kept_size = 100

// The name for the song at this index. Its number sets it apart from songs with the same name.
pub fn file_name(songs: [Song], index: Size) -> Text {
  require index < songs.size

  number = (index + 1).zero_pad(if songs.size < 100 { 2 } else { 3 })
  name = replace_refused(songs[index].name.first_bytes(max_kept_size))
  "{number} {name}.drum"
}

// Phones refuse some characters in a file's name.
fn replace_refused(name: Str) -> Text {
  var safe = ""
  for char in name.chars {
    safe.push_char(
      if char is '/' | '\\' | ':' | '*' | '?' | '"' | '<' | '>' | '|' { '_' } else { char }
    )
  }

  safe
}
