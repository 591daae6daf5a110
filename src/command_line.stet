// The commands and their options. The comments on them are the text of --help.
import cli
import error
import settings
import ./header { Header, min_header_size }
import ./stream { tones_within }

// Describes drum music as tones that bend and fade, with the most useful first, so that a recording
// can be cut to any size. Any file can be given as -, for standard input or output.
pub type Command =
  | encode(wav: cli.FileOrDash, Encode)     // turn a WAV file into a stream of tones
  | cut(stream: cli.FileOrDash, Cut)        // keep the tones that fit in a smaller size
  | split(stream: cli.FileOrDash, Split)    // save each song in a file of its own
  | decode(stream: cli.FileOrDash, Decode)  // turn a stream, or the start of one, into a WAV file
  | list(stream: cli.FileOrDash)            // print a stream's tones

pub data Encode {
  out: cli.FileOrDash,  // the stream to write
  size: StreamSize?,  // the most bytes to write, such as 5000 or 20K. By default, 1,100 per second
  songs: cli.FileOrDash?,  // encode only these songs, one to a line, as in: 12:30 15:02.5 A name
  may_replace: Bool,  // allow replacing a WAV file, or any file if an input is - or a pipe
}

pub data Cut {
  out: cli.FileOrDash,  // the stream to write
  size: StreamSize?,    // the most bytes to keep, such as 5000 or 20K (required without --song)
  song: SongNumber?,    // take out just this song, counting from 1
  may_replace: Bool,    // allow replacing a WAV file, or any file if an input is - or a pipe
} where size is not none or song is not none, "--size is needed"

pub data Split {
  out: cli.File,      // the folder to save them in, which has to exist
  size: StreamSize?,  // the most bytes to keep of each song, such as 5000 or 20K
  may_replace: Bool,  // allow replacing a WAV file, or any file if an input is - or a pipe
}

pub data Decode {
  out: cli.FileOrDash,  // the WAV file to write
  song: SongNumber?,    // play just this song, counting from 1
  may_replace: Bool,    // allow replacing a WAV file, or any file if an input is - or a pipe
}

pub Command is cli.Cli

Encode is cli.Cli {
  out as "-o --out FILE",
  size as "-s --size BYTES",
  songs as "--songs FILE",
  may_replace as "--replace"
}

Cut is cli.Cli {
  out as "-o --out FILE", size as "-s --size BYTES", song as "--song N", may_replace as "--replace"
}

Split is cli.Cli {
  out as "-o --out FOLDER", size as "-s --size BYTES", may_replace as "--replace"
}

Decode is cli.Cli {
  out as "-o --out FILE", song as "--song N", may_replace as "--replace"
}

pub fn Command.reads_stdin_twice(self) -> Bool {
  :encode(wav, options) = self else return false
  wav.file() is none and options.songs is some(songs) and songs.file() is none
}

// It's kept as text, because a number that's too large for an Int is still just a missing song.
pub type SongNumber { pub readonly digits: Text }

pub SongNumber is Shown {
  fn text(self) -> Text { @digits }
}

SongNumber is FromText {
  misfit = "must be a whole number from 1 up"

  fn read(text: Str) -> SongNumber? {
    digits = text.trim_start_chars("0")
    if digits.is_empty() or not digits.bytes.all(byte => byte.is_digit()) { return none }
    SongNumber { digits }
  }
}

pub type StreamSize { pub readonly bytes: Size where it >= min_header_size }

StreamSize is Shown {
  fn text(self) -> Text { "{@bytes}" }
}

StreamSize is FromText {
  misfit = "must be a size of at least 12 bytes, such as 5000 or 20K"

  fn read(text: Str) -> StreamSize? {
    bytes = try Size.of(try settings.SizeBase.decimal.parse_size(text))
    if bytes < min_header_size { none } else { StreamSize { bytes } }
  }
}

// The number of whole tones that fit after a header.
pub fn StreamSize.tones_after(self, header: Header) -> Size {
  if @bytes < header.size() {
    fail error.other("the size is too small: the header with its songs needs {header.size()} bytes")
  }

  tones_within(header, @bytes)
}
