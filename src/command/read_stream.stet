// Reads the stream that `cut`, `split`, `decode` or `list` is given.
part of main

// A stream that's damaged after its header, or stops partway through a tone, still plays.
fn read_stream(from: Path?) -> Stream {
  // There's one warning if any bytes are left out, and otherwise none.
  claim if succeeds {
    any read_all(_) returned bytes {
      io.print_error.calls.size == if result.size() < bytes.size { 1 } else { 0 }
    }
  }

  bytes = read_all(from)
  parsed = stream.parse(bytes) catch e { fail error.other("can't read the stream: {e}") }
  if parsed.tones.size < tones_within(parsed.header, bytes.size) {
    has_arrived = stream.has_arrived(bytes, parsed.header.size(), parsed.tones.size)
    fault = if has_arrived { "lies outside the recording" } else { "hasn't arrived" }
    io.print_error(
      "drumcode: the tone at byte {parsed.size()} {fault}, and the stream is read only up to it"
    )
  } else if bytes.size > parsed.size() {
    io.print_error("drumcode: the stream ends partway through a tone, which is left out")
  }

  parsed
}

// The whole stream, or the one song that was asked for.
fn read_part(from: Path?, number: SongNumber?) -> Stream {
  whole = read_stream(from)
  wanted = number else return whole
  songs = whole.header.songs
  if wanted.digits.to_int() is some(n) and 1 <= n <= songs.size {
    return whole.take_out(songs[n - 1])
  }

  fail error.other("there's no song {wanted}: the stream has {songs.size}")
}
