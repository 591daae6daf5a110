// Reads the stream that `cut`, `split`, `decode` or `list` is given.
part of main

// A stream that's damaged after its header, or stops partway through a tone, still plays.
fn read_stream(from: Path?) -> Stream {
  // There's one warning if any bytes are left out, and otherwise none.
  claim if succeeds {
    any read_all(_) returned bytes {
      io.print_error.calls.size == if result.size() < bytes.size { 1 } else { 0 }
    }
  }

  bytes = read_all(from)
  parsed = stream.parse(bytes) catch e { fail error.other("can't read the stream: {e}") }
  if parsed.stop is some(stop) {
    io.print_error("drumcode: {stop_warning(stop, parsed.stream.size())}")
  }

  take parsed.stream
}

fn stop_warning(stop: stream.Stop, offset: Int) -> Text {
  fault = match stop {
    :cut_off => return "the stream ends partway through a tone, which is left out"
    :not_arrived => "hasn't arrived"
    :outside => "lies outside the recording"
  }

  "the tone at byte {offset} {fault}, and the stream is read only up to it"
}

// The whole stream, or the one song that was asked for.
fn read_part(from: Path?, number: SongNumber?) -> Stream {
  whole = read_stream(from)
  wanted = number else return whole
  songs = whole.header.songs
  if wanted.digits.to_int() is some(n) and 1 <= n <= songs.size {
    return whole.take_out(songs[n - 1])
  }

  fail error.other("there's no song {wanted}: the stream has {songs.size}")
}
