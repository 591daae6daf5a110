// `encode` turns a WAV file into a stream of tones.
part of main

const default_tones_per_second = 100

fn encode(from: Path?, to: Path?, size: StreamSize?, songs: cli.FileOrDash?, may_replace: Bool) {
  var inputs: List<Origin> = [origin_of(from)]
  if songs is some(file) { inputs.push(origin_of(file.path())) }
  protection = Protection { inputs, may_replace }
  protection.check(to)

  // The list is read first, since a recording can take a while.
  list_bytes = songs.map(file => read_all(file.path()))
  (recording, rate) = read_recording(from) catch wav.Problem(problem) {
    fail error.other("can't read the recording: {problem}")
  }

  header = if list_bytes is some(bytes) {
    song_list.parse(bytes, rate, recording.sample_count()) catch e {
      fail error.other("can't read the list of songs: {e}")
    }
  } else {
    Header { rate, sample_count: recording.sample_count() }
  }

  max_tones = if size is some(limit) {
    limit.tones_after(header)
  } else {
    (header.coded_samples() * default_tones_per_second).ceil_div(rate)
  }

  encoded = if header.songs.is_empty() {
    encoder.encode_tiles(recording, rate, max_tones)
  } else {
    encoder.encode_songs(recording, header, max_tones)
  }

  protection.check(to)
  io.save_or_print(to, add => add(encoded.stream.bytes()))
  io.print_error(listing.summarize(encoded))
}
