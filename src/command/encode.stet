// `encode` turns a WAV file into a stream of tones.
part of main

const default_tones_per_second = 100

fn encode(from: Path?, options: Encode) {
  var inputs: List<Path?> = [from]
  if options.songs is some(file) { inputs.push(file.path()) }
  output = Output(options.out.path(), Protection(inputs, options.may_replace))

  // The list is read first, since a recording can take a while.
  list_bytes = options.songs.map(file => read_all(file.path()))
  (recording, rate) = read_recording(from) catch wav.Problem(problem) {
    fail error.other("can't read the recording: {problem}")
  }

  header = if list_bytes is some(bytes) {
    song_list.parse(bytes, rate, recording.sample_count()) catch e {
      fail error.other("can't read the list of songs: {e}")
    }
  } else {
    Header { rate, sample_count: recording.sample_count() }
  }

  max_tones = if options.size is some(limit) {
    limit.tones_after(header)
  } else {
    (header.coded_samples() * default_tones_per_second).ceil_div(rate)
  }

  encoded = if header.songs.is_empty() {
    encoder.encode_tiles(recording, rate, max_tones)
  } else {
    encoder.encode_songs(recording, header, max_tones)
  }

  output.save(add => add(encoded.stream.bytes()))
  io.print_error(listing.summarize(encoded))
}
