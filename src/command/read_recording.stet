// Reads the WAV file that `encode` is given, and warns of any sound that's lost.
part of main

fn read_recording(from: Path?) -> (Tiled, SampleRate) {
  claim never panics
  claim if succeeds {
    any wav.Reader.finish(reader) returned ending {
      result.0.samples.size == reader.sample_count() + ending.last_samples.size
        and result.1 == ending.rate
        and io.print_error.calls.size
          == Int(ending.size_fault is not none)
            + Int(ending.channels_cancel)
            + Int(ending.is_clipped)
    }
  }

  var input = io.reader_or_stdin(from), reader = wav.Reader.new(), tiler = Tiler.new()
  while input.next() is some(bytes) {
    invariant tiler.samples.size == reader.sample_count()

    tiler.add(reader.add(bytes))
  }

  ending = reader.finish()
  tiler.add(ending.last_samples)
  for warning in ending.warnings() { io.print_error("drumcode: {warning}") }
  (tiler.finish(), ending.rate)
}
