// `list` prints a stream's tones.
part of main

fn list(from: Path?) {
  claim never panics

  io.with_stdout(add => add(listing.describe(read_stream(from))))
}
