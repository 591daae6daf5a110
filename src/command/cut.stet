// `cut` keeps the tones that fit in a smaller size, or takes out one song.
part of main

fn cut(from: Path?, options: Cut) {
  claim never panics

  output = Output(options.out.path(), Protection([from], options.may_replace))
  bytes = bytes_within(read_part(from, options.song), options.size)
  output.save(add => add(bytes))
}

// What `cut` and `split` both save of a stream.
fn bytes_within(take kept: Stream, size: StreamSize?) -> List<u8> {
  claim if succeeds { is_cut(result, (old kept).header, (old kept).tones, size) }

  if size is some(limit) { kept.truncate(limit.tones_after(kept.header)) }
  kept.bytes()
}

// Whether the bytes are just this header and as many of these tones as fit in the size.
spec fn is_cut(bytes: [u8], header: Header, tones: [Tone], size: StreamSize?) -> Bool {
  count = if size is some(limit) {
    ((limit.bytes - header.size()) / 11).clamp(0, tones.size)
  } else {
    tones.size
  }

  bytes.size == header.size() + 11 * count and stream.holds(bytes, header, tones[..count])
}
