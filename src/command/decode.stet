// `decode` turns a stream, or the start of one, into a WAV file.
part of main

fn decode(from: Path?, to: Path?, song: SongNumber?, may_replace: Bool) {
  claim never panics

  protection = Protection { inputs: [origin_of(from)], may_replace }
  protection.check(to)
  coded = read_part(from, song)
  protection.check(to)
  io.save_or_print(to, add => {
    add(wav.header(coded.header.rate, coded.header.sample_count))
    player.play(coded, block => add(wav.sample_bytes(block)))
  })
}
