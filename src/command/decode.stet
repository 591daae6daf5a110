// `decode` turns a stream, or the start of one, into a WAV file.
part of main

fn decode(from: Path?, options: Decode) {
  claim never panics

  output = Output(options.out.path(), Protection([from], options.may_replace))
  coded = read_part(from, options.song)
  output.save(add => {
    add(wav.header(coded.header.rate, coded.header.sample_count))
    player.play(coded, block => add(wav.sample_bytes(block)))
  })
}
