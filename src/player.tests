import ./header { Header }

fn played(sample_count: SampleCount, tones: [Tone]) -> List<i16> {
  var stream = Stream.new(Header { rate: 8000, sample_count }), samples = List<i16>()
  for tone in tones { stream.push(tone) }
  play(stream, block => samples.extend(block))
  samples
}

// One sample, worked out by itself.
fn plain_sample(tones: [Tone], at: Int) -> Int {
  var sum = 0
  for tone in tones {
    if tone.start <= at < tone.start + tone.length() { sum += tone.voice().sample(at - tone.start) }
  }

  if sum > 32_767 { 32_767 } else if sum < -32_768 { -32_768 } else { sum }
}

const loud = Tone {
  start: 0,
  span: 20,
  attack: 0,
  pitch: 4000,
  glide: 3,
  curve: 0,
  phase: 0,
  level: 127,
}

test "no tones play as silence of the full length" {
  size = each(0, 1, block_size, block_size + 1)
  expect played(size, []) == List.filled(size, i16(0))
}

test "it matches a plain version" (drawn: List<Tone>) {
  tones = drawn.map(tone => Tone { ..tone, start: tone.start % 64, span: tone.span % 16 })
  expect played(120, tones).map(sample => Int(sample))
    == List.filled_by(120, at => plain_sample(tones, at))
}

test "a tone is played whole across the edge of a block or a batch" {
  start = each(block_size, batch_size) - 50
  samples = played(start + 200, [Tone { ..loud, start }])
  expect samples.size == start + 200 and samples[start..] == played(200, [loud])
}

test "tones that cancel are heard exactly, though their sums on the way pass 32 bits" {
  (tone, quiet) = (Tone { ..loud, span: 4 }, Tone { ..loud, span: 4, level: 60 })
  tones = List.filled(40_000, tone) + [quiet] + List.filled(40_000, Tone { ..tone, phase: 32 })
  expect played(8, tones).map(sample => Int(sample))
    == List.filled_by(8, at => plain_sample(tones, at))
  expect played(8, tones).all(sample => -32_768 < sample < 32_767)
}

test "a sum that's too large for 32 bits keeps its sign" {
  tone = Tone { ..loud, span: 4 }
  one = played(8, [tone])
  many = played(8, List.filled(70_000, tone))
  expect one.any(sample => sample > 32_000) and one.any(sample => sample < 0)
  for at, sample in one {
    expect many[at] == if sample > 0 { 32_767 } else { -32_768 }
  }
}
