fn played_error(target: [i16], tones: [Tone]) -> Int {
  var error = 0
  for at, sample in player.samples_between(tones, 0, target.size) {
    error += (Int(target[at]) - sample).pow(2)
  }

  error
}

const thump = Tone {
  start: 0,
  span: 8,
  attack: 0,
  pitch: 0,
  glide: 0,
  curve: 0,
  phase: 0,
  level: 127,
}

test "a tone is kept exactly when it fits and what's played gets closer" (
  target: [i16; 32],
  drawn: List<Tone>,
) {
  var approximation = Approximation.new(Recording { rate: 8000, samples: copy target[..] })
  var kept = List<Tone>()
  for each_tone in drawn {
    tone = Tone { ..each_tone, start: each_tone.start % 32, span: each_tone.span % 14 }
    helps = tone.end() <= 32 and played_error(target, kept + [tone]) < played_error(target, kept)
    expect (approximation.offer(tone, 0) is :added) == helps
    if helps { kept.push(tone) }
    expect approximation.stream.tones == kept and approximation.error == played_error(target, kept)
  }
}

test "a tone that would change nothing is refused" {
  var approximation = Approximation.new(Recording { rate: 8000, samples: List.filled(16, i16(9)) })
  expect approximation.offer(Tone { ..thump, level: 0, phase: 16 }, 0) == :declined(0)
}

test "going past full scale costs nothing where the recording is clipped" {
  samples = List.filled(16, i16(32_767))
  var approximation = Approximation.new(Recording { rate: 8000, samples })
  for _ in 0..2 { expect approximation.offer(thump, 0) is :added }
  expect approximation.residual(1, 3) == [0.0, 0.0]
}

test "a tone that gains too little is declined, with its gain" {
  samples = List.filled(16, i16(32_767))
  gain = played_error(samples, []) - played_error(samples, [thump])
  var approximation = Approximation.new(Recording { rate: 8000, samples })
  expect approximation.offer(thump, gain) == :declined(gain)
  expect approximation.offer(thump, gain - 1) is :added
}
