fn played_error(target: [i16], tones: [Tone]) -> Int {
  var error = 0
  for at, sample in player.samples_between(tones, 0, target.size) {
    error += (Int(target[at]) - sample).pow(2)
  }

  error
}

const thump = Tone {
  start: 0,
  span: 8,
  attack: 0,
  pitch: 0,
  glide: 0,
  curve: 0,
  phase: 0,
  level: 127,
}

test "a tone is kept exactly when it fits and what's played gets closer" (
  target: [i16; 32],
  drawn: List<Tone>,
) {
  var approximation = Approximation.new(Recording { rate: 8000, samples: copy target[..] })
  var kept = List<Tone>()
  for each_tone in drawn {
    tone = Tone { ..each_tone, start: each_tone.start % 32, span: each_tone.span % 14 }
    helps = tone.end() <= 32 and played_error(target, kept + [tone]) < played_error(target, kept)
    expect approximation.try_add(tone) == helps
    if helps { kept.push(tone) }
    expect approximation.stream.tones == kept and approximation.error == played_error(target, kept)
  }
}

test "a tone that would change nothing is refused" {
  var approximation = Approximation.new(Recording { rate: 8000, samples: List.filled(16, i16(9)) })
  expect not approximation.try_add(Tone { ..thump, level: 0, phase: 16 })
}

test "going past full scale costs nothing where the recording is clipped" {
  samples = List.filled(16, i16(32_767))
  var approximation = Approximation.new(Recording { rate: 8000, samples })
  expect approximation.try_add(thump) and approximation.try_add(thump)

  var residual = [F32(1); 2]
  approximation.write_residual(1, edit residual)
  expect residual == [0.0, 0.0]
}
