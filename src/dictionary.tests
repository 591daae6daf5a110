import ./sounds { bands_of, energy_of, sound_of }
import ./tone { Span }

test "a tone of the dictionary is found exactly, and scored by its energy" {
  length = each(128, 512, 4096)
  scale = Scale.new(length)
  cycles = each(0.0, 1.0, -1.0) * glide_cycles(2, scale.size)
  tone = Draft {
    start: 2 * length / hops_per_frame,
    span: Span.of(4 * (length.bit_width() - 3)) else panic("it's a span"),
    attack,
    frequency: (30.0 - 2.0 * pivot * cycles) / F64(length),
    glide: cycles / F64(length * length),
  }

  expect tone.length() == length
  sound = sound_of(tone, 0.4, 2 * length)
  residual = bands_of(sound)
  var spectrum = Spectrum.new()
  expect scale.best_match(residual, 3, edit spectrum) == tone

  score = scale.score(residual, 3, edit spectrum)
  expect (F64(score * score) / energy_of(sound)).is_near(1.0, 0.02)
  for frame in [2, 4] {
    expect scale.score(residual, frame, edit spectrum) < 0.9 * score
  }
}

test "a thump with no pitch isn't scored above its energy" {
  sound = sound_of(Draft { start: 0, span: 20, attack, frequency: 0.0 }, 0.0, 128)
  var spectrum = Spectrum.new()
  score = Scale.new(128).score(bands_of(sound), 1, edit spectrum)
  expect (F64(score * score) / energy_of(sound)).is_near(1.0, 0.02)
}

test "every scale's first and last frames can be scored, however short the recording" {
  residual = bands_of([1.0])
  var spectrum = Spectrum.new()
  for scale in scales() {
    expect scale.frame_count(1) == 2
    for frame in 0..2 { expect scale.score(residual, frame, edit spectrum) <= 1.0 }
  }
}
