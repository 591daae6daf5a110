import random
import /test/plain/bands as plain_bands
import /test/plain/dictionary as plain
import ./sounds { bands_of, energy_of, sound_of }
import ./tone { Span }

test "a tone of the dictionary is found exactly, and scored by its energy" {
  length = each(128, 512, 4096)
  scale = Scale.new(length)
  cycles = each(0.0, 1.0, -1.0) * glide_cycles(2, scale.size)
  tone = Draft {
    start: 2 * length / hops_per_frame,
    span: Span.of(4 * (length.bit_width() - 3)) else panic("it's a span"),
    attack,
    frequency: (30.0 - 2.0 * pivot * cycles) / F64(length),
    glide: cycles / F64(length * length),
  }

  expect tone.length() == length
  sound = sound_of(tone, 0.4, 2 * length)
  residual = bands_of(sound)
  var workspace = Workspace.new()
  expect scale.best_match(residual, 3, edit workspace) == tone

  score = scale.score(residual, 3, edit workspace)
  expect (F64(score * score) / energy_of(sound)).is_near(1.0, 0.02)
  for frame in [2, 4] {
    expect scale.score(residual, frame, edit workspace) < 0.9 * score
  }
}

test "a thump with no pitch isn't scored above its energy" {
  sound = sound_of(Draft { start: 0, span: 20, attack, frequency: 0.0 }, 0.0, 128)
  var workspace = Workspace.new()
  score = Scale.new(128).score(bands_of(sound), 1, edit workspace)
  expect (F64(score * score) / energy_of(sound)).is_near(1.0, 0.02)
}

test "every scale's first and last frames can be scored, however short the recording" {
  residual = bands_of([1.0])
  var workspace = Workspace.new()
  for scale in scales {
    expect scale.frame_count(1) == 2
    for frame in 0..2 { expect scale.score(residual, frame, edit workspace) <= 1.0 }
  }
}

test "a frame's score and its tone are exactly the plain dictionary's" (seed: u16, shape: u8) {
  var rng = random.new(seed)
  (hiss, pitch, bend) = (F64(shape % 4).powi(4), rng.float().powi(3) / 2.0, rng.normal() * 1e-4)
  sound = List.filled_by(2048, n => {
    ring = if shape < 200 {
      (tau * F64(n) * (pitch + bend * F64(n))).cos()
    } else {
      F64(Int(n == 70))
    }

    F32((100.0 * ring + hiss * rng.normal()).round())
  })

  residual = bands_of(sound)
  var plain_residual = plain_bands.Bands.silent(sound.size)
  _ = plain_residual.write(0, sound)
  var workspace = Workspace.new(), plain_spectrum = plain.Spectrum.new()
  for index, model in plain_scales[..5] {
    expect scales[index].score(residual, 1, edit workspace)
      == model.score(plain_residual, 1, edit plain_spectrum)
    expect scales[index].best_match(residual, 1, edit workspace).frequency
      == model.best_match(plain_residual, 1, edit plain_spectrum).frequency
  }
}

const plain_scales = plain.scales()
