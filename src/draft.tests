import math { tau }
import random
import /test/plain/bands as plain_bands
import /test/plain/draft as plain
import ./sounds { bands_of, energy_of, noise, sound_of }
import ./tile { Tile }

const rising = Draft {
  start: 301,
  span: 37,
  attack: 3,
  frequency: 0.01,
  glide: 2e-6,
  curve: -4e-10,
}

fn Draft.measure_in(self, tiles: [Tile], depth: bands.Depth) -> Measurement {
  var band = Excerpt.new(tiles, depth)
  @measure(edit band, with_moments: true)
}

test "a measurement is exactly the plain one" (
  start: u8,
  span: u8,
  attack: Attack,
  depth: bands.Depth,
) {
  var rng = random.new(start), model = plain_bands.Bands.silent(2100)
  sound = noise(edit rng, 2100, 900.0)
  _ = model.write(0, sound)
  measured = Draft { start, span: span % 36, attack, frequency: 0.01, glide: 1e-5 }.measure_in(
    bands_of(sound),
    depth,
  )
  expected = plain.Draft { start, span: span % 36, attack, frequency: 0.01, glide: 1e-5 }.measure(
    model, depth,
  )
  expect measured.rc == expected.rc and measured.rs == expected.rs
  expect (measured.cc, measured.ss, measured.cs) == (expected.cc, expected.ss, expected.cs)
}

test "the fast cosine and sine are close" (thousandths: i16) {
  cycles = F32(thousandths) / 1000.0
  (cosine, sine) = circle(cycles)
  expect F64(cosine).is_near((tau * F64(cycles)).cos(), 0.0015)
  expect F64(sine).is_near((tau * F64(cycles)).sin(), 0.0015)
}

test "a draft explains its own sound, in any band that holds it" {
  sound = sound_of(rising, 0.125, 2900)
  measured = rising.measure_in(bands_of(sound), each(0, 1, 4))
  expect (measured.gain() / energy_of(sound)).is_near(1.0, 0.015)

  (cosine, sine) = measured.best_mix()
  expect cosine.is_near(7071.0, 100.0) and sine.is_near(-7071.0, 100.0)
}

test "a draft explains little of a sound that bends the other way, and none of silence" {
  sound = sound_of(Draft { ..rising, glide: -2e-6 }, 0.0, 2900)
  expect rising.measure_in(bands_of(sound), 0).gain() < 0.5 * energy_of(sound)
  expect rising.measure_in(bands_of(List.filled(2900, F32(0))), 0).gain() == 0.0
}

test "a draft that's moved or reshaped stays in tune" {
  sound = sound_of(rising, 0.0, 3500)
  moved = each(rising.delayed(20), rising.reshaped(38, 4))
  expect moved.measure_in(bands_of(sound), 0).gain() > 0.85 * energy_of(sound)
  expect moved.delayed(301 - moved.start).frequency.is_near(rising.frequency, 1e-12)
}

test "a draft that falls between a deep band's samples explains nothing" {
  click = Draft { start: 1, span: 0, attack: 0, frequency: 0.0 }
  expect click.measure_in(bands_of([1.0; 8]), 6).gain() == 0.0
}
