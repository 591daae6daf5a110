import math { tau }
import ./sounds { bands_of, energy_of, sound_of }

const rising = Draft {
  start: 301,
  span: 37,
  attack: 3,
  frequency: 0.01,
  glide: 2e-6,
  curve: -4e-10,
}

test "the fast cosine and sine are close" (thousandths: i16) {
  cycles = F32(thousandths) / 1000.0
  (cosine, sine) = circle(cycles)
  expect F64(cosine).is_near((tau * F64(cycles)).cos(), 0.0015)
  expect F64(sine).is_near((tau * F64(cycles)).sin(), 0.0015)
}

test "a draft explains its own sound, in any band that holds it" {
  sound = sound_of(rising, 0.125, 2900)
  measured = rising.measure(bands_of(sound), each(0, 1, 4))
  expect (measured.gain() / energy_of(sound)).is_near(1.0, 0.015)

  (cosine, sine) = measured.best_mix()
  expect cosine.is_near(7071.0, 100.0) and sine.is_near(-7071.0, 100.0)
}

test "a draft explains little of a sound that bends the other way, and none of silence" {
  sound = sound_of(Draft { ..rising, glide: -2e-6 }, 0.0, 2900)
  expect rising.measure(bands_of(sound), 0).gain() < 0.5 * energy_of(sound)
  expect rising.measure(bands_of(List.filled(2900, F32(0))), 0).gain() == 0.0
}

test "a draft that's moved or reshaped stays in tune" {
  sound = sound_of(rising, 0.0, 3500)
  moved = each(rising.delayed(20), rising.reshaped(38, 4))
  expect moved.measure(bands_of(sound), 0).gain() > 0.85 * energy_of(sound)
  expect moved.delayed(301 - moved.start).frequency.is_near(rising.frequency, 1e-12)
}

test "a draft that falls between a deep band's samples explains nothing" {
  click = Draft { start: 1, span: 0, attack: 0, frequency: 0.0 }
  expect click.measure(bands_of([1.0; 8]), 6).gain() == 0.0
}
