import ./sounds { bands_of, energy_of, sound_of }

// The share of the sound's energy that's left once the tone is subtracted.
fn share_left(sound: [F32], tone: Tone) -> F64 {
  var left = copy sound
  voice = tone.voice()
  for n in 0..tone.length() { left[tone.start + n] -= F32(voice.sample(n)) }
  energy_of(left) / energy_of(sound)
}

const rough = Draft { start: 256, span: 36, attack: 4, frequency: 0.0205 }

test "a rough match is tuned until one tone explains the stroke" {
  stroke = Draft {
    start: 410,
    span: each(35, 38),
    attack: each(1, 3),
    frequency: 0.02,
    glide: 1e-6,
    curve: -3e-10,
  }

  sound = sound_of(stroke, 0.3, 4000)
  tone = tuned_tone(rough, bands_of(sound), 2, sound.size) else panic("no tone")
  expect tone.span == stroke.span and share_left(sound, tone) < 0.01
}

test "rounding keeps a wave whose frequency is negative or above a half" {
  frequency = each(0.02, -0.02, 0.98)
  stroke = Draft { ..rough, frequency, glide: 1.23e-6, curve: -4.5e-10 }
  sound = sound_of(stroke, 0.6, 2400)
  tiles = bands_of(sound)
  var band = Excerpt.new(tiles, 0)
  tone = rounded(stroke, edit band) else panic("no tone")
  expect share_left(sound, tone) < 0.005
}

test "a high whistle gets a tone that's short enough to stay in tune" {
  // This frequency is midway between two pitches.
  frequency = (frequency_of(13_000) + frequency_of(13_001)) / 2.0
  sound = List.filled_by(60_000, n => F32(9000.0 * (tau * frequency * F64(n)).cos()))
  start = Draft { start: 20_000, span: 28, attack: 4, frequency }
  tone = tuned_tone(start, bands_of(sound), 0, sound.size) else panic("no tone")
  expect 8192 <= tone.length() <= 16_384 and share_left(sound, tone) < 0.9
}

test "a stroke that the recording cuts off gets a tone that fits" {
  sound = sound_of(rough, 0.0, 2400)[..900]
  tone = tuned_tone(rough, bands_of(sound), 2, 900) else panic("no tone")
  expect tone.fits(900) and share_left(sound, tone) < 0.7
}

test "there's no tone for silence, or in the last three samples" {
  expect tuned_tone(rough, bands_of(List.filled(2400, F32(0))), 2, 2400) is none
  expect tuned_tone(rough, bands_of(List.filled(259, F32(900))), 0, 259) is none
}

test "the nearest level is chosen" {
  expect [0.6, 1.06, 1.07, 2.0, 1e9].map(amplitude => nearest_level(amplitude)) == [0, 0, 1, 8, 127]
}
