import crc

fn samples_of(tone: Tone) -> List<i32> {
  voice = tone.voice()
  List.filled_by(tone.length(), n => voice.sample(n))
}

test "lengths and amplitudes rise with their codes" {
  expect [0, 1, 4, 5, 63].map(span => length_of(span)) == [4, 5, 8, 10, 229_376]
  expect [0, 8, 127].map(level => eighths_of(level)) == [8, 16, 8 * 61_440]
  for span in 1..64 { expect length_of(span - 1) < length_of(span) }
  for level in 1..128 { expect eighths_of(level - 1) < eighths_of(level) }
}

test "a tone may end on the recording's last sample, and no later" {
  tone = Tone { start: 6, span: 0, attack: 0, pitch: 0, glide: 0, curve: 0, phase: 0, level: 0 }
  expect tone.fits(10) and not tone.fits(9)
}

test "the samples follow the formula" (tone: Tone, position: u32) {
  n = Int(position) % tone.length()
  length = F64(tone.length())
  u = F64(n) / length
  cycles = F64(tone.phase) / 64.0
    + frequency_of(tone.pitch) * F64(n)
    + F64(tone.glide) / 2.0 * u * u
    + F64(tone.curve) * u * u * u

  // The table has the envelope at the middle of each of its steps, and a sample's middle picks one.
  step = (2 * n + 1) * ((1 << 31) / tone.length()) / (1 << 20)
  expect (step - (2 * n + 1) * 2048 / tone.length()).abs() <= 1
  amplitude = F64(eighths_of(tone.level)) / 8.0
  height = amplitude * envelope_at(tone.attack, step) / envelope_peaks[tone.attack]

  error = F64(tone.voice().sample(n)) - height * (tau * cycles).cos()

  // The cosines have 4,096 steps, and the longest tone's angle can drift by 0.004 radians.
  expect error.abs() <= 0.5 + amplitude * 0.005
}

// Streams that people already have would play differently if this changed.
test "the samples are the same as ever" {
  var bytes = List<u8>()
  for attack in 0..8 {
    tone = Tone {
      start: 0,
      span: 41,
      attack,
      pitch: 1500,
      glide: -70,
      curve: 9,
      phase: 5,
      level: 127,
    }

    for sample in samples_of(tone) { bytes.put_le32(u32.wrap(sample)) }
  }

  expect crc.crc32(0, bytes) == 3_026_336_612
}

test "a run of samples is the same as one at a time" (tone: Tone, position: u32, count: u8) {
  first = each(Int(position) % tone.length(), max(tone.length() - count, 0))
  var sums = List.filled(min(Int(count), tone.length() - first), i32(7))
  tone.voice().add_to(edit sums, first)
  expect sums == List.filled_by(sums.size, k => 7 + tone.voice().sample(first + k))
}
