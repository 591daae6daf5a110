// Prints a made-up recording of a ceremony, as a 16-bit stereo WAV file at 48 kHz. It's the load
// that the coder is timed on: ceremony [SECONDS [SEED]] > ceremony.wav
//
// It has about four bending strokes a second, loud and soft passages, a shaker in some of them, and
// a room's echoes and hiss. Every stroke is drawn afresh, so no stretch repeats.
import io
import math { pi, tau }
import random

const rate = 48_000

// Each partial's frequency as a ratio, its strength, and the seconds in which it fades to 1/e.
const membrane = [
  (1.0, 1.0, 0.16),
  (1.59, 0.4, 0.08),
  (2.14, 0.25, 0.06),
  (2.3, 0.15, 0.04),
  (2.92, 0.1, 0.03),
]

const speech_tones = [130.0, 165.0, 215.0]  // Low, middle and high, in hertz.

// For each channel, the delay in samples and the strength of each way that the sound arrives.
const arrivals = [
  [(0, 1.0), (528, 0.2), (1392, -0.12), (3216, 0.06)],
  [(9, 0.85), (624, 0.18), (1488, 0.1), (2928, -0.07)],
]

fn between(edit rng: random.Rng, low: F64, high: F64) -> F64 { low + (high - low) * rng.float() }

fn strike(edit sound: [F64], loudness: F64, edit rng: random.Rng) {
  pitch = speech_tones[rng.below(3)] * between(edit rng, 0.95, 1.05)
  target = speech_tones[rng.below(3)] * between(edit rng, 0.95, 1.05)
  squeeze_time = between(edit rng, 0.08, 0.25)
  damping = between(edit rng, 0.9, 1.6)
  var angle = 0.0
  for n in 0..min(rate, sound.size) {
    t = F64(n) / F64(rate)
    squeeze = (1.0 - (pi * (t / squeeze_time).clamp(0.0, 1.0)).cos()) / 2.0
    angle += tau * (pitch + (target - pitch) * squeeze) / F64(rate)
    for (ratio, strength, fade) in membrane {
      sound[n] += loudness * strength * (-t * damping / fade).exp() * (ratio * angle).sin()
    }

    if t < 0.02 {
      sound[n] += loudness * 0.2 * rng.normal() * (-t / 0.002).exp()
    }
  }
}

// A burst of noise with its low frequencies taken out.
fn shake(edit sound: [F64], loudness: F64, edit rng: random.Rng) {
  var last = 0.0
  for n in 0..min(rate / 6, sound.size) {
    (t, noise) = (F64(n) / F64(rate), rng.normal())
    sound[n] += loudness * (noise - last) * (1.0 - (-t / 0.004).exp()) * (-t / 0.025).exp()
    last = noise
  }
}

fn perform(count: Size, edit rng: random.Rng) -> List<F64> {
  var dry = List.filled(count, 0.0), from = 0
  while from < count {
    end = min(from + 8 * rate + rng.below(20 * rate), count)
    loudness = between(edit rng, 0.4, 1.0).powi(2)
    has_shaker = rng.float() < 0.4
    for pulse in from..end by rate / 6 {
      start = min(pulse + rng.below(rate / 50), count)
      if rng.float() < 0.67 {
        strike(edit dry[start..], loudness * between(edit rng, 6000.0, 14_000.0), edit rng)
      }

      if has_shaker {
        shake(edit dry[start..], between(edit rng, 400.0, 1100.0), edit rng)
      }
    }

    from = end
  }

  dry
}

fn main() {
  numbers = Env.args().map(word => word.to_int() else panic("give the seconds and a seed"))
  count = (numbers.get(0) else 600) * rate
  var rng = random.new(numbers.get(1) else 1)
  dry = perform(count, edit rng)

  var bytes = concat(["RIFF", u32(36 + 4 * count).le_bytes(), "WAVEfmt "])
  for word in [16, 0x2_0001, rate, 4 * rate, 0x10_0004] { bytes.put_le32(u32(word)) }
  bytes.extend("data")
  bytes.put_le32(u32(4 * count))
  for at in 0..count {
    for channel in arrivals {
      var heard = 30.0 * rng.normal()
      for (delay, strength) in channel { heard += strength * (dry.get(at - delay) else 0.0) }
      bytes.put_le16(u16.wrap(heard.round().to_int_clamped(-32_768, 32_767)))
    }
  }

  io.write_stdout(bytes)
}
