// Sounds for the tests of several modules.
import math { tau }
import ./bands { Bands }
import ./draft { Draft }
import ./tone { envelope, rise_rates }

pub fn bands_of(sound: [F32]) -> Bands {
  var residual = Bands.silent(sound.size)
  _ = residual.write(0, sound)
  residual
}

// A draft's wave with no rounding, and with silence around it. The phase is in cycles.
pub fn sound_of(draft: Draft, phase: F64, sample_count: Size) -> List<F32> {
  var sound = List.filled(sample_count, F32(0))
  for index in 0..draft.length() {
    n = F64(index)
    cycles = phase + draft.frequency * n + draft.glide * n.powi(2) + draft.curve * n.powi(3)
    height = envelope(F32((n + 0.5) / F64(draft.length())), rise_rates[draft.attack])
    sound[draft.start + index] = 10_000.0 * height * F32((tau * cycles).cos())
  }

  sound
}

pub fn energy_of(sound: [F32]) -> F64 { math.sum_of(sound, sample => F64(sample).powi(2)) }
