// Sounds for the tests of several modules.
import math { tau }
import random
import ./bands { Depth }
import ./draft { Draft }
import ./residual { Residual, unplayed }
import ./tile { Tile, tiles_of }
import ./tone { Tone, envelope, rise_rates }

pub fn bands_of(sound: [F32]) -> List<Tile> {
  var tiles = tiles_of(sound.map(sample => i16(sample.round().to_int() else panic("it's finite"))))
    .into_tiles()
  bands.fill(edit tiles)
  tiles
}

// Tests keep no proof-only values, so any residual will do.
pub fn any_residual() -> ProofOnly<Residual> { proof_only(unplayed([])) }

pub fn band_of(tiles: [Tile], depth: Depth, from: Int, to: Int) -> List<F32> {
  var samples = List.filled(to - from, F32(0))
  bands.read(tiles, depth, from, edit samples)
  samples
}

pub fn noise(edit rng: random.Rng, size: Size, loudness: F64) -> List<F32> {
  List.filled_by(size, _ => F32((rng.normal() * loudness).round()))
}

// A tone of up to 448 samples, somewhere from `from` up to `to`.
pub fn any_tone(edit rng: random.Rng, from: Size, to: Size) -> Tone {
  loop {
    (start, span, pitch) = (from + rng.below(to - from), rng.below(28), rng.below(16_384))
    tone = Tone { start, span, attack: 3, pitch, glide: 1, curve: 0, phase: 5, level: 76 }
    if tone.end() <= to { return tone }
  }
}

// The sound with the tones in it, so that offering them will help.
pub fn with_tones(sound: [F32], tones: [Tone]) -> List<F32> {
  var mixed = copy sound
  for tone in tones {
    for n in 0..tone.length() { mixed[tone.start + n] += F32(tone.voice().sample(n)) }
  }

  mixed
}

// A draft's wave with no rounding, and with silence around it. The phase is in cycles.
pub fn sound_of(draft: Draft, phase: F64, sample_count: Size) -> List<F32> {
  var sound = List.filled(sample_count, F32(0))
  for index in 0..draft.length() {
    n = F64(index)
    cycles = phase + draft.frequency * n + draft.glide * n.powi(2) + draft.curve * n.powi(3)
    height = envelope(F32((n + 0.5) / F64(draft.length())), rise_rates[draft.attack])
    sound[draft.start + index] = 10_000.0 * height * F32((tau * cycles).cos())
  }

  sound
}

pub fn energy_of(sound: [F32]) -> F64 { math.sum_of(sound, sample => F64(sample).powi(2)) }
