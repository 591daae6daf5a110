// Tunes a rough match from the dictionary, and rounds it to a tone that the stream can hold.
import math { tau }
import ./bands { Depth, Excerpt }
import ./draft { Draft, Measurement }
import ./tile { Tile }
import ./tone {
  Attack, Level, Pitch, SampleCount, Span, Tone, eighths_of, envelope, envelope_peaks, frequency_of,
  length_of, max_curve, min_curve, rise_rates,
}

// Tuning stops when a round adds less than this share to the gain.
const worthwhile = 0.0005
const max_rounds = 12

// Tuning keeps a little inside the glides and curves that a tone can have, so that rounding needn't
// cut one short. That's also why no stream has ever had a curve under `min_curve`. Changing either
// number would change the bytes that a recording gives.
const max_tuned_glide = 1000.0
const max_tuned_curve = 500.0

// A change to a draft's angle, as a polynomial in u. Under one envelope, the bends of degree 0 to 3
// are orthogonal, so each can be tuned or rounded without disturbing the others.
type Bend { terms: [F64; 4], mean_square: F64 }

const bends = List.filled_by(8, attack => bends_under(attack))

// By Gram-Schmidt. Each bend's highest term is 1.
fn bends_under(attack: Attack) -> List<Bend> {
  var found = List<Bend>()
  for degree in 0..4 {
    var terms = [0.0; 4]
    terms[degree] = 1.0
    for lower in found {
      overlap = mean_product(terms, lower.terms, attack) / lower.mean_square
      for k in 0..4 { terms[k] -= overlap * lower.terms[k] }
    }

    found.push(Bend { terms, mean_square: mean_product(terms, terms, attack) })
  }

  found
}

// The mean of the product of two polynomials, weighted by the envelope's energy.
fn mean_product(a: [F64; 4], b: [F64; 4], attack: Attack) -> F64 {
  var sum = 0.0, energy = 0.0
  for step in 0..512 {
    u = (F64(step) + 0.5) / 512.0
    weight = F64(envelope(F32(u), rise_rates[attack])).powi(2)
    powers = [1.0, u, u * u, u * u * u]
    sum += weight * math.dot(a, powers) * math.dot(b, powers)
    energy += weight
  }

  sum / energy
}

// The best draft so far, in a climb that keeps any change that explains more of the sound.
type Climb { band: Excerpt, sample_count: SampleCount, best: Draft, measured: Measurement }

// Returns none if no tone fits there, or none is loud enough to be saved.
pub fn tuned_tone(rough: Draft, tiles: [Tile], depth: Depth, sample_count: SampleCount) -> Tone? {
  best = try moved_inside(rough, sample_count)
  var band = Excerpt.new(tiles, depth)
  measured = best.measure(edit band, with_moments: true)
  var climb = Climb { band, sample_count, best, measured }
  var stride = max(best.length() / 16, 1)
  for _ in 0..max_rounds {
    gain_before = climb.measured.gain()
    climb.tune_pitch()
    climb.tune_envelope()
    if not climb.tune_start(stride) { stride = max(stride / 4, 1) }
    if stride < 1 << depth or stride == 1 {
      if climb.measured.gain() <= gain_before * (1.0 + worthwhile) { break }
    }
  }

  rounded(climb.best, edit climb.band)
}

// A frame of the dictionary may hang over either end of the recording, and a tone may not.
fn moved_inside(rough: Draft, sample_count: SampleCount) -> Draft? {
  inside = if rough.start < 0 { Draft { ..rough.delayed(-rough.start), attack: 0 } } else { rough }
  for span in reverse 0..=inside.span {
    if inside.start + length_of(span) <= sample_count { return Draft { ..inside, span } }
  }

  none
}

// Keeps the draft if the stream could hold it and it explains more, and says whether it did.
fn Climb.consider(edit self, draft: Draft, with_moments: Bool = false) -> Bool {
  if draft.start < 0 or draft.start + draft.length() > @sample_count { return false }
  if not survives_rounding(draft) { return false }
  measured = draft.measure(edit @band, with_moments)
  if measured.gain() <= @measured.gain() or is_too_faint(draft, measured) { return false }
  (@best, @measured) = (draft, measured)
  true
}

// Gauss-Newton steps on the frequency, the glide and the curve together.
fn Climb.tune_pitch(edit self) {
  for _ in 0..4 {
    if not @measured.has_moments { @measured = @best.measure(edit @band, with_moments: true) }

    (from, gain_before) = (@best, @measured.gain())
    correction = angle_error(@measured, from.attack)
    if @consider(from.bent(correction, 1.0), with_moments: true) {
      if @measured.gain() <= gain_before * (1.0 + worthwhile) { return }
    } else {
      _ = @consider(from.bent(correction, 0.3))
      return
    }
  }
}

// The polynomial that best describes how far the sound runs ahead of the draft, in cycles.
fn angle_error(measured: Measurement, attack: Attack) -> [F64; 4] {
  (rc, rs) = (measured.rc, measured.rs)
  power = rc[0] * rc[0] + rs[0] * rs[0] + 1e-9
  var terms = [0.0; 4]
  for bend in bends[attack][1..] {
    lead = (math.dot(bend.terms, rc) * rs[0] - math.dot(bend.terms, rs) * rc[0]) / power
    for k in 0..4 { terms[k] += lead / bend.mean_square / tau * bend.terms[k] }
  }

  terms
}

fn Climb.tune_envelope(edit self) {
  @walk((best, way) => best.reshaped(try Span.of(best.span + way), best.attack))
  @walk((best, way) => best.reshaped(best.span, try Attack.of(best.attack + way)))

  // A slower rise makes a tone wider, so it may only help if the tone is also made shorter.
  @walk((best, way) => {
    best.reshaped(try Span.of(best.span - way), try Attack.of(best.attack + way))
  })
}

// The stride doubles while it helps, since tuning may have made the tone far longer than it began.
fn Climb.tune_start(edit self, stride: Int) -> Bool {
  for way in [1, -1] {
    var step = way * stride
    while @consider(@best.delayed(step)) { step *= 2 }
    if step != way * stride { return true }
  }

  false
}

// Takes steps one way for as long as they help, or else the other way.
fn Climb.walk(edit self, step: fn(Draft, Int) -> Draft?) {
  for way in [1, -1] {
    var has_moved = false
    while step(@best, way) is some(draft) and @consider(draft) { has_moved = true }
    if has_moved { return }
  }
}

// Whether the stream has a tone that's close to the draft. Pitches are far apart at the top of the
// range, so a long tone there would drift out of step with the sound.
fn survives_rounding(draft: Draft) -> Bool {
  pitch = nearest_pitch(unaliased(draft).frequency)
  cycles_per_step = F64(2 * pitch + 1) * frequency_of(1) * F64(draft.length())
  cycles_per_step <= 0.75
    and glide_steps(draft).abs() <= max_tuned_glide
    and curve_steps(draft).abs() <= max_tuned_curve
}

// Whether the draft is under the quietest level. Its samples would round to little of use, and in
// near silence every frame would grow such a draft to the greatest length, only to drop it.
fn is_too_faint(draft: Draft, measured: Measurement) -> Bool {
  (cosine, sine) = measured.best_mix()
  cosine.hypot(sine) * envelope_peaks[draft.attack] < F64(eighths_of(0)) / 8.0
}

fn glide_steps(draft: Draft) -> F64 { 2.0 * draft.glide * F64(draft.length()).powi(2) }
fn curve_steps(draft: Draft) -> F64 { draft.curve * F64(draft.length()).powi(3) }

// Rounds from the curve down to the level, and lets each parameter make up for those before it.
fn rounded(draft: Draft, edit band: Excerpt) -> Tone? {
  var near = unaliased(draft)
  curve = nearest(curve_steps(near), min_curve, max_curve)
  near = near.bent(bends[near.attack][3].terms, F64(curve) - curve_steps(near))
  glide = nearest(glide_steps(near), -1024, 1023)
  near = near.bent(bends[near.attack][2].terms, (F64(glide) - glide_steps(near)) / 2.0)
  pitch = nearest_pitch(near.frequency)
  near.frequency = frequency_of(pitch)

  measured = near.measure(edit band)
  (cosine, sine) = measured.best_mix()
  phase = nearest((-sine).atan2(cosine) / tau * 64.0, -32, 32).floor_mod(64)
  level = try nearest_level(best_amount(measured, phase) * envelope_peaks[near.attack])
  Tone {
    start: near.start,
    span: near.span,
    attack: near.attack,
    pitch,
    glide,
    curve,
    phase,
    level,
  }
}

fn nearest(x: F64, low: Int, high: Int) -> Int { x.round().to_int_clamped(low, high) }

fn nearest_pitch(frequency: F64) -> Pitch {
  nearest((frequency.max_ignoring_nan(0.0) / frequency_of(1)).sqrt(), 0, 16_383)
}

// The same wave, described with a frequency from 0 to a half.
fn unaliased(draft: Draft) -> Draft {
  frequency = draft.frequency - draft.frequency.round()
  if frequency >= 0.0 { return Draft { ..draft, frequency } }
  Draft { ..draft, frequency: -frequency, glide: -draft.glide, curve: -draft.curve }
}

// The amount of the wave at this phase that leaves the least error.
fn best_amount(measured: Measurement, phase: Int) -> F64 {
  angle = tau * F64(phase) / 64.0
  (c, s) = (angle.cos(), -angle.sin())
  energy = c * c * measured.cc + 2.0 * c * s * measured.cs + s * s * measured.ss
  (c * measured.rc[0] + s * measured.rs[0]) / (energy + 1e-9)
}

// Returns none if silence is nearer than the quietest level.
fn nearest_level(amplitude: F64) -> Level? {
  if amplitude <= 0.5 { return none }
  for level in 0..127 {
    if amplitude * 16.0 < F64(eighths_of(level) + eighths_of(level + 1)) { return level }
  }

  127
}
