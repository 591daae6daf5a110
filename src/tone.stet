// A tone that bends and fades, and the exact samples that it stands for.
//
// With u going from 0 to 1 over the tone's length, sample n is close to
//
//   amplitude * envelope(u) * cos(2 pi * (phase + frequency * n + glide * u^2 + curve * u^3))
//
// The samples are worked out with integers and two tables, so the encoder knows exactly what every
// decoder will play. Any change to them is a change to the stream's format.
part proofs/tone

import math { tau }
import cpu/simd
import cpu/simd512
import ./rows { width }

// A WAV file of 16-bit samples can't hold more than this.
pub const max_samples = 2_147_483_629

pub type SampleCount = Int where 0 <= it <= max_samples

// In samples per second. A WAV file's header has to hold twice this.
pub type SampleRate = Int where 1 <= it < 1 << 31

// A curve's ten bits go down to -512, but the four lowest values would end a tone with a zero byte,
// and a reader takes that for padding (stream.stet).
pub const min_curve = -508
pub const max_curve = 511

pub type Start = Int where 0 <= it < 1 << 31
pub type Span = Int where 0 <= it < 64                   // Four steps double the length.
pub type Attack = Int where 0 <= it < 8                  // From a sharp strike to a slow swell.
pub type Pitch = Int where 0 <= it < 1 << 14             // The steps are finest for low sounds.
pub type Glide = Int where -1024 <= it < 1024            // In half cycles.
pub type Curve = Int where min_curve <= it <= max_curve  // In whole cycles.
pub type Phase = Int where 0 <= it < 64                  // In 64ths of a cycle.
pub type Level = Int where 0 <= it < 128                 // Eight steps double the amplitude.

pub const max_length = 7 << 15
pub const max_amplitude = 15 << 12

pub type Length = Int where 4 <= it <= max_length

pub data Tone {
  start: Start,
  span: Span,
  attack: Attack,
  pitch: Pitch,
  glide: Glide,
  curve: Curve,
  phase: Phase,
  level: Level,
}

// In samples: 4, 5, 6, 7, 8, 10, 12, 14, 16, 20 and so on.
pub fn length_of(span: Span) -> Length { (4 + span % 4) << (span / 4) }

// In cycles per sample, from 0 to just under a half.
pub fn frequency_of(pitch: Pitch) -> F64 { F64(pitch * pitch) / F64(1 << 29) }

// The peak of the envelope, in eighths of a sample's step.
pub fn eighths_of(level: Level) -> Int {
  claim 8 <= result <= 8 * max_amplitude

  (8 + level % 8) << (level / 8)
}

pub fn Tone.length(self) -> Length { length_of(@span) }

// The position just after the tone's last sample.
pub fn Tone.end(self) -> Int { @start + @length() }

pub fn Tone.fits(self, sample_count: SampleCount) -> Bool { @end() <= sample_count }

// The same sound, this many samples later.
pub fn Tone.moved(self, samples: Int) -> Tone { Tone { ..self, start: @start + samples } }

pub fn Tone.overlaps(self, from: Int, to: Int) -> Bool { @start < to and from < @end() }

// For each attack, how many times its rise would fit in the tone's length.
pub const rise_rates: [F32; 8] = [1024.0, 256.0, 64.0, 16.0, 8.0, 4.0, 2.0, 1.0]

// A smooth rise, times a fade that's close to exp(-4u) and ends at zero.
pub inline fn envelope(u: F32, rise_rate: F32) -> F32 {
  rising = u * rise_rate
  risen = if rising < 1.0 { rising } else { 1.0 }
  risen * risen * risen.mul_add(-2.0, 3.0) * fade(u) * (1.0 - eighth_power(u))
}

// The same, once the rise is over.
pub inline fn risen_envelope(u: F32) -> F32 { fade(u) * (1.0 - eighth_power(u)) }

inline fn fade(u: F32) -> F32 { eighth_power(squared(squared(u.mul_add(-0.125, 1.0)))) }
inline fn squared(x: F32) -> F32 { x * x }
inline fn eighth_power(x: F32) -> F32 { squared(squared(squared(x))) }

const table_size = 4096
const table_one = 1 << 14

type Entry = i32 where -table_one <= it <= table_one

fn entry(x: F64) -> Entry {
  i32((x * F64(table_one)).round().to_int(-table_one, table_one) else panic("it's from -1 to 1"))
}

// The middle of a table's step, from 0 to 1.
fn middle(step: Int) -> F64 { (F64(step) + 0.5) / F64(table_size) }

fn envelope_at(attack: Attack, step: Int) -> F64 {
  F64(envelope(F32(middle(step)), rise_rates[attack]))
}

fn peak_of(attack: Attack) -> F64 {
  var peak = 0.0
  for step in 0..table_size { peak = peak.max_ignoring_nan(envelope_at(attack, step)) }
  peak
}

// The highest value of `envelope` for each attack. A tone's envelope is scaled to reach 1.
pub const envelope_peaks = List.filled_by(8, attack => peak_of(attack))

fn envelope_table() -> [Entry; 8 * table_size] {
  var entries: [Entry; 8 * table_size] = [0; 8 * table_size]
  for attack in 0..8 {
    for step in 0..table_size {
      entries[attack * table_size + step] =
        entry(envelope_at(attack, step) / envelope_peaks[attack])
    }
  }

  entries
}

fn cosine_table() -> [Entry; table_size] {
  var entries: [Entry; table_size] = [0; table_size]
  for step in 0..table_size { entries[step] = entry((tau * middle(step)).cos()) }
  entries
}

const envelopes = envelope_table()
const cosines = cosine_table()

const whole_cycle: i128 = 1 << 64

// A tone that's ready to be played. Its angles are in 2^-64 of a cycle, so they wrap as angles do.
pub type Voice {
  angle: u64,
  linear: u64,
  quadratic: u64,
  cubic: u64,
  half_step: u32,  // Half a sample, in 2^-32 of the tone's length.
  attack: Attack,
  eighths: Int where 0 <= it <= 8 * max_amplitude,
}

pub fn Tone.voice(self) -> Voice {
  length = @length()
  Voice {
    angle: u64(@phase) << 58,
    linear: u64(@pitch * @pitch) << 35,
    quadratic: u64.wrap(i128(@glide) * (whole_cycle / 2) / (length * length)),
    cubic: u64.wrap(i128(@curve) * whole_cycle / (length * length * length)),
    half_step: u32((1 << 31) / length),
    attack: @attack,
    eighths: eighths_of(@level),
  }
}

inline fn Voice.angle_at(self, n: Int) -> u64 {
  time = u64.wrap(n)
  ((@cubic *% time +% @quadratic) *% time +% @linear) *% time +% @angle
}

// The middle of sample n, in 2^-32 of the tone's length.
inline fn Voice.progress_at(self, n: Int) -> u32 { (u32.wrap(n) *% 2 +% 1) *% @half_step }

// The tone's sample n, counting from its start.
pub inline fn Voice.sample(self, n: Int) -> i32 {
  claim -max_amplitude <= result <= max_amplitude

  height = envelopes[@attack * table_size + Int(@progress_at(n) >> 20)]
  shape = Int(height) * cosines[Int(@angle_at(n) >> 52)]
  i32((shape * @eighths + (1 << 30)) >> 31)
}

// Adds the tone's samples from `first` on to the sums, which need room for them.
//
// Each lane takes every 16th sample. Its angle is a cubic, so three differences step it exactly.
pub simd fn Voice.add_to(self, edit sums: [i32], first: Size) {
  claim every k in 0..sums.size { sums[k] == (old sums)[k] +% @sample(first + k) }

  simd512.enable()
  simd.enable_gathers()
  var angle = [u64(0); width], speed = [u64(0); width], bend = [u64(0); width]
  var progress = [u32(0); width]
  for k in 0..width {
    proof lane_starts(self, first + k)
    angle[k] = @angle_at(first + k)
    speed[k] = @angle_at(first + k + width) -% angle[k]
    bend[k] = @angle_at(first + k + 2 * width) -% angle[k] -% speed[k] *% 2
  }

  for k in 0..width { progress[k] = @progress_at(first + k) }
  twist = @cubic *% (6 * width * width * width)
  stride = @half_step *% (2 * width)
  eighths = i32(@eighths)
  heights = envelopes[@attack * table_size..][..table_size]
  for at in 0..sums.size by width {
    invariant every k in 0..min(at, sums.size) { sums[k] == (old sums)[k] +% @sample(first + k) }
    invariant every k in at..sums.size { sums[k] == (old sums)[k] }
    invariant every k in 0..width { progress[k] == @progress_at(first + at + k) }
    invariant every k in 0..width { @is_lane(first + at + k, angle[k], speed[k], bend[k]) }

    var height = [i32(0); width], turn = [u32(0); width], wave = [i32(0); width]

    // In a long tone, a row's heights are neighbors in the table, so one load gets them all.
    step = Int(@progress_at(first + at) >> 20)
    if @half_step <= 1 << 19 and step <= table_size - width {
      var near = [i32(0); width]
      for k in 0..width { near[k] = heights[step + k] }
      prove every k in 0..width { step <= progress[k] >> 20 < step + width } by {
        heights_are_near(self, first + at, k)
      }

      for k in 0..width {
        height[k] = near[Int(((progress[k] >> 20) -% u32(step)) & 15)]
      }
    } else {
      for k in 0..width { height[k] = heights[Int(progress[k] >> 20)] }
    }

    prove every k in 0..width { height[k] == heights[Int(progress[k] >> 20)] }
    prove every k in 0..width { angle[k] == @angle_at(first + at + k) }
    for k in 0..width { turn[k] = u32(angle[k] >> 32) }
    for k in 0..width { wave[k] = height[k] *% cosines[Int(turn[k] >> 20)] }
    for k in 0..width {
      wave[k] = i32.wrap((Int(wave[k]) * Int(eighths) + (1 << 30)) >> 31)
    }

    // The row is now just what `sample` gives.
    prove every k in 0..width { wave[k] == @sample(first + at + k) }
    if at + width > sums.size {
      for k, edit sum in sums[at..] { sum = sum +% wave[k] }
      return
    }

    for k in 0..width { sums[at + k] = sums[at + k] +% wave[k] }
    for k in 0..width { progress[k] = progress[k] +% stride }
    prove every k in 0..width {
      @is_lane(first + at + k + width, angle[k] +% speed[k], speed[k] +% bend[k], bend[k] +% twist)
    } by {
      lane_steps(self, first + at + k, angle[k], speed[k], bend[k])
    }

    for k in 0..width {
      (angle[k], speed[k], bend[k]) = (angle[k] +% speed[k], speed[k] +% bend[k], bend[k] +% twist)
    }
  }
}
