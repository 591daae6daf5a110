// A tone whose pitch isn't rounded yet, and how well it matches the remaining sound.
import ./bands { Bands, Depth }
import ./fft { Row, lanes, total }
import /src/tone { Attack, Length, Span, envelope, length_of, rise_rates }

// At n samples from its start, a draft has turned frequency * n + glide * n^2 + curve * n^3 cycles.
// It has no phase or level, since a measurement gives the best ones.
pub data Draft {
  start: Int,
  span: Span,
  attack: Attack,
  frequency: F64,
  glide: F64 = 0.0,
  curve: F64 = 0.0,
}

pub fn Draft.length(self) -> Length { length_of(@span) }

// Starts later by this many samples, and has the same pitch as before at each moment.
pub fn Draft.delayed(self, samples: Int) -> Draft {
  n = F64(samples)
  Draft {
    ..self,
    start: @start + samples,
    frequency: @frequency + 2.0 * @glide * n + 3.0 * @curve * n * n,
    glide: @glide + 3.0 * @curve * n,
  }
}

// Has another envelope, whose rise is half done at the same moment as this one's.
pub fn Draft.reshaped(self, span: Span, attack: Attack) -> Draft {
  Draft { ..self, span, attack }.delayed(half_rise(@span, @attack) - half_rise(span, attack))
}

fn half_rise(span: Span, attack: Attack) -> Int {
  rate = rise_rates[attack].to_int() else panic("the rates are finite")
  length_of(span) / (2 * rate)
}

// Turns further by `scale` times a polynomial in u, the fraction of its length that has passed.
// `terms` has the coefficients from u^0 up, and the first only moves the phase.
pub fn Draft.bent(self, terms: [F64; 4], scale: F64) -> Draft {
  length = F64(@length())
  Draft {
    ..self,
    frequency: @frequency + scale * terms[1] / length,
    glide: @glide + scale * terms[2] / length.powi(2),
    curve: @curve + scale * terms[3] / length.powi(3),
  }
}

// Sums over a draft's samples, where c and s are its cosine and sine under its envelope, and r is
// the remaining sound.
pub data Measurement {
  rc: [F64; 4],  // The sums of r * c * u^k, for k from 0 to 3.
  rs: [F64; 4],
  cc: F64,
  ss: F64,
  cs: F64,
}

// The amounts of the cosine and the sine that leave the least error.
pub fn Measurement.best_mix(self) -> (F64, F64) {
  // In a tone of less than a cycle, the two are nearly the same wave. This penalty keeps the answer
  // from being two huge amounts that cancel, which wouldn't survive rounding.
  penalty = 0.002 * (@cc + @ss) + 1e-9
  (cc, ss) = (@cc + penalty, @ss + penalty)
  determinant = cc * ss - @cs * @cs
  ((@rc[0] * ss - @rs[0] * @cs) / determinant, (@rs[0] * cc - @rc[0] * @cs) / determinant)
}

// About how far the squared error would fall, with the best phase and level.
pub fn Measurement.gain(self) -> F64 {
  (cosine, sine) = @best_mix()
  cosine * @rc[0] + sine * @rs[0]
}

// Measures in the band at this depth, and scales the sums up to the full sample rate.
pub fn Draft.measure(self, residual: Bands, depth: Depth) -> Measurement {
  require @start >= 0

  step = 1 << depth
  first = @start.ceil_div(step)
  count = (@start + @length()).ceil_div(step) - first
  length = F64(@length())
  sweep = Sweep {
    first_u: F32(F64(first * step - @start) / length),
    step_u: F32(F64(step) / length),
    half_sample: F32(0.5 / length),
    rise_rate: rise_rates[@attack],
    linear: F32(@frequency * length),
    quadratic: F32(@glide * length.powi(2)),
    cubic: F32(@curve * length.powi(3)),
  }

  rows = correlate(residual.window(depth, first, count.round_up(lanes)), sweep)
  var sums = [0.0; 11]
  for k, row in rows { sums[k] = F64(total(row)) * F64(step) }

  Measurement {
    rc: [sums[0], sums[1], sums[2], sums[3]],
    rs: [sums[4], sums[5], sums[6], sums[7]],
    cc: sums[8],
    ss: sums[9],
    cs: sums[10],
  }
}

// A draft in terms of u.
type Sweep {
  first_u: F32,
  step_u: F32,
  half_sample: F32,
  rise_rate: F32,
  linear: F32,
  quadratic: F32,
  cubic: F32,
}

// Returns a Measurement's sums in order, each spread over the lanes.
simd fn correlate(sound: [F32], sweep: Sweep) -> [Row; 11] {
  var sums = [[F32(0); lanes]; 11]
  var index: Row = [0.0, 1.0, 2.0, 3.0, 4.0, 5.0, 6.0, 7.0]
  for row in 0..sound.size / lanes {
    for k in 0..lanes {
      u = index[k].mul_add(sweep.step_u, sweep.first_u)
      index[k] += F32(lanes)

      // The last row may run past the end, where the envelope stays at zero.
      middle = u + sweep.half_sample
      height = envelope(if middle < 1.0 { middle } else { 1.0 }, sweep.rise_rate)
      (cosine, sine) = circle(u * u.mul_add(u.mul_add(sweep.cubic, sweep.quadratic), sweep.linear))
      (c, s) = (height * cosine, height * sine)
      r = sound[row * lanes + k]
      (ru, ruu) = (r * u, r * u * u)
      sums[0][k] = c.mul_add(r, sums[0][k])
      sums[1][k] = c.mul_add(ru, sums[1][k])
      sums[2][k] = c.mul_add(ruu, sums[2][k])
      sums[3][k] = c.mul_add(ruu * u, sums[3][k])
      sums[4][k] = s.mul_add(r, sums[4][k])
      sums[5][k] = s.mul_add(ru, sums[5][k])
      sums[6][k] = s.mul_add(ruu, sums[6][k])
      sums[7][k] = s.mul_add(ruu * u, sums[7][k])
      sums[8][k] = c.mul_add(c, sums[8][k])
      sums[9][k] = s.mul_add(s, sums[9][k])
      sums[10][k] = c.mul_add(s, sums[10][k])
    }
  }

  sums
}

// The cosine and sine of an angle in cycles, to within 0.0015, by fitted polynomials.
inline fn circle(cycles: F32) -> (F32, F32) {
  x = cycles - cycles.round_half_even()
  xx = x * x
  cosine = xx.mul_add(xx.mul_add(xx.mul_add(-59.58028, 61.107297), -19.552735), 0.9985668)
  sine = x * xx.mul_add(xx.mul_add(xx.mul_add(-56.03847, 77.9094), -41.091116), 6.278554)
  (cosine, sine)
}
