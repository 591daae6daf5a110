// A tone whose pitch isn't rounded yet, and how well it matches the remaining sound.
import cpu/simd512
import ./bands { Excerpt }
import ./rows { Row, pick, plus, row, times, width }
import ./tone { Attack, Length, Span, envelope, length_of, rise_rates, risen_envelope }

// At n samples from its start, a draft has turned frequency * n + glide * n^2 + curve * n^3 cycles.
// It has no phase or level, since a measurement gives the best ones.
pub data Draft {
  start: Int,
  span: Span,
  attack: Attack,
  frequency: F64,
  glide: F64 = 0.0,
  curve: F64 = 0.0,
}

pub fn Draft.length(self) -> Length { length_of(@span) }

// Starts later by this many samples, and has the same pitch as before at each moment.
pub fn Draft.delayed(self, samples: Int) -> Draft {
  n = F64(samples)
  Draft {
    ..self,
    start: @start + samples,
    frequency: @frequency + 2.0 * @glide * n + 3.0 * @curve * n * n,
    glide: @glide + 3.0 * @curve * n,
  }
}

// Has another envelope, whose rise is half done at the same moment as this one's.
pub fn Draft.reshaped(self, span: Span, attack: Attack) -> Draft {
  Draft { ..self, span, attack }.delayed(half_rise(@span, @attack) - half_rise(span, attack))
}

fn half_rise(span: Span, attack: Attack) -> Int {
  rate = rise_rates[attack].to_int() else panic("the rates are finite")
  length_of(span) / (2 * rate)
}

// Turns further by `scale` times a polynomial in u, the fraction of its length that has passed.
// `terms` has the coefficients from u^0 up, and the first only moves the phase.
pub fn Draft.bent(self, terms: [F64; 4], scale: F64) -> Draft {
  length = F64(@length())
  Draft {
    ..self,
    frequency: @frequency + scale * terms[1] / length,
    glide: @glide + scale * terms[2] / length.powi(2),
    curve: @curve + scale * terms[3] / length.powi(3),
  }
}

// Sums over a draft's samples, where c and s are its cosine and sine under its envelope, and r is
// the remaining sound.
pub data Measurement {
  rc: [F64; 4],  // The sums of r * c * u^k, for k from 0 to 3.
  rs: [F64; 4],
  cc: F64,
  ss: F64,
  cs: F64,
  has_moments: Bool,  // If not, the sums for k above 0 are left at zero.
}

// The amounts of the cosine and the sine that leave the least error.
pub fn Measurement.best_mix(self) -> (F64, F64) {
  // In a tone of less than a cycle, the two are nearly the same wave. This penalty keeps the answer
  // from being two huge amounts that cancel, which wouldn't survive rounding.
  penalty = 0.002 * (@cc + @ss) + 1e-9
  (cc, ss) = (@cc + penalty, @ss + penalty)
  determinant = cc * ss - @cs * @cs
  ((@rc[0] * ss - @rs[0] * @cs) / determinant, (@rs[0] * cc - @rc[0] * @cs) / determinant)
}

// About how far the squared error would fall, with the best phase and level.
pub fn Measurement.gain(self) -> F64 {
  (cosine, sine) = @best_mix()
  cosine * @rc[0] + sine * @rs[0]
}

// Measures in one band, and scales the sums up to the full sample rate. Only tuning
// the pitch needs the moments, which are the sums with a power of u.
pub fn Draft.measure(self, edit band: Excerpt, with_moments: Bool = false) -> Measurement {
  require @start >= 0

  depth = band.depth
  step = 1 << depth
  first = @start.ceil_div(step)
  count = (@start + @length()).ceil_div(step) - first
  length = F64(@length())
  sweep = Sweep {
    count,
    rise_count: ((2 * half_rise(@span, @attack)) >> depth) + 3,
    first_u: F32(F64(first * step - @start) / length),
    step_u: F32(F64(step) / length),
    half_sample: F32(0.5 / length),
    rise_rate: rise_rates[@attack],
    linear: F32(@frequency * length),
    quadratic: F32(@glide * length.powi(2)),
    cubic: F32(@curve * length.powi(3)),
  }

  sums = correlate(band.window(first, count.round_up(width)), sweep, with_moments)
  var rc = [0.0; 4], rs = [0.0; 4]
  for k, both in sums.products {
    (rc[k], rs[k]) = (F64(both[0]) * F64(step), F64(both[half]) * F64(step))
  }

  Measurement {
    rc,
    rs,
    cc: F64(sums.squares[0]) * F64(step),
    ss: F64(sums.squares[half]) * F64(step),
    cs: F64(sums.cross[0]) * F64(step),
    has_moments: with_moments,
  }
}

// A draft in terms of u.
type Sweep {
  count: Size,
  rise_count: Size,  // The envelope has finished rising after this many samples.
  first_u: F32,
  step_u: F32,
  half_sample: F32,
  rise_rate: F32,
  linear: F32,
  quadratic: F32,
  cubic: F32,
}

const half = width / 2

// Each sum is spread over half a row, with the cosine's in the first half and the sine's in the
// second. Sample n goes to lane n % 8, since the order of the additions decides the last bits.
type Sums {
  products: [Row; 4] = [[0.0; width]; 4],
  squares: Row = [0.0; width],
  cross: Row = [0.0; width],
}

// Returns each total in the first lane of its half.
simd fn correlate(sound: [F32], sweep: Sweep, with_moments: Bool) -> Sums {
  simd512.enable()
  if with_moments { sum_rows(sound, sweep, 4) } else { sum_rows(sound, sweep, 1) }
}

inline fn sum_rows(sound: [F32], sweep: Sweep, powers: Size) -> Sums {
  var sums = Sums {}, index = row(k => F32(k))
  if sound.size < width { return sums }
  last = sound.size / width - 1
  risen = min(sweep.rise_count.ceil_div(width), last)
  for at in 0..risen {
    sums.add(
      sound.chunk(at, width),
      edit index,
      sweep,
      powers,
      (u, _) => envelope(u, sweep.rise_rate),
    )
  }

  for at in risen..last {
    sums.add(sound.chunk(at, width), edit index, sweep, powers, (u, _) => risen_envelope(u))
  }

  // The last row may run past the end, where the envelope stays at zero.
  lanes = F32(sweep.count.round_up(half) - last * width)
  sums.add(sound.chunk(last, width), edit index, sweep, powers, (u, k) => {
    envelope(if (u < 1.0) & (F32(k) < lanes) { u } else { 1.0 }, sweep.rise_rate)
  })

  for power in 0..powers { sums.products[power] = totals(sums.products[power]) }
  Sums { ..sums, squares: totals(sums.squares), cross: totals(sums.cross) }
}

// Adds a row of samples, whose numbers are in `index`, and moves that on to the next row.
inline fn Sums.add(
  edit self,
  sound: [F32],
  edit index: Row,
  sweep: Sweep,
  powers: Size,
  height_at: fn(F32, Int) -> F32,
) {
  u = row(k => index[k].mul_add(sweep.step_u, sweep.first_u))
  index = row(k => index[k] + F32(width))
  var c = [F32(0); width], s = [F32(0); width]
  for k in 0..width {
    height = height_at(u[k] + sweep.half_sample, k)
    speed = u[k].mul_add(u[k].mul_add(sweep.cubic, sweep.quadratic), sweep.linear)
    (cosine, sine) = circle(u[k] * speed)
    (c[k], s[k]) = (height * cosine, height * sine)
  }

  @add_half(0, sound, u, c, s, powers)
  @add_half(half, sound, u, c, s, powers)
}

inline fn Sums.add_half(
  edit self,
  first: Size,
  sound: [F32],
  u: Row,
  c: Row,
  s: Row,
  powers: Size,
) {
  both = pick(c, s, k => first + k % half + k / half * width)
  sines = pick(s, s, k => k ^ first)
  @squares = row(k => both[k].mul_add(both[k], @squares[k]))
  @cross = row(k => both[k].mul_add(sines[k], @cross[k]))
  var weighted = row(k => sound[first + k % half])
  for power in 0..powers {
    @products[power] = row(k => both[k].mul_add(weighted[k], @products[power][k]))
    weighted = times(weighted, pick(u, u, k => first + k % half))
  }
}

inline fn totals(sums: Row) -> Row {
  of_2 = plus(sums, pick(sums, sums, k => k ^ 4))
  of_4 = plus(of_2, pick(of_2, of_2, k => k ^ 2))
  plus(of_4, pick(of_4, of_4, k => k ^ 1))
}

// The cosine and sine of an angle in cycles, to within 0.0015, by fitted polynomials.
inline fn circle(cycles: F32) -> (F32, F32) {
  x = cycles - cycles.round_half_even()
  xx = x * x
  cosine = xx.mul_add(xx.mul_add(xx.mul_add(-59.58028, 61.107297), -19.552735), 0.9985668)
  sine = x * xx.mul_add(xx.mul_add(xx.mul_add(-56.03847, 77.9094), -41.091116), 6.278554)
  (cosine, sine)
}
