// Finds the highest peak in the spectra of a frame under eight glides, without working out most of
// them.
//
// Each stage of fft.transform splits a run of points into four, and each of those goes on to become
// its own set of bins. By Parseval's theorem, a run's energy limits every bin that it leads to. So
// a run is dropped as soon as it can't beat the best peak so far. The others get exactly the
// arithmetic of fft.transform, so the peak is the same to the last bit.
import masks { bitmask_x16, clear_first_set_bit, first_set_bit }
import cpu/simd512
import ./fft { Turn }
import ./rows { Row, higher, highest, minus, pick, plus, row, times, width }

// Four points in a row, under each of four glides. Lane k has point k % 4 under glide k / 4.
data Quad { re: Row = [0.0; width], im: Row = [0.0; width] }

// What a quad's four points are multiplied by, after the stage that made them.
type Twist { re: [F32; 4], im: [F32; 4] }

pub const max_size = 512

// Half of the glides.
type Half {
  atoms: List<Quad>,

  // For each run that the second or third stage splits, what turns the energy of its part k % 4
  // into a limit on that part's gains.
  ceilings: [List<Row>; 2],
  weights: List<Row>,  // In the order that `finish` leaves the bins.
}

pub type Bank { size: Size, twists: [List<Twist>; 3], halves: [Half; 2] }

// `position` is where fft.transform would leave it.
pub data Peak { gain: F32 = 0.0, position: Int = 0, glide: Int = 0 }

// Room for one half's transform.
pub type Spectrum { quads: List<Quad>, limits: List<Row> }

pub fn Spectrum.new() -> Spectrum {
  Spectrum { quads: List.filled(max_size / 4, Quad {}), limits: List.filled(16, row(_ => 0.0)) }
}

// A limit is raised by this factor, which is far more than rounding could add to a gain.
const slack: F32 = 1.0001

// A frame is multiplied by the atoms and transformed, and a bin's gain is its squared magnitude
// times its weight.
pub fn Bank.new(atoms: [fft.Point], weights: [fft.Lanes]) -> Bank {
  require atoms.size is 128 | 256 | 512, weights.size == atoms.size

  size = atoms.size
  Bank {
    size,
    twists: [twists_of(size), twists_of(size / 4), twists_of(last_run(size))],
    halves: [Half.new(atoms, weights, 0), Half.new(atoms, weights, 4)],
  }
}

// The number of points in the last runs that are split.
inline fn last_run(size: Size) -> Size {
  if size == 256 { 16 } else { 32 }
}

fn twists_of(run: Size) -> List<Twist> {
  var twists = List.filled(run / 4, Twist { re: [0.0; 4], im: [0.0; 4] })
  for at in 0..run {
    turn = fft.turns[[0, 2, 1, 3][at / (run / 4)] * (at % (run / 4)) * (fft.max_size / run)]
    (twists[at / 4].re[at % 4], twists[at / 4].im[at % 4]) = (turn.re, turn.im)
  }

  twists
}

fn Half.new(atoms: [fft.Point], weights: [fft.Lanes], first_glide: Size) -> Half {
  part = last_run(atoms.size) / 4
  Half {
    atoms: atoms.chunks(4).map(points => Quad {
      re: row(k => points[k % 4].re[first_glide + k / 4]),
      im: row(k => points[k % 4].im[first_glide + k / 4]),
    }),
    ceilings: [ceilings_of(weights, first_glide, 4), ceilings_of(weights, first_glide, 16)],
    weights: List.filled_by(atoms.size / 4, at => {
      row(k => weights[(at / part * 4 + k % 4) * part + at % part][first_glide + k / 4])
    }),
  }
}

fn ceilings_of(weights: [fft.Lanes], first_glide: Size, runs: Size) -> List<Row> {
  part = weights.size / runs / 4
  weights.chunks(4 * part).map(run => row(k => {
    var most = F32(0)
    for bin in run.chunk(k % 4, part) { most = higher(most, bin[first_glide + k / 4]) }
    most * F32(part) * slack
  }))
}

pub fn Bank.best_gain(self, sound: [F32], edit spectrum: Spectrum) -> F32 {
  @search(sound, false, edit spectrum).gain
}

// Of equal peaks, it's the first by position and then by glide.
pub fn Bank.best_peak(self, sound: [F32], edit spectrum: Spectrum) -> Peak {
  @search(sound, true, edit spectrum)
}

// Each size gets its own copy of the loops, with their counts known.
simd fn Bank.search(self, sound: [F32], locates: Bool, edit spectrum: Spectrum) -> Peak {
  simd512.enable()
  var best = Peak {}
  for half in 0..2 {
    match @size {
      128 => @search_half(128, half, sound, locates, edit spectrum, edit best)
      256 => @search_half(256, half, sound, locates, edit spectrum, edit best)
      else => @search_half(512, half, sound, locates, edit spectrum, edit best)
    }
  }

  best
}

inline fn Bank.search_half(
  self,
  size: Size,
  index: Size,
  sound: [F32],
  locates: Bool,
  edit spectrum: Spectrum,
  edit best: Peak,
) {
  half = @halves[index]
  edit quads = spectrum.quads[..size / 4]
  edit limits = spectrum.limits[..16]
  energies =
    begin(sound[..size], half.atoms[..size / 4], @twists[0][..size / 4], edit quads, size / 64)
  for run in 0..4 { limits[run] = times(energies[run], half.ceilings[0][run]) }

  count = last_run(size) / 4
  var waiting: u64 = 0b1111
  if size > 128 {
    // The most promising run goes first, so that its peak rules out as many others as it can.
    coarse = highest_by_glide(limits[0], limits[1], limits[2], limits[3])
    top = highest(coarse)
    if top <= best.gain { return }
    leader = first_set_bit(bitmask_x16(k => coarse[k] == top))
    if exceeds(@split_again(half, edit quads, leader, count), best.gain) {
      @finish(index, edit quads, leader, count, locates, edit best)
    }

    bar = best.gain
    var others = u64(bitmask_x16(k => coarse[k] > bar)) & ~(u64(1) << leader)
    waiting = 0
    while others != 0 {
      run = first_set_bit(others)
      others = clear_first_set_bit(others)
      limit = @split_again(half, edit quads, run, count)
      limits[run] = limit
      waiting |= u64(Int(exceeds(limit, bar))) << run
    }
  }

  while waiting != 0 {
    run = first_set_bit(waiting)
    waiting = clear_first_set_bit(waiting)
    if exceeds(limits[run], best.gain) {
      @finish(index, edit quads, run, count, locates, edit best)
    }
  }
}

inline fn exceeds(values: Row, bar: F32) -> Bool { bitmask_x16(k => values[k] > bar) != 0 }

// Multiplies the sound by the atoms and does two stages, which leave 16 runs of `count` quads.
// They're done a column at a time, so that fetching the atoms overlaps with the arithmetic. Returns
// the energies for each quarter, as `energies_of` has them.
inline fn begin(
  sound: [F32],
  atoms: [Quad],
  twists: [Twist],
  edit quads: [Quad],
  count: Size,
) -> [Row; 4] {
  var squares = [[F32(0); width]; 16]
  for column in 0..count {
    var grid = [Quad {}; 16]
    for near in 0..4 {
      var parts = [Quad {}; 4]
      for far in 0..4 {
        at = (4 * far + near) * count + column
        (samples, atom) = (sound.chunk(at, 4), atoms[at])
        spread = row(k => samples[k % 4])
        parts[far] = Quad { re: times(spread, atom.re), im: times(spread, atom.im) }
      }

      parts = butterfly(parts[0], parts[1], parts[2], parts[3])
      grid[near] = parts[0]
      for far in 1..4 {
        grid[4 * far + near] = twisted(parts[far], twists[(4 * far + near) * count + column])
      }
    }

    for far in 0..4 {
      parts = butterfly(grid[4 * far], grid[4 * far + 1], grid[4 * far + 2], grid[4 * far + 3])
      for near in 0..4 {
        quads[(4 * far + near) * count + column] = parts[near]
        squares[4 * far + near] = plus_squares(squares[4 * far + near], parts[near])
      }
    }
  }

  var energies = [[F32(0); width]; 4]
  for far in 0..4 {
    energies[far] = energies_of(
      squares[4 * far],
      squares[4 * far + 1],
      squares[4 * far + 2],
      squares[4 * far + 3],
    )
  }

  energies
}

inline fn plus_squares(sums: Row, quad: Quad) -> Row {
  row(k => quad.re[k].mul_add(quad.re[k], quad.im[k].mul_add(quad.im[k], sums[k])))
}

// From the squares in each of a run's parts. Lane k has the energy of part k % 4.
inline fn energies_of(a: Row, b: Row, c: Row, d: Row) -> Row {
  pair_sums(pair_sums(a, b), pair_sums(c, d))
}

// The third stage, for one run of `count` quads. Returns the limits of its parts.
inline fn Bank.split_again(self, half: Half, edit quads: [Quad], run: Int, count: Size) -> Row {
  edit points = quads.chunk(run, count)
  twists = @twists[1].chunk(run % 4, count)
  quarter = count / 4
  var squares = [[F32(0); width]; 4]
  for at in 0..quarter {
    var parts = [Quad {}; 4]
    for part in 0..4 {
      parts[part] = twisted(points[at + part * quarter], twists[at + part * quarter])
    }

    parts = butterfly(parts[0], parts[1], parts[2], parts[3])
    for part in 0..4 {
      points[at + part * quarter] = parts[part]
      squares[part] = plus_squares(squares[part], parts[part])
    }
  }

  times(energies_of(squares[0], squares[1], squares[2], squares[3]), half.ceilings[1][run])
}

// Takes the four parts of a run through their last stages side by side, and keeps the best peak.
inline fn Bank.finish(
  self,
  half: Size,
  edit quads: [Quad],
  run: Int,
  count: Size,
  locates: Bool,
  edit best: Peak,
) {
  edit points = quads.chunk(run, count)
  twists = @twists[2][..count]
  weights = @halves[half].weights.chunk(run, count)
  var bins = [Quad {}; 8]
  early = across_parts(points, twists, 0, count / 4)
  if count == 4 {
    last = butterfly(early[0], early[1], early[2], early[3])
    for at in 0..4 { bins[at] = last[at] }
  } else {
    late = across_parts(points, twists, 1, 2)
    even = butterfly(early[0], early[2], late[0], late[2])
    odd = butterfly(early[1], early[3], late[1], late[3])
    for at in 0..4 {
      other = if at == 0 { odd[0] } else { turned(odd[at], eighth_turns[at]) }
      (bins[2 * at], bins[2 * at + 1]) = (sum_of(even[at], other), difference(even[at], other))
    }
  }

  var most = [F32(0); width]
  for at in 0..8 {
    if at < count {
      (re, im, weight) = (bins[at].re, bins[at].im, weights[at])
      gains = row(k => weight[k] * (re[k] * re[k] + im[k] * im[k]))
      points[at].re = gains
      most = row(k => higher(gains[k], most[k]))
    }
  }

  gain = highest(most)
  if locates and gain >= best.gain { locate(points, 4 * count * run, 4 * half, edit best) }
  best.gain = higher(gain, best.gain)
}

const eighth_turns = [0, 2, 1, 3].map(eighths => fft.turns[eighths * fft.max_size / 8])

// Looks through the gains that `finish` has left in a run's real parts.
fn locate(run: [Quad], first_position: Int, first_glide: Int, edit best: Peak) {
  for at, quad in run {
    for k, gain in quad.re {
      (position, glide) = (first_position + k % 4 * run.size + at, first_glide + k / 4)
      if gain > best.gain
          or (gain == best.gain and (position, glide) < (best.position, best.glide)) {
        best = Peak { gain, position, glide }
      }
    }
  }
}

// Twists one quad of each part, and transposes them, so that lane k belongs to part k % 4.
inline fn across_parts(run: [Quad], twists: [Twist], at: Size, quarter: Size) -> [Quad; 4] {
  var parts = [Quad {}; 4]
  for part in 0..4 {
    parts[part] = twisted(run[at + part * quarter], twists[at + part * quarter])
  }

  re = transposed(parts[0].re, parts[1].re, parts[2].re, parts[3].re)
  im = transposed(parts[0].im, parts[1].im, parts[2].im, parts[3].im)
  for part in 0..4 { parts[part] = Quad { re: re[part], im: im[part] } }
  parts
}

// In each group of four lanes, takes every second one of a, and then of b.
inline fn alternate(a: Row, b: Row, first: Size) -> Row {
  pick(a, b, k => (k & 12) + (k & 2) * 8 + (k & 1) * 2 + first)
}

inline fn pair_sums(a: Row, b: Row) -> Row { plus(alternate(a, b, 0), alternate(a, b, 1)) }

inline fn transposed(a: Row, b: Row, c: Row, d: Row) -> [Row; 4] {
  (even_ab, odd_ab) = (alternate(a, b, 0), alternate(a, b, 1))
  (even_cd, odd_cd) = (alternate(c, d, 0), alternate(c, d, 1))
  [
    alternate(even_ab, even_cd, 0),
    alternate(odd_ab, odd_cd, 0),
    alternate(even_ab, even_cd, 1),
    alternate(odd_ab, odd_cd, 1),
  ]
}

// Lane k has the highest limit, under any glide, of part k % 4 in the row numbered k / 4.
inline fn highest_by_glide(a: Row, b: Row, c: Row, d: Row) -> Row {
  higher_groups(higher_groups(a, b), higher_groups(c, d))
}

inline fn higher_groups(a: Row, b: Row) -> Row {
  (even, odd) = (pick(a, b, k => k + (k & 12)), pick(a, b, k => k + (k & 12) + 4))
  row(k => higher(even[k], odd[k]))
}

// The sums and differences of a stage, which has its twists still to come.
inline fn butterfly(a: Quad, b: Quad, c: Quad, d: Quad) -> [Quad; 4] {
  (even_sum, odd_sum) = (sum_of(a, c), sum_of(b, d))
  even_difference = difference(a, c)
  odd_difference = Quad { re: minus(b.im, d.im), im: minus(d.re, b.re) }  // This is times -i.
  [
    sum_of(even_sum, odd_sum),
    difference(even_sum, odd_sum),
    sum_of(even_difference, odd_difference),
    difference(even_difference, odd_difference),
  ]
}

inline fn sum_of(a: Quad, b: Quad) -> Quad { Quad { re: plus(a.re, b.re), im: plus(a.im, b.im) } }

inline fn difference(a: Quad, b: Quad) -> Quad {
  Quad { re: minus(a.re, b.re), im: minus(a.im, b.im) }
}

inline fn twisted(a: Quad, twist: Twist) -> Quad {
  product(a, row(k => twist.re[k % 4]), row(k => twist.im[k % 4]))
}

inline fn turned(a: Quad, turn: Turn) -> Quad { product(a, row(_ => turn.re), row(_ => turn.im)) }

inline fn product(a: Quad, re: Row, im: Row) -> Quad {
  Quad { re: minus(times(a.re, re), times(a.im, im)), im: plus(times(a.re, im), times(a.im, re)) }
}
