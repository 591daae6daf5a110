// The tones that the search tries. They come in scales, each twice as long as the last. A scale
// has a frame every eighth of its length, and in each frame every frequency bin with 15 glides.
//
// One transform scores a whole frame. Each lane first undoes one glide, so that the tones which
// rise at that rate appear as its positive frequencies, and those which fall as its negative ones.
import math { tau }
import cpu/simd512
import ./bands { Depth, Energies, block_size, passband }
import ./bank { Bank }
import ./draft { Draft }
import ./fft { Lanes, Point, lanes }
import ./rows { Row, fold_pairs, load, pick, plus, row, store, width }
import ./tile { Tile }
import ./tone { Attack, envelope, rise_rates }

pub const scale_count = 9
pub const hops_per_frame = 8

const shortest = 128

// A longer scale looks at a deeper band, so its frames have no more samples than this.
pub const max_frame_size = 512

// The dictionary has one attack, midway between a strike and a swell. Tuning finds the others.
const attack: Attack = 4

// Glides pivot on this point of a tone's length, which is the center of its energy.
const pivot = 0.2

pub type Scale {
  pub readonly depth: Depth,
  pub readonly size: Size,            // A frame's samples, in the band at that depth.
  pub readonly hop_norms: List<F32>,  // The root of the share of a tone's energy in each hop.
  heights: List<F32>,                 // The envelope, of unit energy.
  bank: Size,
}

pub const scales = List.filled_by(scale_count, index => Scale.new(shortest << index))

fn Scale.new(length: Size) -> Scale {
  size = min(length, max_frame_size)
  heights = heights_of(size)
  norm = math.dot(heights, heights).sqrt()
  Scale {
    depth: (length / size).trailing_zeros(),
    size,
    hop_norms: heights.chunks(size / hops_per_frame).map(hop => math.dot(hop, hop).sqrt() / norm),
    heights: heights.map(height => height / norm),
    bank: min((length / shortest).trailing_zeros(), 3),
  }
}

fn heights_of(size: Size) -> List<F32> {
  List.filled_by(size, n => envelope((F32(n) + 0.5) / F32(size), rise_rates[attack]))
}

// The last one serves every band below the first.
const banks = [bank_of(128, false), bank_of(256, false), bank_of(512, false), bank_of(512, true)]

fn bank_of(size: Size, is_deep: Bool) -> Bank {
  atoms = atoms_of(size)
  Bank.new(atoms, weights_of(atoms, is_deep))
}

// The envelope, of unit energy, times the opposite of each lane's glide.
fn atoms_of(size: Size) -> List<Point> {
  heights = heights_of(size)
  norm = math.dot(heights, heights).sqrt()
  var atoms = List.filled(size, Point {})
  for n, edit atom in atoms {
    for lane in 0..lanes {
      angle = -tau * glide_cycles(lane, size) * (F64(n) / F64(size) - pivot).powi(2)
      atom.re[lane] = heights[n] / norm * F32(angle.cos())
      atom.im[lane] = heights[n] / norm * F32(angle.sin())
    }
  }

  atoms
}

// A lane's tones turn this many cycles times (u - pivot)^2 further than steady ones.
fn glide_cycles(lane: Int, size: Size) -> F64 { 6.0 * F64(lane * size) / F64(max_frame_size) }

// A tone's gain is about twice its squared magnitude. But one near zero or half the sample rate
// overlaps its own mirror image, which would count twice. The overlap is the transform of the
// atom's square, at double the frequency.
fn weights_of(atoms: [Point], is_deep: Bool) -> List<Lanes> {
  size = atoms.size
  var squares = copy atoms
  for edit square in squares {
    for lane in 0..lanes {
      (re, im) = (square.re[lane], square.im[lane])
      (square.re[lane], square.im[lane]) = (re * re - im * im, 2.0 * re * im)
    }
  }

  fft.transform(edit squares)
  var weights = List.filled(size, [F32(0); lanes])
  for position, edit weight in weights {
    bin = fft.bin_at(position, size)
    if is_deep and F64(min(bin, size - bin)) > passband * F64(size) { continue }
    overlap = squares[fft.bin_at(2 * bin % size, size)]
    for lane in 0..lanes {
      weight[lane] = 2.0 / (1.0 + overlap.re[lane].hypot(overlap.im[lane]))
    }
  }

  weights
}

// The distance between frames, in the band's samples.
pub fn Scale.hop(self) -> Int { @size / hops_per_frame }

pub fn Scale.frame_count(self, sample_count: Size) -> Size {
  sample_count.ceil_div(@hop() << @depth) + 1
}

// In the band's samples. The first frame starts a hop before the recording, because one that's
// still rising hardly hears what's there.
pub fn Scale.frame_start(self, frame: Size) -> Int { (frame - 1) * @hop() }

// Room for one frame and its transform.
pub type Workspace { sound: List<F32>, pub spectrum: bank.Spectrum }

pub fn Workspace.new() -> Workspace {
  Workspace { sound: List.filled(max_frame_size, F32(0)), spectrum: bank.Spectrum.new() }
}

// The root of the gain of the frame's best tone. As a root, it changes by no more than the sound.
pub fn Scale.score(self, tiles: [Tile], frame: Size, edit workspace: Workspace) -> F32 {
  bands.read(tiles, @depth, @frame_start(frame), edit workspace.sound[..@size])
  @score_sound(workspace.sound, edit workspace.spectrum)
}

pub fn Scale.score_sound(self, sound: [F32], edit spectrum: bank.Spectrum) -> F32 {
  (banks[@bank].best_gain(sound, edit spectrum) * F32(1 << @depth)).sqrt()
}

// The most that a frame could score, which is if a tone matched the sign of every sample.
pub simd fn Scale.limit(self, tiles: [Tile], frame: Size, edit workspace: Workspace) -> F32 {
  bands.read(tiles, @depth, @frame_start(frame), edit workspace.sound[..@size])
  var sums = [F32(0); width]
  for at in 0..@size by width {
    (sound, heights) = (load(workspace.sound, at), load(@heights, at))
    sums = row(k => sound[k].abs().mul_add(heights[k], sums[k]))
  }

  rows.total(sums) * F32(2 << @depth).sqrt()
}

// The tone that earns a frame its score.
pub fn Scale.best_match(self, tiles: [Tile], frame: Size, edit workspace: Workspace) -> Draft {
  bands.read(tiles, @depth, @frame_start(frame), edit workspace.sound[..@size])
  peak = banks[@bank].best_peak(workspace.sound, edit workspace.spectrum)
  bin = fft.bin_at(peak.position, @size)
  way = if bin <= @size / 2 { 1.0 } else { -1.0 }
  cycles = way * glide_cycles(peak.glide, @size)
  length = @size << @depth
  Draft {
    start: @frame_start(frame) * (1 << @depth),
    span: 4 * (length.trailing_zeros() - 2),
    attack,
    frequency: (F64(min(bin, @size - bin)) - 2.0 * pivot * cycles) / F64(length),
    glide: cycles / F64(length).powi(2),
  }
}

// For each of a run of frames, `share` times the most that a sound with these energies could score.
// By Cauchy-Schwarz, that's the sum, over the frame's hops, of the sound's norm times the tone's.
pub simd fn Scale.limits(
  self,
  energies: Energies,
  first: Size,
  count: Size,
  share: F32,
) -> List<F32> {
  simd512.enable()
  blocks_per_hop = @hop() / block_size
  blocks = energies.from((first - 1) * blocks_per_hop)
  var norms = List.filled(count.round_up(width) + width, F32(0))
  for at in 0..count + hops_per_frame - 1 by width {
    sums = hop_sums(blocks[at * blocks_per_hop..], blocks_per_hop)
    store(edit norms, at, row(k => share * (sums[k] * F32(2 << @depth)).sqrt()))
  }

  tone_norms = @hop_norms[..hops_per_frame]
  for at in 0..count by width {
    var limits = [F32(0); width]
    edit near = norms[at..at + 2 * width]
    for hop in 0..hops_per_frame {
      sound_norms = load(near, hop)
      limits = row(k => limits[k] + tone_norms[hop] * sound_norms[k])
    }

    store(edit near, 0, limits)
  }

  norms.truncate(count)
  norms
}

// Adds up each hop's blocks, in order.
inline fn hop_sums(blocks: [F32], blocks_per_hop: Size) -> Row {
  if blocks_per_hop == 1 { return load(blocks, 0) }
  (a, b) = (load(blocks, 0), load(blocks, width))
  if blocks_per_hop == 2 { return fold_pairs(a, b, 1) }

  (c, d) = (load(blocks, 2 * width), load(blocks, 3 * width))
  plus(
    plus(plus(fourths(a, b, c, d, 0), fourths(a, b, c, d, 1)), fourths(a, b, c, d, 2)),
    fourths(a, b, c, d, 3),
  )
}

inline fn fourths(a: Row, b: Row, c: Row, d: Row, first: Size) -> Row {
  (early, late) = (pick(a, b, k => k % 8 * 4 + first), pick(c, d, k => k % 8 * 4 + first))
  pick(early, late, k => k + k / 8 * width)
}
