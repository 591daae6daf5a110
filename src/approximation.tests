import ./sounds { any_residual, band_of }
import ./tile { tiles_of }

fn played_error(target: [i16], tones: [Tone]) -> Int {
  var error = 0
  for at, sample in player.samples_between(tones, 0, target.size) {
    error += (Int(target[at]) - sample).pow(2)
  }

  error
}

const thump = Tone {
  start: 0,
  span: 8,
  attack: 0,
  pitch: 0,
  glide: 0,
  curve: 0,
  phase: 0,
  level: 127,
}

test "a tone is kept exactly when it fits and what's played gets closer" (
  target: [i16; 32],
  drawn: List<Tone>,
) {
  var tiles = tiles_of(target).into_tiles(), wave = Wave.new()
  var kept = List<Tone>(), error = tiles[0].energy
  for each_tone in drawn {
    tone = Tone { ..each_tone, start: each_tone.start % 32, span: each_tone.span % 14 }
    helps = tone.end() <= 32 and played_error(target, kept + [tone]) < played_error(target, kept)
    verdict = offer(edit tiles, tone, 0, edit wave, any_residual())
    expect (verdict is :added(..)) == helps
    if verdict is :added(gain) { error -= gain }
    if helps { kept.push(tone) }
    expect tiles[0].tones == kept and error == played_error(target, kept)
  }
}

test "a tone that would change nothing is refused" {
  var tiles = tiles_of(List.filled(16, i16(9))).into_tiles(), wave = Wave.new()
  expect offer(edit tiles, Tone { ..thump, level: 0, phase: 16 }, 0, edit wave, any_residual())
    == :declined(0)
}

test "going past full scale costs nothing where the recording is clipped" {
  samples = List.filled(16, i16(32_767))
  var tiles = tiles_of(samples).into_tiles(), wave = Wave.new()
  for _ in 0..2 {
    expect offer(edit tiles, thump, 0, edit wave, any_residual()) is :added(..)
  }

  expect band_of(tiles, 0, 1, 3) == [0.0, 0.0]
}

test "a tone that gains too little is declined, with its gain" {
  samples = List.filled(16, i16(32_767))
  gain = played_error(samples, []) - played_error(samples, [thump])
  var tiles = tiles_of(samples).into_tiles(), wave = Wave.new()
  expect offer(edit tiles, thump, gain, edit wave, any_residual()) == :declined(gain)
  expect offer(edit tiles, thump, gain - 1, edit wave, any_residual()) is :added(..)
}

// What's missing, according to the player.
fn left_by(target: [i16], tones: [Tone], from: Size, to: Size) -> List<F32> {
  played = player.samples_between(tones, from, to)
  List.filled_by(to - from, n => F32(Int(target[from + n]) - played[n]))
}

test "tones are added and taken back across the edge of a page or a tile, however loud" {
  (edge, level) = (each(page_size, tile_size), each(90, 117, 127))
  (from, to) = (edge - 100, edge + 200)
  tones = [
    Tone { ..thump, start: edge - 90, span: 20, pitch: 3000, level },
    Tone { ..thump, start: edge - 1, span: 16, pitch: 3000, level },
    Tone { ..thump, start: edge - 60, span: 18, attack: 7, level },
  ]

  target = player.samples_between(tones, 0, to)
  var tiles = tiles_of(target).into_tiles(), wave = Wave.new()
  for count, tone in tones {
    expect offer(edit tiles, tone, 0, edit wave, any_residual()) is :added(..)
    expect band_of(tiles, 0, from, to) == left_by(target, tones[..=count], from, to)
  }

  for count in reverse 0..tones.size {
    withdraw(edit tiles, tones[count], edit wave, any_residual())
    expect band_of(tiles, 0, from, to) == left_by(target, tones[..count], from, to)
  }

  expect tiles.all(each_tile => each_tile.tones.is_empty())
}
