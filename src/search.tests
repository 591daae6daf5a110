import random
import ./approximation { Wave }
import ./sounds { any_residual, any_tone, band_of, bands_of, noise, with_tones }
import ./tone { Tone }

type Scene { tiles: List<Tile>, search: Search }

fn Scene.new(sound: [F32]) -> Scene {
  var tiles = bands_of(sound)
  prepare(edit tiles)
  Scene { search: Search.new(tiles, 1.0), tiles }
}

fn Scene.best(edit self) -> Match? { @search.best(edit @tiles) }

fn Scene.subtract(edit self, tone: Tone) {
  var wave = Wave.new()
  expect approximation.offer(edit @tiles, tone, 0, edit wave, any_residual()) is :added(..)
  changes = bands.refresh(edit @tiles, tone, wave)
  @search.mark_stale(edit @tiles, tone, changes)
}

test "after each change, it finds what a new search would" {
  var rng = random.new(1)
  tones = List.filled_by(6, _ => any_tone(edit rng, 0, 700))
  var scene = Scene.new(with_tones(noise(edit rng, 700, 100.0), tones))
  for tone in tones {
    scene.subtract(tone)
    var fresh = Scene.new(band_of(scene.tiles, 0, 0, 700))
    expect scene.best() == fresh.best()
  }
}

test "a change leaves the scores of distant frames alone" {
  var rng = random.new(2)
  tone = Tone { ..any_tone(edit rng, 0, 700), start: 512, span: 8 }
  var scene = Scene.new(with_tones(noise(edit rng, 1024, 100.0), [tone]))
  scene.tiles[0].frames.states.fill(:fresh)
  before = copy scene.tiles[0].frames.scores.scores
  scene.subtract(tone)

  // These are the frames of 128 samples that include samples 512 to 527.
  after = scene.tiles[0].frames
  for frame in 0..frames_per_tile(0) {
    expect (after.states[frame] is :stale) == (26 <= frame <= 33)
    expect (after.scores.scores[frame] != before[frame]) == (26 <= frame <= 33)
  }
}

test "a demoted match gives way, and silence has no match" {
  var rng = random.new(3)
  tone = any_tone(edit rng, 0, 200)
  var scene = Scene.new(with_tones(List.filled(200, F32(0)), [tone]))
  first = scene.best() else panic("no match")
  scene.search.demote(edit scene.tiles, first, 0)
  expect scene.best() is some(second) and second != first and second.gain <= first.gain

  scene.subtract(tone)
  expect scene.best() is none
}
