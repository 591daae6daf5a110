import math { tau }
import random
import /test/plain/bands as plain
import ./sounds { any_residual, any_tone, band_of, bands_of, noise, with_tones }

fn steady(frequency: F64) -> List<Tile> {
  bands_of(List.filled_by(4096, n => F32(1e4 * (tau * frequency * F64(n)).cos())))
}

test "a band keeps a low sound in place, and drops one that would alias into it" {
  depth = each(1, 3, max_depth)
  step = F64(1 << depth)
  low = band_of(steady(passband / step), depth, 0, 40)
  high = band_of(steady((1.0 - passband) / step), depth, 0, 40)
  for j in 24..40 {
    expect F64(low[j] / 1e4).is_near((tau * passband * F64(j)).cos(), 0.02)
    expect (high[j] / 1e4).abs() < 0.02
  }
}

test "a tone gives the same bands as starting over, and all that changed is reported" {
  size = each(4, 17, 1500, tile_size + 300)
  var rng = random.new(size), wave = Wave.new(), model = plain.Bands.silent(size)
  tones = List.filled_by(
    if size < tile_size { 12 } else { 3 },
    _ => any_tone(edit rng, max(size - 600, 0) * (size / tile_size), size),
  )
  sound = with_tones(noise(edit rng, size, 50.0), tones)
  var tiles = bands_of(sound)
  _ = model.write(0, sound)
  for tone in tones {
    if approximation.offer(edit tiles, tone, 0, edit wave, any_residual()) is :declined(..) {
      continue
    }

    changes = refresh(edit tiles, tone, wave)
    for depth, change in model.write(tone.start, band_of(tiles, 0, tone.start, tone.end())) {
      (first, end) = (changes[depth].first, changes[depth].end)
      expect first == change.first_block
        and changes[depth].from(first)[..end - first] == change.energies
      expect band_of(tiles, depth, 0, band_size(tiles, depth) + 256)
        == model.at(depth)[..band_size(tiles, depth) + 256]
    }
  }

  expect tiles.any(each_tile => not each_tile.tones.is_empty())
  for index, afresh in bands_of(band_of(tiles, 0, 0, size)) {
    expect tiles[index].bands == afresh.bands
  }
}
