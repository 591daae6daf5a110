import random
import ./sounds { any_residual, any_tone, bands_of, with_tones }
import ./tile { tile_size }

test "a round takes the same steps and leaves the same tiles, wherever it's cut" {
  set_time_limit(120s)

  // One group of tones lies across the first cut, and the other is clear of the last.
  var rng = random.new(1)
  tones = [tile_size - 300, 4 * tile_size + 9000].flat_map(from => {
    List.filled_by(3, _ => any_tone(edit rng, from, from + 600))
  })

  var start = bands_of(with_tones(List.filled(4 * tile_size + 9600, F32(0)), tones))
  search.prepare(edit start)
  goal = Goal { bar: 500.0, caution: 0.1 }
  var whole = copy start
  steps = pursue_runs(edit whole, [], goal, any_residual())
  expect steps.size >= 4

  choices: List<List<Size>> = [[1], [3], [1, 2, 3, 4, 5]]
  for cuts in choices {
    var tiles = copy start
    expect confirm(edit tiles, [3], goal.bar).is_empty()
    expect pursue_runs(edit tiles, cuts, goal, any_residual()) == steps
    for index, tile in tiles {
      expect tile.tones == whole[index].tones and tile.bands == whole[index].bands
      expect tile.floors.size == tile.tones.size and tile.frames.scores.highest < goal.bar
    }
  }
}
