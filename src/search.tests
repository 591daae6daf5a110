import random
import ./sounds { bands_of }

fn noise(edit rng: random.Rng, size: Size, loudness: F64) -> List<F32> {
  List.filled_by(size, _ => F32(rng.normal() * loudness))
}

test "after each change, it finds what a new search would" {
  var rng = random.new(1), sound = noise(edit rng, 700, 100.0)
  var search = Search.new(bands_of(sound), sound.size, 1.0)
  for round in 0..6 {
    from = rng.below(600)
    patch = noise(edit rng, 1 + rng.below(100), if round % 2 == 0 { 900.0 } else { 0.0 })
    sound[from..from + patch.size].copy_from(patch)
    search.write(from, patch)

    var fresh = Search.new(bands_of(sound), sound.size, 1.0)
    expect search.best() == fresh.best()
  }
}

test "a change leaves the scores of distant frames alone" {
  var rng = random.new(2)
  var search = Search.new(bands_of(noise(edit rng, 1024, 100.0)), 1024, 1.0)
  before = copy search.by_scale[0].scores
  search.write(512, noise(edit rng, 16, 100.0))

  // These are the frames of 128 samples that include samples 512 to 527.
  for frame, is_stale in search.by_scale[0].is_stale {
    expect is_stale == (26 <= frame <= 33)
    expect (search.by_scale[0].scores.score(frame) != before.score(frame)) == is_stale
  }
}

test "a demoted match gives way, and silence has no match" {
  var rng = random.new(3)
  var search = Search.new(bands_of(noise(edit rng, 200, 100.0)), 200, 1.0)
  first = search.best() else panic("no match")
  search.demote(first, 0)
  expect search.best() is some(second) and second != first and second.gain <= first.gain

  search.write(0, List.filled(200, F32(0)))
  expect search.best() is none
}
