import math { tau }
import random
import ./sounds { bands_of }

fn steady(frequency: F64) -> Bands {
  bands_of(List.filled_by(4096, n => F32((tau * frequency * F64(n)).cos())))
}

test "a band keeps a low sound in place, and drops one that would alias into it" {
  depth = each(1, 3, max_depth)
  step = F64(1 << depth)
  low = steady(passband / step)
  high = steady((1.0 - passband) / step)
  for j in 24..40 {
    expect F64(low.at(depth)[j]).is_near((tau * passband * F64(j)).cos(), 0.02)
    expect high.at(depth)[j].abs() < 0.02
  }
}

test "a write gives the same bands as starting over, and reports all that changed" {
  size = each(1, 17, 1500)
  var rng = random.new(size), sound = List.filled(size, F32(0)), bands = Bands.silent(size)
  for _ in 0..12 {
    from = rng.below(size)
    to = min(from + 1 + rng.below(300), size)
    for at in from..to { sound[at] = F32(rng.normal()) }
    before = copy bands
    changes = bands.write(from, sound[from..to])
    expect bands == bands_of(sound)

    for depth, change in changes {
      for block in 0..bands.at(depth).size / block_size {
        var energy = F32(0)
        for at in block * block_size..(block + 1) * block_size {
          energy += (bands.at(depth)[at] - before.at(depth)[at]).powi(2)
        }

        expect energy.is_near(change.energies.get(block - change.first_block) else 0.0, 0.001)
      }
    }
  }
}
