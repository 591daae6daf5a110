import random

fn bands_of(sound: [F32]) -> Bands {
  var residual = Bands.silent(sound.size)
  _ = residual.write(0, sound)
  residual
}

test "a write gives the same bands as starting over, and reports all that changed" {
  size = each(1, 17, 1500)
  var rng = random.new(size), sound = List.filled(size, F32(0)), bands = Bands.silent(size)
  for _ in 0..12 {
    from = rng.below(size)
    to = min(from + 1 + rng.below(300), size)
    for at in from..to { sound[at] = F32(rng.normal()) }
    before = copy bands
    changes = bands.write(from, sound[from..to])
    expect bands == bands_of(sound)

    for depth, change in changes {
      for block in 0..bands.at(depth).size / block_size {
        var energy = F32(0)
        for at in block * block_size..(block + 1) * block_size {
          energy += (bands.at(depth)[at] - before.at(depth)[at]).powi(2)
        }

        expect energy.is_near(change.energies.get(block - change.first_block) else 0.0, 0.001)
      }
    }
  }
}
