#!/usr/bin/env python3
"""Checks that near silence takes seconds to encode, though few of the tones tried there can help."""
import math
import os
import random

from helpers import build, run, write_wav

RATE = 48000

# $PROGRAM may be a development build, which is some 35 times slower.
OPTIMIZED = build("optimized")


def encode(samples, seconds_allowed):
    write_wav("faint.wav", samples, RATE)
    run("encode faint.wav -o faint.drum", program=OPTIMIZED, timeout=seconds_allowed)


# A muted input that's been cut down to 16 bits flickers between 0 and -1.
encode(random.Random(1).choices([0, -1], k=20 * RATE), 30)
assert os.path.getsize("faint.drum") == 12 + 11 * 2000

# Any mix of an offset, a hum and hiss, of a few steps at most. Each should take under a second.
for seed in range(24):
    rng = random.Random(seed)
    offset = rng.choice([0, -0.5, rng.uniform(-2, 2)])
    hum = rng.choice([0, 2 ** rng.uniform(-1, 3)])
    hertz = 2 ** rng.uniform(5, 14.5)
    hiss = rng.choice([0, rng.random()])
    print(f"{seed=} {offset=:.2f} {hum=:.2f} {hertz=:.0f} {hiss=:.2f}", flush=True)
    sound = (offset + hum * math.sin(math.tau * hertz * n / RATE) + rng.gauss(0, hiss) for n in range(3 * RATE))
    encode(map(round, sound), 20)
