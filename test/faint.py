#!/usr/bin/env python3
"""Checks that near silence takes seconds to encode, though few of the tones tried there can help."""
import array
import os
import random
import subprocess
import wave

RATE = 48000


def encode(samples, seconds_allowed):
    with wave.open("faint.wav", "wb") as file:
        file.setparams((1, 2, RATE, 0, "NONE", ""))
        file.writeframes(array.array("h", samples).tobytes())
    command = [os.environ["PROGRAM"], "encode", "faint.wav", "-o", "faint.drum"]
    subprocess.run(command, check=True, timeout=seconds_allowed, stderr=subprocess.DEVNULL)


# A muted input that's been cut down to 16 bits flickers between 0 and -1.
encode(random.Random(1).choices([0, -1], k=20 * RATE), 30)
assert os.path.getsize("faint.drum") == 12 + 11 * 2000
