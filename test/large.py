#!/usr/bin/env python3
"""Runs the built program on a hard recording, and on the longest possible stream."""
import array
import math
import os
import pathlib
import struct
import subprocess
import wave

PROGRAM = os.environ["PROGRAM"]

# A steady whistle once took minutes.
whistle = (round(9000 * math.sin(math.tau * 15000 * n / 44100)) for n in range(441_000))
with wave.open("whistle.wav", "wb") as file:
    file.setparams((1, 2, 44100, 0, "NONE", ""))
    file.writeframes(array.array("h", whistle).tobytes())
subprocess.run([PROGRAM, "encode", "whistle.wav", "-o", "whistle.drum"], check=True, timeout=100)
assert os.path.getsize("whistle.drum") == 12 + 11 * 1000

# The longest recording, with one loud tone on its last four samples, fills a WAV file of 4 GiB.
count = 2_147_483_629
tone = (count - 4) | 127 << 57 | 1024 << 67 | 512 << 78
pathlib.Path("longest.drum").write_bytes(struct.pack("<4sII", b"GDS1", 44100, count) + tone.to_bytes(11, "little"))
with subprocess.Popen([PROGRAM, "decode", "longest.drum", "-o", "-"], stdout=subprocess.PIPE) as decoder:
    size, tail = 0, b""
    while piece := decoder.stdout.read(1 << 20):
        size, tail = size + len(piece), (tail + piece[-10:])[-10:]
assert decoder.returncode == 0 and size == 44 + 2 * count
silent, *fading = struct.unpack("<5h", tail)
assert silent == 0 and fading[0] == 32767 and fading[0] > fading[1] > fading[2] > fading[3] > 0
