#!/usr/bin/env python3
"""Runs the built program on a hard recording, and on the longest possible stream."""
import math
import os
import pathlib
import struct
import subprocess

from helpers import PROGRAM, RATE, header_bytes, run, tone_bytes, write_wav

# A steady whistle once took minutes.
write_wav("whistle.wav", (round(9000 * math.sin(math.tau * 15000 * n / RATE)) for n in range(10 * RATE)))
run("encode whistle.wav -o whistle.drum", timeout=100)
assert os.path.getsize("whistle.drum") == 12 + 11 * 1000

# The longest recording, with one loud tone on its last four samples, fills a WAV file of 4 GiB.
count = 2_147_483_629
pathlib.Path("longest.drum").write_bytes(header_bytes(count) + tone_bytes(count - 4, level=127))
with subprocess.Popen([PROGRAM, "decode", "longest.drum", "-o", "-"], stdout=subprocess.PIPE) as decoder:
    size, tail = 0, b""
    while piece := decoder.stdout.read(1 << 20):
        size, tail = size + len(piece), (tail + piece[-10:])[-10:]
assert decoder.returncode == 0 and size == 44 + 2 * count
silent, *fading = struct.unpack("<5h", tail)
assert silent == 0 and fading[0] == 32767 and fading[0] > fading[1] > fading[2] > fading[3] > 0
