#!/usr/bin/env python3
"""Shares a made-up ceremony song by song with the built program, and tries the longest list."""
import array
import os
import pathlib
import random
import subprocess
import sys
import wave
from fractions import Fraction

DEMO = pathlib.Path(__file__).resolve().parent.parent / "demo" / "drums.py"
PROGRAM = os.environ["PROGRAM"]
RATE = 44100


def output_of(command, piped=b"", **environment):
    words = [PROGRAM, *command.split(), "-o", "-"]
    return subprocess.run(words, input=piped, check=True, stdout=subprocess.PIPE, env=os.environ | environment).stdout


def save(path, samples):
    with wave.open(path, "wb") as file:
        file.setparams((1, 2, RATE, 0, "NONE", ""))
        file.writeframes(array.array("h", samples).tobytes())


def check(songs, header_size, count, numbers):
    """Encodes the songs, and compares those with these numbers with what they give alone."""
    listed = "".join(f"{start / RATE:.7f} {end / RATE:.7f} {name}\n" for start, end, name in songs).encode()
    command = f"encode day.wav --songs - -s {header_size + 11 * count}"
    stream = output_of(command, listed)
    assert len(stream) == header_size + 11 * count
    assert output_of(command, listed, STET_CORES="1") == stream
    smaller = len(stream) - 11 * (count // 3) - 5
    assert output_of(f"encode day.wav --songs - -s {smaller}", listed) == output_of(f"cut - -s {smaller}", stream)

    # None of these songs runs out, so each tone has to be from the one with the fewest per sample.
    counts = [0] * len(songs)
    for at in range(header_size, len(stream), 11):
        due = min(range(len(songs)), key=lambda k: Fraction(counts[k], songs[k][1] - songs[k][0]))
        assert songs[due][0] <= int.from_bytes(stream[at : at + 4], "little") % 2**31 < songs[due][1]
        counts[due] += 1

    played = output_of("decode -", stream)[44:]
    assert len(played) == 2 * len(day)
    for number in numbers:
        start, end, _ = songs[number - 1]
        save("alone.wav", day[start:end])
        assert output_of(f"cut - --song {number}", stream) == output_of(f"encode alone.wav -s {12 + 11 * counts[number - 1]}")
        assert output_of(f"decode - --song {number}", stream)[44:] == played[2 * start : 2 * end]
    return played


subprocess.run([sys.executable, DEMO, "drums.wav", "5"], check=True)
with wave.open("drums.wav") as file:
    drums = array.array("h", file.readframes(file.getnframes()))

# A loud song, louder clapping, and a song that's a hundred times softer.
rng = random.Random(1)
day = [*drums[:90_001], *(rng.randrange(-20_000, 20_000) for _ in range(40_000)), *(n // 100 for n in drums[90_001:])]
save("day.wav", day)
played = check([(0, 90_001, "Loud"), (130_001, len(day), "Soft")], 39, 300, [1, 2])
assert not any(played[2 * 90_001 : 2 * 130_001])

longest = [(1000 * k, 1000 * k + 700 + k, "n" * 255) for k in range(255)]
check(longest, 67_333, 600, [1, 128, 255])

# A list that comes by < isn't written over.
pathlib.Path("songs.txt").write_text("0 1 Welcome\n")
with open("songs.txt") as listed:
    refused = subprocess.run([PROGRAM, *"encode day.wav --songs - -o songs.txt".split()], stdin=listed, capture_output=True)
assert refused.returncode == 1
assert refused.stderr == b"drumcode: \"songs.txt\": the output would replace the input, which even --replace doesn't allow\n"
assert pathlib.Path("songs.txt").read_text() == "0 1 Welcome\n"
