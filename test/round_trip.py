#!/usr/bin/env python3
"""Runs the built program on the demo, and checks it with Python's WAV reader and a second decoder."""
import math
import pathlib
import struct

from helpers import run, samples_in, write_demo


def squared_error(wanted, played):
    assert len(wanted) == len(played)
    return sum((a - b) ** 2 for a, b in zip(wanted, played))


def decibels(wanted, played):
    return 10 * math.log10(sum(a * a for a in wanted) / squared_error(wanted, played))


def envelope(u, attack):
    rise = min(u * (1024, 256, 64, 16, 8, 4, 2, 1)[attack], 1)
    return rise * rise * (3 - 2 * rise) * (1 - u / 8) ** 32 * (1 - u**8)


def decode_by_formula(stream):
    """This shares nothing with the program or with helpers.py, so that one slip can't change both."""
    magic, _, count = struct.unpack("<4sII", stream[:12])
    assert magic == b"GDS1"
    sound = [0.0] * count
    for at in range(12, len(stream), 11):
        bits, fields = int.from_bytes(stream[at : at + 11], "little"), []
        for width in (31, 6, 14, 6, 7, 3, 11, 10):
            fields.append(bits % 2**width)
            bits >>= width
        start, span, pitch, phase, level, attack, glide, curve = fields
        length = (4 + span % 4) << (span // 4)
        assert start + length <= count
        peak = max(envelope(step / 4096, attack) for step in range(4096))
        amplitude = ((8 + level % 8) << (level // 8)) / 8 / peak
        for n in range(length):
            u = n / length
            cycles = phase / 64 + pitch**2 / 2**29 * n + (glide - 1024) / 2 * u**2 + (curve - 512) * u**3
            sound[start + n] += amplitude * envelope((n + 0.5) / length, attack) * math.cos(math.tau * cycles)
    return sound


write_demo("drums.wav", 3)
original = samples_in("drums.wav")
run("encode drums.wav -o whole.drum")
stream = pathlib.Path("whole.drum").read_bytes()
assert len(stream) == 12 + 300 * 11

# The stream doesn't depend on the number of cores.
run("encode drums.wav -o one_core.drum", cores=1)
assert pathlib.Path("one_core.drum").read_bytes() == stream


def play_first(tones):
    pathlib.Path("piece.drum").write_bytes(stream[: 12 + 11 * tones])
    run("decode piece.drum -o piece.wav --replace")
    return samples_in("piece.wav")


errors = [squared_error(original, play_first(tones)) for tones in range(301)]
gains = [before - after for before, after in zip(errors, errors[1:])]
assert min(gains) > 0

# The most useful tones come first: each twenty do more than the next twenty.
groups = [sum(gains[at : at + 20]) for at in range(0, 300, 20)]
assert groups == sorted(groups, reverse=True), groups

for tones, least in [(30, 8), (100, 15), (300, 24)]:
    ratio = decibels(original, play_first(tones))
    assert ratio > least, (tones, ratio)

ratio = decibels(decode_by_formula(stream[: 12 + 11 * 60]), play_first(60))
assert ratio > 45, ratio
