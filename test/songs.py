#!/usr/bin/env python3
"""Shares a made-up ceremony song by song with the built program, and tries the longest list."""
import random
from fractions import Fraction

from helpers import RATE, output_of, samples_in, write_demo, write_wav


def check(songs, header_size, count, numbers):
    """Encodes the songs, and compares those with these numbers with what they give alone."""
    listed = "".join(f"{start / RATE:.7f} {end / RATE:.7f} {name}\n" for start, end, name in songs).encode()
    command = f"encode day.wav --songs - -s {header_size + 11 * count}"
    stream = output_of(command, listed)
    assert len(stream) == header_size + 11 * count
    assert output_of(command, listed, cores=1) == stream
    smaller = len(stream) - 11 * (count // 3) - 5
    assert output_of(f"encode day.wav --songs - -s {smaller}", listed) == output_of(f"cut - -s {smaller}", stream)

    # None of these songs runs out, so each tone has to be from the one with the fewest per sample.
    counts = [0] * len(songs)
    for at in range(header_size, len(stream), 11):
        due = min(range(len(songs)), key=lambda k: Fraction(counts[k], songs[k][1] - songs[k][0]))
        assert songs[due][0] <= int.from_bytes(stream[at : at + 4], "little") % 2**31 < songs[due][1]
        counts[due] += 1

    played = output_of("decode -", stream)[44:]
    assert len(played) == 2 * len(day)
    for number in numbers:
        start, end, _ = songs[number - 1]
        write_wav("alone.wav", day[start:end])
        assert output_of(f"cut - --song {number}", stream) == output_of(f"encode alone.wav -s {12 + 11 * counts[number - 1]}")
        assert output_of(f"decode - --song {number}", stream)[44:] == played[2 * start : 2 * end]
    return played


write_demo("drums.wav", 5)
drums = samples_in("drums.wav")

# A loud song, louder clapping, and a song that's a hundred times softer.
rng = random.Random(1)
day = [*drums[:90_001], *(rng.randrange(-20_000, 20_000) for _ in range(40_000)), *(n // 100 for n in drums[90_001:])]
write_wav("day.wav", day)
played = check([(0, 90_001, "Loud"), (130_001, len(day), "Soft")], 39, 300, [1, 2])
assert not any(played[2 * 90_001 : 2 * 130_001])

longest = [(1000 * k, 1000 * k + 700 + k, "n" * 255) for k in range(255)]
check(longest, 67_333, 600, [1, 128, 255])
