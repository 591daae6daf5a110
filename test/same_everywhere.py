#!/usr/bin/env python3
"""Checks that a stream doesn't depend on the cores, the vector instructions or the size asked for."""
import pathlib

from helpers import build, output_of, write_demo

# Half a minute is long enough for its rounds to be cut into runs, which then go side by side.
write_demo("long.wav", 30)
whole = output_of("encode long.wav -s 4412")
assert len(whole) == 12 + 11 * 400
for cores in (1, 3):
    assert output_of("encode long.wav -s 4412", cores=cores) == whole, cores

pathlib.Path("whole.drum").write_bytes(whole)
for size in (12, 33, 1000):
    smaller = output_of(f"encode long.wav -s {size}")
    assert smaller == output_of(f"cut whole.drum -s {size}") == whole[: size - (size - 12) % 11], size

# A development build has no vector instructions.
scalar = build("scalar", "--dev")
write_demo("short.wav", 3)
for command in ("encode short.wav", "decode whole.drum"):
    assert output_of(command, program=scalar) == output_of(command), command
